// Labels the strip's columns with the selected night's clock times.
import extra/tui { Frame }
import ./clock { Span, hour, minute }
import ./palette
import ./strip { Axis }
import ./yard { Yard }
import ./zones

// In columns. Labels are spaced so that there's a blank between them.
const label_width = 6
const label_spacing = label_width + 1

// The seconds between the ruler's labels.
const label_gaps = [
  minute,
  2 * minute,
  5 * minute,
  10 * minute,
  30 * minute,
  hour,
  2 * hour,
  3 * hour,
]

pub fn draw(edit frame: Frame, left: Int, home: Yard, axis: Axis) {
  gap = label_gaps.first_where(seconds => seconds / axis.step >= label_spacing) else (6 * hour)

  // A clock change has the first choice of room, since counting on past it gives wrong times.
  changes = zones.changes_during(home.zone, axis.span())
  var taken = changes.map(change => label_change(edit frame, left, home, axis, change))
  for column in 0..=axis.columns - label_width {
    cell = axis.cell(column)
    on_clock = cell.start + zones.offset_at(home.zone, cell.start)
    labeled = cell.start + (-on_clock).floor_mod(gap)
    room = Span { start: column, end: column + label_width }
    if cell.has(labeled) and not taken.any(other => other.overlaps(room)) {
      frame.put(left + column, 0, home.format("▏%H:%M", labeled), palette.faint)
      taken.push(room)
    }
  }

  // Counting back past it does too, so the columns before it need a label of their own.
  if not changes.is_empty() and taken.all(room => room.start >= taken[0].start) {
    label = home.format("%H:%M:%S▕", axis.start)
    frame.put(left - label.char_count(), 0, label, palette.faint)
  }
}

// Returns the columns that the label takes. At the end of the ruler, it goes before its line.
fn label_change(edit frame: Frame, left: Int, home: Yard, axis: Axis, change: Int) -> Span {
  column = axis.column_of(change)
  fits = column + label_width <= axis.columns
  label = home.format(if fits { "▏%H:%M" } else { " %H:%M▕" }, change)
  start = if fits { column } else { column - label.char_count() }
  frame.put(left + start, 0, label, palette.faint)
  Span { start, end: start + label.char_count() }
}
