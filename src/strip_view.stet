// Draws the month as a strip, with a row for each night and time running from left to right.
import zone
import extra/tui { Frame, Style }
import ./app { App }
import ./clock { hour, minute }
import ./month { Night }
import ./palette
import ./strip { Axis }
import ./yard { Yard }

const date_width = 13
const mark_width = 7

// The seconds between the ruler's marks.
const mark_gaps = [
  minute,
  2 * minute,
  5 * minute,
  10 * minute,
  30 * minute,
  hour,
  2 * hour,
  3 * hour,
]

pub fn date_label(night: Night) -> Text { zone.format("%a %e %b", night.date.start_of_day()) }

pub fn draw(edit frame: Frame, state: App) {
  columns = frame.columns - date_width
  if columns < 1 { return }

  // The selected night stays in the middle, except near the ends of the month.
  nights = state.month.nights
  rows = min(frame.rows - 1, nights.size)
  top = (state.night_index - rows / 2).clamp(0, nights.size - rows)
  for index in top..top + rows {
    night = nights[index]
    axis = Axis.covering(state.shown_span(night), columns)
    row = index - top + 1
    draw_night(edit frame, row, state, night, axis)
    if index == state.night_index {
      frame.put(0, row, "▸ {date_label(night)} ", Style { reverse: true })
      draw_ruler(edit frame, state.month.yard, axis)
    } else {
      frame.put(2, row, date_label(night), palette.plain)
    }
  }
}

fn draw_night(edit frame: Frame, row: Int, state: App, night: Night, axis: Axis) {
  for column, sight in axis.paint(state.shown_stretches(night)) {
    background = palette.sky_color(state.month.yard.sky, axis.cell(column).middle())
    style = Style { color: sight.map(palette.color) else :usual, background }
    frame.put(date_width + column, row, sight.map(palette.bar) else " ", style)
  }
}

fn draw_ruler(edit frame: Frame, home: Yard, axis: Axis) {
  gap = mark_gaps.first_where(seconds => seconds / axis.step >= mark_width) else (6 * hour)
  for column in 0..axis.columns {
    cell = axis.cell(column)
    on_clock = cell.start + home.zone.offset_at(Moment.from_seconds(cell.start)).seconds
    mark = cell.start + (-on_clock).floor_mod(gap)
    label = home.format("▏%H:%M", mark)
    if cell.has(mark) and column + label.char_count() <= axis.columns {
      frame.put(date_width + column, 0, label, palette.faint)
    }
  }
}
