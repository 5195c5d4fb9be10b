// Draws the month as a strip, with a row for each night and time running from left to right.
import zone
import extra/tui { Frame, Style }
import ./app { App }
import ./clock { Span, hour, minute }
import ./month { Night }
import ./palette
import ./strip { Axis }
import ./yard { Yard }

const date_width = 13
const mark_width = 7
const ruler_height = 2

// The seconds between the ruler's marks.
const mark_gaps = [
  minute,
  2 * minute,
  5 * minute,
  10 * minute,
  30 * minute,
  hour,
  2 * hour,
  3 * hour,
]

pub fn date_label(night: Night) -> Text { zone.format("%a %e %b", night.date.start_of_day()) }

pub fn draw(edit frame: Frame, state: App) {
  columns = frame.columns - date_width
  if columns < 1 or frame.rows <= ruler_height { return }

  // The selected night stays in the middle, except near the ends of the month.
  nights = state.month.nights
  rows = min(frame.rows - ruler_height, nights.size)
  top = (state.night_index - rows / 2).clamp(0, nights.size - rows)
  for index in top..top + rows {
    night = nights[index]
    axis = state.axis(index, columns)
    row = index - top + ruler_height
    draw_night(edit frame, row, state, index, axis)
    if index == state.night_index {
      frame.put(0, row, "▸ {date_label(night)} ", Style { reverse: true })
      draw_ruler(edit frame, state.month.yard, axis)
      draw_pointer(edit frame, state, axis)
    } else {
      frame.put(2, row, date_label(night), palette.plain)
    }
  }
}

fn draw_night(edit frame: Frame, row: Int, state: App, night_index: Size, axis: Axis) {
  night = state.month.nights[night_index]
  for column, sight in state.colors(night_index, axis) {
    cell = axis.cell(column)

    // Passes outside the night aren't shown, so that time mustn't look like an empty sky.
    is_hatched = sight is none and not (night.sun_down is some(hours) and hours.overlaps(cell))
    is_selected = night_index == state.night_index and has_selection(state, cell)
    background = if is_selected and not is_hatched {
      palette.highlight
    } else {
      palette.sky_color(state.month.yard.sky, cell.middle())
    }

    blank = if is_hatched { "░" } else { " " }
    style = Style { color: sight.map(palette.color) else palette.highlight, background }
    frame.put(date_width + column, row, sight.map(palette.bar) else blank, style)
  }
}

fn has_selection(state: App, cell: Span) -> Bool {
  state.selected is some(index) and state.month.flyovers[index].pass.span.overlaps(cell)
}

fn draw_pointer(edit frame: Frame, state: App, axis: Axis) {
  frame.put(date_width, 1, "─".repeat(axis.columns), palette.faint)
  for column in 0..axis.columns {
    if has_selection(state, axis.cell(column)) {
      frame.put(date_width + column, 1, "▾", palette.strong)
    }
  }
}

fn draw_ruler(edit frame: Frame, home: Yard, axis: Axis) {
  gap = mark_gaps.first_where(seconds => seconds / axis.step >= mark_width) else (6 * hour)

  // A clock change brings two marks an hour closer, where they may not both fit.
  var first_free = 0
  for column in 0..axis.columns {
    cell = axis.cell(column)
    on_clock = cell.start + home.zone.offset_at(Moment.from_seconds(cell.start)).seconds
    mark = cell.start + (-on_clock).floor_mod(gap)
    label = home.format("▏%H:%M", mark)
    if cell.has(mark) and first_free <= column <= axis.columns - label.char_count() {
      frame.put(date_width + column, 0, label, palette.faint)
      first_free = column + label.char_count()
    }
  }
}
