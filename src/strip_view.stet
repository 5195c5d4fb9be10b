// Draws the month as a strip, with a row for each night and time running from left to right.
import extra/tui { Frame, Style }
import ./app { App }
import ./clock { Span }
import ./coloring
import ./palette
import ./rough_nights
import ./row_mark { RowMark }
import ./ruler
import ./strip { Axis }
import ./times
import ./viewport

const date_width = 13
const ruler_height = 2

// The strip has `columns` columns from `left` on, and a row for each of `rows` nights from `top`
// on. Clock marks start at `mark_left`.
data Layout { mark_left: Int, left: Int, columns: Size, top: Size, rows: Size }

// Returns none if there's no room for the strip.
fn lay_out(state: App, width: Int, height: Int) -> Layout? {
  // The room for marks is the same all month, so that the strip doesn't shift as they come and go.
  mark_left = date_width + if state.month.yard.follows_any() { 1 } else { 0 }
  left = mark_left + row_mark.width(state.month.yard.zone, viewport.reach(state.month))
  if width <= left or height <= ruler_height { return none }

  // The selected night stays in the middle, except near the ends of the month.
  count = state.month.nights.size
  rows = min(height - ruler_height, count)
  top = (state.night_index - rows / 2).clamp(0, count - rows)
  Layout { mark_left, left, columns: width - left, top, rows }
}

// Returns the mark of each row, from the top down.
fn row_marks(state: App, layout: Layout) -> List<RowMark> {
  on_ruler = viewport.axis(state, state.night_index, layout.columns).span()
  List.filled_by(layout.rows, row => {
    row_mark.find(state.month.yard.zone, on_ruler, layout.top + row - state.night_index)
  })
}

// Says what the marks mean, if a strip of this size shows any.
pub fn legend(state: App, width: Int, height: Int) -> Text? {
  row_mark.legend(row_marks(state, try lay_out(state, width, height)))
}

// Says what ~ means, if a strip of this size shows it.
pub fn rough_legend(state: App, width: Int, height: Int) -> Text? {
  layout = try lay_out(state, width, height)
  for index in layout.top..layout.top + layout.rows {
    if rough_nights.has_rough_pass(state.month, state.filter, index) {
      return "~: night with a rough pass"
    }
  }

  none
}

pub fn draw(edit frame: Frame, state: App) {
  layout = lay_out(state, frame.columns, frame.rows) else return
  for position, mark in row_marks(state, layout) {
    (index, row) = (layout.top + position, ruler_height + position)
    night = state.month.nights[index]
    axis = viewport.axis(state, index, layout.columns)
    frame.put(layout.mark_left, row, mark.label(), palette.strong)
    draw_night(edit frame, layout.left, row, state, index, axis)
    date = times.date_label(night.date)
      + if rough_nights.has_rough_pass(state.month, state.filter, index) { "~" } else { " " }
    if index == state.night_index {
      frame.put(0, row, "▸ {date}", Style { reverse: true })
      ruler.draw(edit frame, layout.left, state.month.yard, axis)
      draw_pointer(edit frame, layout.left, state, axis)
    } else {
      frame.put(2, row, date, palette.plain)
    }
  }
}

fn draw_night(edit frame: Frame, left: Int, row: Int, state: App, night_index: Size, axis: Axis) {
  night = state.month.nights[night_index]
  for column, sight in coloring.row(state.month, state.filter, night_index, axis) {
    cell = axis.cell(column)

    // Passes outside the night aren't shown, so that time mustn't look like an empty sky.
    is_hatched = sight is none and not (night.sun_down is some(hours) and hours.overlaps(cell))
    is_selected = night_index == state.night_index and has_selection(state, cell)
    background = if is_selected and not is_hatched {
      palette.highlight
    } else {
      palette.sky_color(state.month.yard.sky, cell.middle())
    }

    blank = if is_hatched { "░" } else { " " }
    style = Style { color: sight.map(palette.color) else palette.highlight, background }
    frame.put(left + column, row, sight.map(palette.bar) else blank, style)
  }
}

fn has_selection(state: App, cell: Span) -> Bool {
  state.selected is some(index) and state.month.flyovers[index].pass.span.overlaps(cell)
}

fn draw_pointer(edit frame: Frame, left: Int, state: App, axis: Axis) {
  frame.put(left, 1, "─".repeat(axis.columns), palette.faint)
  for column in 0..axis.columns {
    if has_selection(state, axis.cell(column)) { frame.put(left + column, 1, "▾", palette.strong) }
  }
}
