// Draws the month as a strip, with a row for each night and time running from left to right.
import extra/tui { Frame, Style }
import ./app { App }
import ./clock { Span }
import ./coloring
import ./month
import ./palette
import ./rough_nights
import ./row_mark { RowMark }
import ./ruler
import ./strip { Axis }
import ./times
import ./viewport

const date_width = 13
const ruler_height = 2

// A night that's on the screen, and what's shown beside its date.
data Row { night_index: Size, mark: RowMark, is_rough: Bool }

// The strip has `columns` columns from `left` on, and the rows' marks start at `mark_left`.
pub type Layout { mark_left: Int, left: Int, columns: Size, rows: List<Row> }

// Returns none if there's no room for the strip.
pub fn lay_out(state: App, width: Int, height: Int) -> Layout? {
  // The room for marks is the same all month, so that the strip doesn't shift as they come and go.
  home = state.month.yard
  mark_left = date_width + if home.follows_any() { 1 } else { 0 }
  left = mark_left + row_mark.width(home.zone, viewport.reach(state.month))
  if width <= left or height <= ruler_height { return none }

  // The selected night stays in the middle, except near the ends of the month.
  count = min(height - ruler_height, month.night_count)
  top = (state.night_index - count / 2).clamp(0, month.night_count - count)
  columns = width - left
  on_ruler = viewport.axis(state, state.night_index, columns).span()
  rows = List.filled_by(count, position => {
    night_index = top + position
    Row {
      night_index,
      mark: row_mark.find(home.zone, on_ruler, night_index - state.night_index),
      is_rough: rough_nights.has_rough_pass(state.month, state.filter, night_index),
    }
  })

  Layout { mark_left, left, columns, rows }
}

// Says what the rows' marks mean, if any has one.
pub fn Layout.mark_legend(self) -> Text? { row_mark.legend(@rows.map(row => row.mark)) }

// Says what ~ means, if any date has it.
pub fn Layout.rough_legend(self) -> Text? {
  if @rows.any(row => row.is_rough) { "~: night with a rough pass" } else { none }
}

pub fn draw(edit frame: Frame, state: App, layout: Layout) {
  for position, row in layout.rows {
    (index, line) = (row.night_index, ruler_height + position)
    axis = viewport.axis(state, index, layout.columns)
    frame.put(layout.mark_left, line, row.mark.label(), palette.strong)
    draw_night(edit frame, layout.left, line, state, index, axis)
    date = times.date_label(state.month.nights[index].date) + if row.is_rough { "~" } else { " " }
    if index == state.night_index {
      frame.put(0, line, "▸ {date}", Style { reverse: true })
      ruler.draw(edit frame, layout.left, state.month.yard, axis)
      draw_pointer(edit frame, layout.left, state, axis)
    } else {
      frame.put(2, line, date, palette.plain)
    }
  }
}

fn draw_night(edit frame: Frame, left: Int, line: Int, state: App, night_index: Size, axis: Axis) {
  night = state.month.nights[night_index]
  for column, sight in coloring.row(state.month, state.filter, night_index, axis) {
    cell = axis.cell(column)

    // Passes outside the night aren't shown, so that time mustn't look like an empty sky.
    is_hatched = sight is none and not (night.sun_down is some(hours) and hours.overlaps(cell))
    is_selected = night_index == state.night_index and has_selection(state, cell)
    background = if is_selected and not is_hatched {
      palette.highlight
    } else {
      palette.sky_color(state.month.yard.sky, cell.middle())
    }

    blank = if is_hatched { "░" } else { " " }
    style = Style { color: sight.map(palette.color) else palette.highlight, background }
    frame.put(left + column, line, sight.map(palette.bar) else blank, style)
  }
}

fn has_selection(state: App, cell: Span) -> Bool {
  state.selected is some(index) and state.month.flyovers[index].pass.span.overlaps(cell)
}

fn draw_pointer(edit frame: Frame, left: Int, state: App, axis: Axis) {
  frame.put(left, 1, "─".repeat(axis.columns), palette.faint)
  for column in 0..axis.columns {
    if has_selection(state, axis.cell(column)) { frame.put(left + column, 1, "▾", palette.strong) }
  }
}
