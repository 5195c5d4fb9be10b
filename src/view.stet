// What the screen shows, and what each key does.
import extra/term_ui as ui
import extra/tui { Event, Run, Style }
import ./app { App }
import ./arc { Arc }
import ./arc_view
import ./month
import ./palette
import ./sky { Sight }
import ./strip_view
import ./summary
import ./times
import ./yard { Yard }

// The list of a pass's changes scrolls if it's longer than this.
const max_change_rows = 8

// A pass can have any number of visible parts, which mustn't crowd out the strip or the arc.
const max_visibility_rows = 3

const separator_height = 1
const warning_height = 1

pub fn show(edit state: App) {
  selected = state.arc()
  if state.is_arc_open and selected is some(pass) {
    show_arc(edit state, pass)
  } else {
    show_strip(edit state, selected)
  }

  if ui.is_pressed(:left) { state.move_pass(:earlier) }
  if ui.is_pressed(:right) { state.move_pass(:later) }
  if ui.is_pressed(:char('q')) { ui.quit() }
}

// Acts on keys that were typed before there was a screen for them.
pub fn replay(edit state: App, typed: [Event], size: (Int, Int)) {
  var session = ui.Session.new(size)
  for event in typed { session.send_event(event) }
  _ = session.render((edit provider) => with ui.View = edit provider { show(edit state) })
}

fn show_strip(edit state: App, selected: Arc?) {
  subject =
    state.filter.only_satellite.map(only => state.month.yard.satellites[only].name) else "Passes"
  heading("{subject} over the yard")
  show_nights(state, selected)
  if selected is some(pass) {
    show_summary(pass, state.month.yard)
  } else {
    ui.label(why_no_pass(state))
    ui.label("")
  }

  filter = if state.filter.is_visible_only { "show all" } else { "visible only" }
  ui.label("↑↓ night  ←→ pass  +/- zoom  Enter arc  s satellite  v {filter}  q quit", palette.faint)

  if ui.is_pressed(:up) { state.move_nights(-1) }
  if ui.is_pressed(:down) { state.move_nights(1) }
  if ui.is_pressed(:page_up) { state.move_nights(-7) }
  if ui.is_pressed(:page_down) { state.move_nights(7) }
  if ui.is_pressed(:home) { state.move_nights(-month.night_count) }
  if ui.is_pressed(:end) { state.move_nights(month.night_count) }
  if ui.is_pressed(:char('+')) or ui.is_pressed(:char('=')) { state.zoom_in() }
  if ui.is_pressed(:char('-')) { state.zoom_out() }
  if ui.is_pressed(:enter) { state.open_arc() }
  if ui.is_pressed(:char('s')) { state.cycle_satellites() }
  if ui.is_pressed(:char('v')) { state.toggle_visible_only() }
}

// Shows the strip, and under it the rows that explain what's on it.
fn show_nights(state: App, selected: Arc?) {
  // The warning's row is always there, so that the nights don't jump as it comes and goes.
  has_warning_row = state.month.yard.follows_any()
  rows_below = separator_height + if has_warning_row { warning_height } else { 0 }

  // A short screen has to drop a pass's times before its warning. So :auto holds on to the rows
  // that are needed in here, and the inner `with_size`, which needs none, lets the rest give way.
  ui.with_size(height: :auto, (columns, rows) => {
    layout = strip_view.lay_out(state, columns, rows - rows_below)
    ui.with_size((_, _) => {
      ui.canvas((edit frame) => {
        if layout is some(fitted) { strip_view.draw(edit frame, state, fitted) }
      })

      separator_with(layout?.mark_legend())
    })

    if has_warning_row { show_warning(selected, layout?.rough_legend()) }
  })
}

fn show_warning(selected: Arc?, rough_legend: Text?) {
  warning = if selected is some(pass) { summary.warning(pass) } else { none }
  ui.row(gap: 2, () => {
    ui.label(warning else "", palette.warning)
    ui.label(rough_legend else "", align: :right, width: :fill)
  })
}

fn show_arc(edit state: App, pass: Arc) {
  heading(times.night_title(state.night().date))
  home = state.month.yard
  ui.with_size((_, rows) => {
    ui.canvas((edit frame) => arc_view.draw(edit frame, pass, home, state.marked_change))
    separator_with(summary.warning(pass), palette.warning)
    show_summary(pass, home)
    state.marked_change =
      show_changes(pass, home, state.marked_change, min(rows / 4, max_change_rows))
  })

  ui.label("↑↓ moment  ←→ pass  Esc back  q quit", palette.faint)

  if ui.is_pressed(:escape) or ui.is_pressed(:enter) or ui.is_pressed(:char('-')) {
    state.close_arc()
  }
}

// Returns the position of the change that's now marked.
fn show_changes(pass: Arc, home: Yard, marked: Size, rows: Size) -> Size {
  ui.list("changes", pass.changes.size, marked, height: :fixed(rows), index => {
    change = pass.changes[index]
    style = if change.is_seen() { palette.ink(:visible) } else { palette.plain }
    ui.label("  {summary.change_line(change, pass, home)}", style)
  })
}

fn show_summary(pass: Arc, home: Yard) {
  ui.label(summary.overview(pass, home))
  style = if pass.visible_spans().is_empty() { palette.faint } else { palette.ink(:visible) }
  text = summary.visibility(pass, home)

  // With their zones the times take more room, and cutting the line could part one from its zone.
  if pass.notation.zone_label is :nothing {
    ui.label(text, style)
  } else {
    ui.column(height: :at_most(max_visibility_rows), () => ui.text(text, style))
  }
}

// The note shares the separator's row, so that the strip or the arc loses nothing to make room.
fn separator_with(note: Text?, style: Style = palette.plain) {
  ui.row(gap: 1, () => {
    if note is some(text) { ui.label(text, style) }
    ui.column(width: :fill, () => ui.separator())
  })
}

fn why_no_pass(state: App) -> Str {
  if state.night().sun_down is none { return "The Sun doesn't set on this date" }
  if state.filter.is_visible_only { "No pass is visible this night" } else { "No pass this night" }
}

fn heading(title: Str) {
  var legend = List<Run>()
  for sight in reverse Sight.all {
    legend.push(Run { text: " {palette.bar(sight)}", style: palette.ink(sight) })
    legend.push(Run { text: " {sight.name}" })
  }

  ui.row(() => {
    ui.label(title, style: palette.strong, width: :fill)
    ui.styled_text(legend, wraps: false)
  })
}
