// Types keys at the view and reads its screen, in a Session, which needs no terminal.
import extra/term_ui as ui
import extra/tui { Frame }
import ../app { App }
import ../view
import ./samples { backyard_file, midnight_file, month_of }
import ./values { at }

pub const up = "\x1b[A"
pub const down = "\x1b[B"
pub const right = "\x1b[C"
pub const left = "\x1b[D"
pub const end_key = "\x1b[F"
pub const home_key = "\x1b[H"
pub const page_up = "\x1b[5~"
pub const page_down = "\x1b[6~"

// Returns the text on the screen after these keys are typed.
pub fn screen(take state: App, keys: Str, size: (Int, Int) = (80, 24)) -> Text {
  frame_after(state, keys, size).text()
}

pub fn frame_after(take state: App, keys: Str, size: (Int, Int)) -> Frame {
  var session = ui.Session.new(size)
  session.send_keys(keys, uses_alt: false)
  session.render((edit provider) => with ui.View = edit provider { view.show(edit state) })
}

pub fn column_of(mark: Char, text: Str) -> Int {
  text.lines().filter_map(line => line.char_list().find(mark)).first()
    else panic("there's no {mark}")
}

pub fn backyard() -> App { App(month_of(backyard_file, "2027-01-06")) }

// Selects the pass that's overhead at midnight.
pub fn midnight() -> App {
  var state = App(month_of(midnight_file, "2027-03-20"))
  for _ in 0..3 { state.move_pass(:later) }
  state
}

// The night's first pass clears the fence in twilight, and the sky darkens just after its peak.
pub fn dusk() -> App { App(month_of(midnight_file, "2027-03-21")) }

// Selects the first pass that rises after `earliest`, in the night of `date`.
pub fn pass_after(earliest: Str, file: Str, date: Str) -> App {
  var state = App(month_of(file, date))
  while state.arc() is some(pass) and pass.span.start < at(earliest) { state.move_pass(:later) }
  state
}

// Selects the first pass of the hour that London's clocks repeat, or the first after it.
pub fn repeated_hour(file: Str) -> App { pass_after("2027-10-31T00:00:00Z", file, "2027-10-30") }

// The most of a pass's changes that are listed under its arc at once.
pub const listed_changes = 8
