// A Session runs the view with no terminal.
import ./helpers { backyard_file, midnight_file, month_of }

const up = "\x1b[A"
const down = "\x1b[B"
const end = "\x1b[F"
const page_down = "\x1b[6~"

fn backyard() -> App { App(month_of(backyard_file, "2027-01-06")) }

// Returns the text on the screen after these keys are typed.
fn screen(take state: App, keys: Str, size: (Int, Int) = (80, 24)) -> Text {
  var session = ui.Session.new(size)
  session.send_keys(keys, uses_alt: false)
  frame = session.render((edit provider) => with ui.View = edit provider { show(edit state) })
  frame.text()
}

test "the strip scrolls through 31 nights, and stops at the ends" {
  state = backyard()
  expect screen(state, up).contains("▸ Wed  6 Jan") and not screen(state, "").contains("Feb")
  expect screen(state, page_down + down).contains("▸ Thu 14 Jan")
  expect screen(state, end + down).contains("▸ Fri  5 Feb")
}

test "the ruler repeats an hour on the night when the clocks go back" {
  state = App(month_of(backyard_file, "2027-11-06"))
  expect screen(state, "", (160, 24)).count("▏01:00") == 2
  expect screen(state, down, (160, 24)).count("▏01:00") == 1
}
