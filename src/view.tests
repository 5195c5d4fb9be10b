// A Session runs the view with no terminal.
import ./helpers { backyard_file, midnight_file, month_of, moved }

const up = "\x1b[A"
const down = "\x1b[B"
const right = "\x1b[C"
const left = "\x1b[D"
const end = "\x1b[F"
const page_down = "\x1b[6~"

fn backyard() -> App { App(month_of(backyard_file, "2027-01-06")) }

// Returns the text on the screen after these keys are typed.
fn screen(take state: App, keys: Str, size: (Int, Int) = (80, 24)) -> Text {
  var session = ui.Session.new(size)
  session.send_keys(keys, uses_alt: false)
  frame = session.render((edit provider) => with ui.View = edit provider { show(edit state) })
  frame.text()
}

test "the strip scrolls through 31 nights, and stops at the ends" {
  state = backyard()
  expect screen(state, up).contains("▸ Wed  6 Jan") and not screen(state, "").contains("Feb")
  expect screen(state, page_down + down).contains("▸ Thu 14 Jan")
  expect screen(state, end + down).contains("▸ Fri  5 Feb")
}

test "the ruler repeats an hour on the night when the clocks go back" {
  state = App(month_of(backyard_file, "2027-11-06"))
  expect screen(state, "", (160, 24)).count("▏01:00") == 2
  expect screen(state, down, (160, 24)).count("▏01:00") == 1
}

test "the pointer follows the selected pass" {
  state = backyard()
  expect pointer_column(screen(state, right.repeat(4))) > pointer_column(screen(state, ""))
  expect screen(state, right + left) == screen(state, "")
}

fn pointer_column(text: Str) -> Int {
  text.lines()[2].char_list().find('▾') else panic("there's no pointer")
}

test "a night of midnight sun is hatched from end to end" {
  state = App(month_of(moved("78.2 15.6", "Europe/Oslo"), "2027-06-01"))
  expect screen(state, right).contains("▸ Tue  1 Jun {"░".repeat(67)}")
}
