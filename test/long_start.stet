// Starts the built program on 1,000 satellites, and watches the wait in real time.
import ./driver { Driver }

const count_end = " of 1000 satellites"

fn yard_file(altitude: Int) -> Text {
  var file = "location 0 0\nzone UTC\n"
  for number in 0..1000 {
    file.add("satellite S{number} altitude={altitude} inclination={number * 37 % 181} ")
    file.add("node={number * 53 % 360} phase={number * 71 % 360} epoch=2027-03-01T00:00:00Z\n")
  }

  file
}

fn count_done(program: Driver) -> Int {
  (before, _) = program.text().cut_text(count_end)
  before.words().list().last()?.to_int() else panic("there's no count in {program.text()}")
}

// Returns whether the line came within a second, and Ctrl-C worked within another.
fn is_prompt(file: Str) -> Bool {
  started = Clock.monotonic()
  var program = Driver(file, "2027-03-01")
  program.wait_for(count_end, patience: 60s)
  line_took = Clock.monotonic() - started

  first = count_done(program)
  while count_done(program) <= first {
    if not program.read(patience: 60s) { panic("the count stayed at {first}") }
  }

  pressed = Clock.monotonic()
  program.quit("\x03", exit_code: 130)
  line_took < 1s and Clock.monotonic() - pressed < 1s
}

fn main() {
  // A far satellite is up so much that its search is long, and the screen can't wait for its end.
  for altitude in [400, 35_788, 1_500_000] {
    // The other scripts run alongside, and can hold up any one try.
    file = yard_file(altitude)
    if not (is_prompt(file) or is_prompt(file) or is_prompt(file)) {
      panic("it wasn't prompt at {altitude} km")
    }
  }

  var program = Driver(yard_file(400), "2027-03-01")
  program.wait_for(count_end)

  // Keys that are typed during the wait still count.
  program.press("\x1b[Bv")
  program.wait_for("v show all  q quit", patience: 60s)
  program.wait_for("▸ Tue  2 Mar")
  if program.text().contains("satellites") { panic("the line stayed: {program.text()}") }
  program.quit()
}
