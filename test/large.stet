// Runs the built program on 200 satellites and 3,600 skyline points, with the search on real cores.
import exec
import io
import ./driver { Driver }

const satellite_count = 200

// The last satellite and the level fence are those of `midnight_file` in src/helpers/samples.tests,
// so its times are known. One in fifty of the others is far out, and stays up for hours or days.
fn large_file() -> Text {
  var file = "location 0 0\nzone UTC\n"
  for tenths in 0..3600 { file.add("skyline {tenths / 10}.{tenths % 10} 20\n") }
  for number in 1..satellite_count {
    altitude = if number % 50 == 0 {
      [20_200, 35_788, 1_500_000][number / 50 - 1]
    } else {
      100 + 9 * number
    }

    file.add("satellite S{number} altitude={altitude} inclination={number * 37 % 181} ")
    file.add("node={number * 53 % 360} phase={number * 71 % 360} epoch=2027-03-01T00:00:00Z\n")
  }

  file + "satellite Owl altitude=500 inclination=0 node=178.2883 phase=0 epoch=2027-03-21T00:00:00Z"
}

// The list goes to a pipe, and has the times that the screen gives.
fn check_list() {
  program = Env.get("PROGRAM") else panic("PROGRAM isn't set")
  io.save("yard.txt", large_file())
  run = exec.run("{program} yard.txt --from 2027-02-19 --list 31", timeout: 120s)
  list = run.output_if_ok()?.utf8() else panic("it ended with {run.code()}")
  if not run.error.is_empty() or list.has('\x1b') { panic("it printed more than the list") }
  if list.count("Night of ") != 31 { panic("it didn't list 31 nights") }

  last_night = list.cut_text("Night of Sun 21 Mar\n").1 else panic("the last night is missing")
  owl = last_night.lines().first_where(line => line.ends_with("°  Owl")) else panic("it has no Owl")
  if not owl.starts_with("  18:31:10–18:33:30  ") { panic("it listed {owl}") }
}

fn main() {
  check_list()

  var program = Driver(large_file(), "2027-02-19")
  program.wait_for("▸ Fri 19 Feb", patience: 50s)

  // Scroll and zoom with every satellite shown. Drawing once took over a second a key.
  before = Clock.monotonic()
  program.press("\x1b[F")
  program.wait_for("▸ Sun 21 Mar")
  for _ in 0..5 {
    program.press("++++")
    program.wait_for("Night of Sun 21 Mar")
    program.press("----")
    program.wait_for("▸ Sun 21 Mar")
  }

  took = Clock.monotonic() - before
  if took > 20s { panic("41 keys took {took}") }

  // The last satellite's passes are still its own, and right to the second.
  program.press("s".repeat(satellite_count))
  program.wait_for("Owl over the yard")
  program.press("v")
  program.wait_for(": 18:31:10–18:33:30")
  program.press("v\x1b[A" + "\x1b[C".repeat(3))
  program.wait_for("Owl is up 23:53:51–00:06:10 UTC")
  program.quit()
}
