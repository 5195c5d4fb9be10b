// Runs the built program on a download of 30,000 sets, and times what that adds to the start.
import ./driver { Driver }

const followed: Str = embed "../examples/followed.txt"
const example: Str = embed "../examples/sets.txt"

fn with_checksum(start: Str) -> Text {
  total = start.bytes.sum(byte => if byte == '-' { 1 } else { byte.to_digit(10) else 0 })
  "{start}{total % 10}\r\n"
}

// Returns the example's latest ISS set under the numbers from `first` on, or else always as it is.
fn many_sets(first: Int?) -> Text {
  var file = ""
  for index in 0..30_000 {
    number = if first is some(lowest) { lowest + index } else { 25_544 }
    file.add("OBJECT {index}\r\n")
    for line in example.lines()[1..3] {
      file.add(with_checksum(line[..68].replace("25544", "{number}")))
    }
  }

  file
}

fn time_to_start(download: Str) -> Duration {
  started = Clock.monotonic()
  var program = Driver(followed, "2027-01-06", (download, example))
  program.wait_for("▸ Wed  6 Jan")
  took = Clock.monotonic() - started

  program.press("sv")
  program.wait_for("ISS is up 17:36:43–17:46:36 MST")
  program.press("v" + "\x1b[6~".repeat(3))
  program.wait_for("ISS is up 06:09:02")  // That's 13:09 UTC on 28 January.
  program.wait_for("Rough: 22 days from the orbit's epoch")
  program.quit()
  took
}

fn is_quick(download: Str) -> Bool { time_to_start(download) - time_to_start(example) < 1s }

fn main() {
  // Copies of a followed set are the most work, since each has to be read in full.
  for download in [many_sets(50_000), many_sets(none)] {
    // The other scripts run alongside, and can hold up any one try.
    if not (is_quick(download) or is_quick(download) or is_quick(download)) {
      panic("30,000 sets added a second or more")
    }
  }
}
