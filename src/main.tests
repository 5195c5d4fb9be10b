import extra/tui
import ./helpers/samples {
  backyard_file, followed_file, january_15, january_16, midnight_file, sets_file,
}

with main

const with_download = "--elements sets.txt --from 2027-01-06"

test "q quits, and the terminal is put back" {
  // If the q were lost, the program would rightly keep running.
  run_as_written()
  Stdin.after(2s, "q")
  expect main() == 0 and Terminal.mode is :normal
  expect Stdout.out.contains("Sat 20 Mar")
}

// A test's clock starts in the morning of 1 March 2027.
test "with no date, the month starts tonight" {
  run_as_written()
  Env.arguments = ["yard.txt"]
  Stdin.after(2s, "q")
  expect main() == 0 and Stdout.out.contains("▸ Mon  1 Mar")
}

// Keys that are typed while a frame is being drawn arrive together.
test "Esc and the keys right after it all count" {
  run_as_written()
  (keys, night) = each(("\x1b", "Sat 20"), ("\x1b\x1b[B", "Sun 21"))
  Stdin.after(2s, "\r")
  Stdin.after(3s, keys)
  Stdin.after(3010ms, "q")
  Stdin.after(9s, "\x03")  // This ends the test if the q is lost.
  expect main() == 0 and Stdout.out.contains("▸ {night} Mar")
}

test "Ctrl-C isn't a success" {
  run_as_written()
  Stdin.after(1s, "\x03")
  expect main() == 130
}

test "the terminal is put back after SIGTERM" {
  run_as_written()  // If the signal were lost, the program would rightly keep running.
  Signals.after(1s, :term)
  _ = main()
  expect Terminal.mode is :normal and Signals.exit_signal == :term
}

test "it says so if there's no terminal" {
  Terminal.attached = false
  expect main() == 1 and Log.lines.any(line => line.contains("can't use the terminal"))
}

test "a mistake in the file is reported, and nothing is drawn" {
  Fs.files["yard.txt"] = copy "zone UTC\nlocation 95 0".bytes
  expect main() == 1 and Stdout.out.is_empty()
  expect Log.lines == ["passes: line 2: latitude must be from -90 to 90, not 95"]
}

test "a line that's missing is reported with no number" {
  Fs.files["yard.txt"] = copy "zone UTC".bytes
  expect main() == 1 and Log.lines == ["passes: there's no location line"]
}

test "a missing file is reported" {
  Env.arguments = ["other.txt"]
  expect main() == 1 and Log.lines.any(line => line.contains("no such file"))
}

test "a first night that's off the calendar is refused" {
  Env.arguments = ["yard.txt", "--from", each("2027-02-30", "9999-12-20")]
  expect main() == 2
}

test "the ISS follows its latest set, however the download and its number are given" {
  lines = sets_file.lines()
  swapped = (lines[..1] + lines[3..5] + lines[1..3] + lines[5..]).join("\n")
  (number, sets, more) = each(
    ("25544", sets_file, ""),
    ("25544", swapped, ""),
    ("25544", sets_file.replace("\n", "\r\n"), ""),
    ("025544", sets_file, ""),
    ("25544", sets_file, "--elements sets.txt"),
    ("25544", lines[3..].join("\n"), "--elements new.txt"),
  )
  Fs.files["new.txt"] = lines[..3].join("\n").into_bytes()
  Stdin.after(1s, "sv")
  expect run(followed_file.replace("25544", number), "{with_download} {more}", sets) == 0

  var pane = tui.Pane.new(80, 24, 0)
  _ = pane.push(Stdout.out.cut_bytes("\x1b[?1049l").0)  // That would put the terminal back.
  text = pane.frame(0).text()
  expect text.contains("ISS is up 17:36:43–17:46:36 MST, and reaches 17° in the NNW")
  expect text.contains("Visible for 1m 15s: 17:39:21–17:40:36") and not text.contains("Rough")
}

test "a satellite that can't be followed is reported with the file and the line at fault" {
  (line, message) = each(
    ("satellite Meridian catalog=40296", "sets.txt: line 11: the eccentricity is 0.7,"),
    ("satellite Lost catalog=99999", "yard.txt: line 30: no download has a set for 99999"),
    ("dark 6", "yard.txt: line 30: dark is given twice"),
  )
  expect run(followed_file + line, with_download) == 1
  expect Log.lines.size == 1 and Log.lines[0].starts_with("passes: {message}")
}

test "a followed satellite needs a download" {
  expect run(followed_file, "--from 2027-01-06") == 1
  expect Log.lines
    == ["passes: yard.txt: line 28: no download has a set for 25544, so name one with --elements"]
}

test "a damaged download is reported, even if the damage is in a set that isn't followed" {
  (sets, message) = each(
    (sets_file.replace("62.8000", "62.9000"), "line 11: the checksum"),
    (sets_file.lines()[..10].join("\n"), "line 10: the line has no partner"),
    ("", "it has no element sets"),
  )
  expect run(each(followed_file, midnight_file), with_download, sets) == 1
  expect Log.lines.size == 1 and Log.lines[0].starts_with("passes: sets.txt: {message}")
}

test "a missing download is reported" {
  expect run(followed_file, "--elements sets.txt --elements other.txt") == 1
  expect Log.lines.any(line => line.contains("other.txt") and line.contains("no such file"))
}

test "--list needs no terminal, and prints nothing but the list" {
  Terminal.attached = false
  expect run(backyard_file, "--from 2027-01-15 --list 2") == 0 and Log.lines.is_empty()
  expect Stdout.out.utf8() == january_15 + january_16
}

test "--list works with a download" {
  Terminal.attached = false
  expect run(followed_file, "{with_download} --list 1") == 0
  expect Stdout.out.utf8() == "Night of Wed  6 Jan\n  17:39:21–17:40:36  WNW 10° to NW  15°  ISS\n"
}

test "--list starts tonight, and leaves a terminal alone" {
  Env.arguments = ["yard.txt", "--list", "31"]
  expect main() == 0 and not Stdout.out.has('\x1b')
  expect Stdout.out.starts_with("Night of Mon  1 Mar\n")
  expect Stdout.out.utf8_lossy().count("Night of") == 31
}

test "--list takes only a whole number from 1 to 31" {
  Terminal.attached = false
  expect run(backyard_file, "--list {each("0", "32", "1.5", "-1", "two", "")}") == 2
  expect Stdout.out.is_empty() and Log.lines.any(line => line.contains("--list"))
}

test "a mistake in the yard's file or a download is reported in place of the list" {
  (file, options, message) = each(
    (backyard_file.replace("America/Denver", "Nowhere"), "", "line 3: expected a time zone"),
    (followed_file, "--elements sets.txt --from 2027-02-01", "sets.txt: line 7: this set's epoch"),
  )
  Terminal.attached = false
  expect run(file, "--list 1 {options}") == 1 and Stdout.out.is_empty()
  expect Log.lines.size == 1 and Log.lines[0].starts_with("passes: {message}")
}
