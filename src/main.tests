import random
import time
import tzdata
import extra/tui
import ./helpers/samples {
  backyard_file, followed_file, january_15, january_16, midnight_file, moved, sets_file, with_lines,
  yard_of,
}
import ./helpers/values { at }

with main

const with_download = "--elements sets.txt --from 2027-01-06"

test "q quits, and the terminal is put back" {
  // If the q were lost, the program would rightly keep running.
  run_as_written()
  Stdin.after(2s, "q")
  expect main() == 0 and Terminal.mode is :normal
  expect Stdout.out.contains("Sat 20 Mar")
}

// A test's clock starts in the morning of 1 March 2027.
test "with no date, the month starts tonight" {
  run_as_written()
  Env.arguments = ["yard.txt"]
  Stdin.after(2s, "q")
  expect main() == 0 and Stdout.out.contains("▸ Mon  1 Mar")
}

// Keys that are typed while a frame is being drawn arrive together.
test "Esc and the keys right after it all count" {
  run_as_written()
  (keys, night) = each(("\x1b", "Sat 20"), ("\x1b\x1b[B", "Sun 21"))
  Stdin.after(2s, "\r")
  Stdin.after(3s, keys)
  Stdin.after(3010ms, "q")
  Stdin.after(9s, "\x03")  // This ends the test if the q is lost.
  expect main() == 0 and Stdout.out.contains("▸ {night} Mar")
}

test "Ctrl-C isn't a success" {
  run_as_written()
  Stdin.after(1s, "\x03")
  expect main() == 130
}

test "the terminal is put back after SIGTERM" {
  run_as_written()  // If the signal were lost, the program would rightly keep running.
  Signals.after(1s, :term)
  _ = main()
  expect Terminal.mode is :normal and Signals.exit_signal == :term
}

test "it says so if there's no terminal" {
  Terminal.attached = false
  expect main() == 1 and Log.lines.any(line => line.contains("can't use the terminal"))
}

test "a mistake in the file is reported, and nothing is drawn" {
  Fs.files["yard.txt"] = copy "zone UTC\nlocation 95 0".bytes
  expect main() == 1 and Stdout.out.is_empty()
  expect Log.lines == ["passes: line 2: latitude must be from -90 to 90, not 95"]
}

test "a line that's missing is reported with no number" {
  Fs.files["yard.txt"] = copy "zone UTC".bytes
  expect main() == 1 and Log.lines == ["passes: there's no location line"]
}

test "a missing file is reported" {
  Env.arguments = ["other.txt"]
  expect main() == 1 and Log.lines.any(line => line.contains("no such file"))
}

test "a first night that's off the calendar is refused" {
  Env.arguments = ["yard.txt", "--from", each("2027-02-30", "9999-12-20")]
  expect main() == 2
}

test "the ISS follows its latest set, however the download and its number are given" {
  lines = sets_file.lines()
  swapped = (lines[..1] + lines[3..5] + lines[1..3] + lines[5..]).join("\n")
  (number, sets, more) = each(
    ("25544", sets_file, ""),
    ("25544", swapped, ""),
    ("25544", sets_file.replace("\n", "\r\n"), ""),
    ("025544", sets_file, ""),
    ("25544", sets_file, "--elements sets.txt"),
    ("25544", lines[3..].join("\n"), "--elements new.txt"),
  )
  Fs.files["new.txt"] = lines[..3].join("\n").into_bytes()
  Stdin.after(1s, "sv")
  expect run(followed_file.replace("25544", number), "{with_download} {more}", sets) == 0

  var pane = tui.Pane.new(80, 24, 0)
  _ = pane.push(Stdout.out.cut_bytes("\x1b[?1049l").0)  // That would put the terminal back.
  text = pane.frame(0).text()
  expect text.contains("ISS is up 17:36:43–17:46:36 MST, and reaches 17° in the NNW")
  expect text.contains("Visible for 1m 15s: 17:39:21–17:40:36") and not text.contains("Rough")
}

test "a month may start 30 days from a set's epoch" {
  expect run(followed_file, "--elements sets.txt --from 2027-01-31") == 0
}

test "a later month, or tonight's if that's later, needs a newer set" {
  (option, apart) = each(
    ("--from 2027-02-01", "31 days from the first night, 2027-02-01"),
    ("", "58 days from the first night, 2027-02-28"),  // It's before sunrise in Denver.
  )
  envisat =
    followed_file.replace("satellite ISS ", if option == "" { "#" } else { "satellite ISS " })
  expect run(envisat, "--elements sets.txt {option}") == 1
  expect Log.lines == [
    "passes: sets.txt: line 7: this set's epoch, 2027-01-01, is {apart}, so Envisat needs a set from nearer that date",
  ]
}

test "a satellite that can't be followed is reported with the file and the line at fault" {
  (line, message) = each(
    ("satellite Meridian catalog=40296", "sets.txt: line 11: the eccentricity is 0.7,"),
    ("satellite Lost catalog=99999", "yard.txt: line 30: no download has a set for 99999"),
    ("dark 6", "yard.txt: line 30: dark is given twice"),
  )
  expect run(followed_file + line, with_download) == 1
  expect Log.lines.size == 1 and Log.lines[0].starts_with("passes: {message}")
}

test "a followed satellite needs a download" {
  expect run(followed_file, "--from 2027-01-06") == 1
  expect Log.lines
    == ["passes: yard.txt: line 28: no download has a set for 25544, so name one with --elements"]
}

test "a damaged download is reported, even if the damage is in a set that isn't followed" {
  (sets, message) = each(
    (sets_file.replace("62.8000", "62.9000"), "line 11: the checksum"),
    (sets_file.lines()[..10].join("\n"), "line 10: the line has no partner"),
    ("", "it has no element sets"),
  )
  expect run(each(followed_file, midnight_file), with_download, sets) == 1
  expect Log.lines.size == 1 and Log.lines[0].starts_with("passes: sets.txt: {message}")
}

test "a missing download is reported" {
  expect run(followed_file, "--elements sets.txt --elements other.txt") == 1
  expect Log.lines.any(line => line.contains("other.txt") and line.contains("no such file"))
}

test "--list needs no terminal, and prints nothing but the list" {
  Terminal.attached = false
  expect run(backyard_file, "--from 2027-01-15 --list 2") == 0 and Log.lines.is_empty()
  expect Stdout.out.utf8() == january_15 + january_16
}

test "--list works with a download" {
  Terminal.attached = false
  expect run(followed_file, "{with_download} --list 1") == 0
  expect Stdout.out.utf8() == "Night of Wed  6 Jan\n  17:39:21–17:40:36  WNW 10° to NW  15°  ISS\n"
}

test "--list starts tonight, and leaves a terminal alone" {
  Env.arguments = ["yard.txt", "--list", "31"]
  expect main() == 0 and not Stdout.out.has('\x1b')
  expect Stdout.out.starts_with("Night of Mon  1 Mar\n")
  expect Stdout.out.utf8_lossy().count("Night of") == 31
}

test "--list takes only a whole number from 1 to 31" {
  Terminal.attached = false
  expect run(backyard_file, "--list {each("0", "32", "1.5", "-1", "two", "")}") == 2
  expect Stdout.out.is_empty() and Log.lines.any(line => line.contains("--list"))
}

test "a mistake in the yard's file or a download is reported in place of the list" {
  (file, options, message) = each(
    (backyard_file.replace("America/Denver", "Nowhere"), "", "line 3: expected a time zone"),
    (followed_file, "--elements sets.txt --from 2027-02-01", "sets.txt: line 7: this set's epoch"),
  )
  Terminal.attached = false
  expect run(file, "--list 1 {options}") == 1 and Stdout.out.is_empty()
  expect Log.lines.size == 1 and Log.lines[0].starts_with("passes: {message}")
}

test "a location that's far from its zone is refused" {
  (place, zone_name, first) = each(
    ("40.015 105.270", "America/Denver", "2027-01-15"),
    ("40.015 -105.270", "Etc/GMT-7", "2027-01-15"),
    ("40 -44.9", "America/Denver", "2027-01-15"),
    ("40 -44.9999", "America/Denver", "2027-01-15"),
    ("40 -165.1", "America/Denver", "2027-01-15"),
    ("79.9 105", "America/Denver", "2027-01-15"),
    ("40 -165", "America/Denver", "2027-07-15"),
    ("40 -165", "America/Denver", "2027-03-14"),  // The clocks went forward that morning.
    ("40 -105", "Europe/London", "2027-01-15"),   // It only happens to agree with UTC.
  )
  expect refusal(moved(place, zone_name), first)
    == "passes: line 2: the clocks in {zone_name} are more than 4 hours from the Sun's time here, so check the zone and the longitude (west longitudes are negative)"
}

test "a zone suits a yard within four hours of it, or near a pole" {
  (place, zone_name) = each(
    ("40 -45", "America/Denver"),
    ("40 -165", "America/Denver"),
    ("80 105", "America/Denver"),
    ("1.87 -157.4", "Pacific/Kiritimati"),
    ("39.5 76", "Asia/Shanghai"),
  )
  expect one_night(moved(place, zone_name)).starts_with("Night of Fri 15 Jan\n")
}

test "UTC suits any yard" {
  expect one_night(moved("40.015 -105.270", each("UTC", "Etc/UTC"))) == """
    Night of Fri 15 Jan
      01:02:43–01:03:22  NW  10° to NW  15°  ISS
      01:05:04–01:06:47  NNW 35° to ENE 39°  ISS
      12:40:14–12:41:35  SSW 11° to S    7°  Tiangong

    """
}

// A night starts at noon by the Sun, so clocks within four hours of it show from 8 to 4 then.
test "a yard loads exactly if its clocks suit it, in any zone and on any date" {
  run_as_written()
  zone_names = tzdata.names()
  var rng = random.new(1)
  for _ in 0..300 {
    zone_name = if rng.below(20) == 0 { "UTC" } else { zone_names[rng.below(zone_names.size)] }
    (latitude, longitude) = (rng.below(181) - 90, F64(rng.below(3601) - 1800) / 10.0)
    first = time.date(Moment.from_seconds(at("1900-01-01T00:00:00Z") + rng.below(5_000_000_000)))
    file = moved("{latitude} {longitude}", zone_name)
    Fs.files["yard.txt"] = copy file.bytes
    Env.arguments = ["yard.txt", "--from", "{first}"]
    is_loaded = {
      _ = load(cli.read<Options>("passes"))
      true
    } catch Mistake { line: 2, .. } {
      false
    }

    home = Yard { ..yard_of(file), satellites: [] }
    noon = Month(home, first).nights[0].span.start
    is_near = "08:00:00" <= home.format("%T", noon) <= "16:00:00"
    is_utc = zone_name.trim_prefix("Etc/") is "UTC" | "UCT" | "Universal" | "Zulu"
    expect is_loaded == (is_near or is_utc or latitude.abs() >= 80)
  }
}

test "a length is refused as a height" {
  rest = each(
    "90 cm wall",
    "72 inches fence",
    "72 in",
    "8 Foot fence",
    "3 yard hedge",
    "8 m: fence",
    "8 [m]",
    "8 ft-high fence",
    "90 centimetres",
  )
  expect refusal(with_lines(backyard_file, 18, 18, ["skyline 152 {rest}"]))
    .starts_with("passes: line 18: expected a height in degrees above the horizon, not ")
}

test "a name may start like a unit, or have one later on" {
  name = each("mast", "inn", "footpath", "hill foot")
  expect one_night(with_lines(backyard_file, 18, 18, ["skyline 152 7 {name}"])) == january_15
}

test "a skyline with walls is refused at the first line that takes it past a full turn" {
  reversed = with_lines(backyard_file, 7, 25, backyard_file.lines()[6..25].reversed())
  (file, line) =
    each((reversed + "\nskyline 180 7", 11), (reversed, 11), (backyard_file + "skyline 180 7", 31))
  expect refusal(file)
    == "passes: line {line}: this line goes past a full turn, so list the skyline clockwise, once around, with a wall's two lines together"
}

test "a clockwise skyline may gain a corner in its place, or start anywhere" {
  lines = backyard_file.lines()
  file = each(
    with_lines(backyard_file, 18, 18, ["skyline 152 7", "skyline 180 7"]),
    with_lines(backyard_file, 7, 25, lines[18..25] + lines[6..18]),
  )
  expect one_night(file) == january_15
}

test "a skyline with no wall may come in any order" {
  lines = ["skyline W 20", "skyline S 7", "skyline E 30", "skyline N 10"]
  var shuffled = copy lines
  for at in 1..4 { shuffled.swap(at, each(0..=at)) }
  expect one_night(with_lines(backyard_file, 7, 25, shuffled))
    == one_night(with_lines(backyard_file, 7, 25, lines))
}

test "a corner, a satellite or any other figure is refused in a skyline's name" {
  (first, last, text) = each(
    (20, 21, "skyline 232 24 262° 35° garage"),
    (20, 21, "skyline 232 24 garage W 35, ridge"),
    (25, 28, "skyline 320 28 house{backyard_file.lines()[27]}"),
    (18, 18, "skyline 152 7 oak 2"),
  )
  expect refusal(with_lines(backyard_file, first, last, [text]))
    == "passes: line {first}: a skyline's name can't have a digit in it, but a note can go after #"
}

test "a note or a satellite's name may have digits" {
  file =
    with_lines(backyard_file, 18, 18, ["skyline 152 7 oak # 2, 8 ft"]).replace("ISS", "NOAA 19")
  expect one_night(file) == january_15.replace("ISS", "NOAA 19")
}

test "a bad line is reported first, then the skyline's order, a missing line, and the clocks" {
  (zone_line, added, message) = each(
    ("#", "skyline 180 7\ndark 6", "line 32: dark is given twice"),
    ("#", "skyline 180 7", "line 31: this line goes past a full turn,"),
    ("#", "", "there's no zone line"),
    ("zone America/Denver", "", "line 2: the clocks in America/Denver are more than 4 hours"),
  )
  file = with_lines(backyard_file, 2, 3, ["location 40.015 105.270", zone_line])
  expect refusal("{file}\n{added}").starts_with("passes: {message}")
}

test "the clocks are checked before a set's date" {
  file = followed_file.replace("-105.270", "105.270")
  expect run(file, "--elements sets.txt --from 2027-02-01") == 1
  expect Log.lines.size == 1
    and Log.lines[0].starts_with("passes: yard.txt: line 2: the clocks in America/Denver are more")
}

test "with no download, the yard's file is named just if the bad line asks for one" {
  (line, message) = each(
    ("satellite Hubble catalog=HST", "yard.txt: line 31: expected a catalog number"),
    ("satelite Hubble catalog=20580", "yard.txt: line 31: expected location, zone,"),
    ("skyline 180 7 catalog=", "line 31: this line goes past a full turn"),  // It was read.
    ("satellite Hubble # catalog=20580", "line 31: the satellite has no altitude"),
  )
  expect refusal(backyard_file + line).starts_with("passes: {message}")
}
