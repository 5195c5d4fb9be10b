import ./helpers/samples {
  backyard_file, crowded_yard, followed_file, january_15, january_16, midnight_file, month_of,
}
import ./helpers/time_reader { find_times }

fn list_of(file: Str, first: Str, count: NightCount) -> List<Text> {
  lines(month_of(file, first), count)
}

test "a pass that goes behind the house has two lines, and the morning belongs to its night" {
  expect list_of(backyard_file, "2027-01-15", 2).join("\n") + "\n" == january_15 + january_16
}

test "the lines are in the order that the parts appear, though Envisat rises first" {
  expect list_of(backyard_file, "2027-01-17", 1).join("\n") == """
    Night of Sun 17 Jan
      18:04:29–18:09:56  WNW 10° to SSE 20°  ISS
      18:05:27–18:06:35  NE  15° to NE  13°  Envisat
      19:45:41–19:45:44  NNW 32° to NNW 32°  Envisat
    """
}

test "a night with nothing to see says so, and a tie follows the yard's file" {
  (_, some(orbit)) = backyard_file.cut_text("satellite Envisat") else panic("it's in the example")
  file = backyard_file.cut_text("satellite ISS").0 + "satellite Envisat{orbit}satellite Copy{orbit}"
  expect list_of(file, "2027-01-12", 2).join("\n") == """
    Night of Tue 12 Jan
      Nothing visible
    Night of Wed 13 Jan
      20:32:15–20:32:33  NW  12° to NW  10°  Envisat
      20:32:15–20:32:33  NW  12° to NW  10°  Copy
    """
}

test "a part that crosses midnight is one line, and the horizon is at 0°" {
  file = """
    location 51.5 -0.1
    zone Europe/London
    satellite ISS altitude=420 inclination=51.6 node=180 phase=120 epoch=2027-06-01T00:00:00Z
    """
  expect list_of(file, "2027-06-01", 1).join("\n") == """
    Night of Tue  1 Jun
      22:25:51–22:29:27  ESE 11° to E    0°  ISS
      23:58:28–00:06:31  SW  15° to ENE  0°  ISS
      01:32:15–01:43:19  W    0° to E    0°  ISS
      03:09:05–03:20:06  W    0° to ESE  0°  ISS
    """
}

test "a followed satellite is listed like any other" {
  expect list_of(followed_file, "2027-01-06", 1)
    == ["Night of Wed  6 Jan", "  17:39:21–17:40:36  WNW 10° to NW  15°  ISS"]
}

test "the whole month can be listed" {
  list = list_of(backyard_file, "2027-01-06", 31)
  headings = list.filter(line => line.starts_with("Night of "))
  parts = list.filter(line => line.contains("–"))
  expect headings.size == 31 and headings[30] == "Night of Fri  5 Feb"
  expect parts.size == 98 and parts[97] == "  19:47:29–19:55:27  S    7° to NW  29°  Envisat"
}

test "a name can't send a color or a command to the printer" {
  list = list_of(midnight_file.replace("Owl", "Ré\x1b[31md \x07Owl"), "2027-03-20", 1)
  expect list.size > 1 and list[1..].all(line => line.ends_with("°  Ré�[31md �Owl"))
}

test "a rough pass has the warning on each of its lines, and its hand-written twin has none" {
  file = followed_file.replace("satellite Envisat", "#")
    + "satellite Hand altitude=416.927513 inclination=51.6391 node=305.2 phase=0.1 epoch=2027-01-06T12:00:00Z"
  expect list_of(file, "2027-01-15", 1).join("\n") == """
    Night of Fri 15 Jan
      18:26:30–18:28:08  NW  10° to NW  26°  ISS  Rough: 9 days from the orbit's epoch
      18:27:58–18:29:44  NW  10° to NW  28°  Hand
      18:28:19–18:30:38  NW  29° to E   46°  ISS  Rough: 9 days from the orbit's epoch
      18:29:45–18:32:03  NW  28° to E   49°  Hand
    """
}

test "the warning stops once the passes are within seven days of the epoch" {
  file = followed_file.replace("satellite Envisat", "#")
  expect list_of(file, "2026-12-28", 3).join("\n") == """
    Night of Mon 28 Dec
      18:26:09–18:28:43  SSW  7° to SSE 23°  ISS  Rough: 8 days from the orbit's epoch
    Night of Tue 29 Dec
      17:38:47–17:40:30  S    7° to SSE 13°  ISS  Rough: 7 days from the orbit's epoch
      17:42:01–17:42:05  ESE 14° to ESE 14°  ISS  Rough: 7 days from the orbit's epoch
    Night of Wed 30 Dec
      18:25:46–18:29:47  SW   7° to ESE 74°  ISS
    """
}

// A slow model, which looks at every second from noon to noon. It gives each part's start, its
// satellite and its end, in order.
fn watch_night(home: Yard, night: Span) -> List<(Int, Size, Int)> {
  var parts = List<(Int, Size, Int)>()
  for satellite in 0..home.satellites.size {
    track = home.track(satellite)
    var appeared: Int? = none
    for second in night.start..=night.end {
      if second < night.end and track.sight(second) == :visible {
        appeared = appeared else second
      } else if appeared.take() is some(start) {
        parts.push((start, satellite, second))
      }
    }
  }

  parts.sorted()
}

// Reads a line as someone with the yard's clocks would, and checks that it has just one meaning.
fn read_line(line: Str, home: Yard, night: Span) -> (Int, Size, Int) {
  seconds = find_times(line).map(written => written.meanings(home, night))
  expect seconds.map(meanings => meanings.size) == [1, 1]
  satellite = home.satellites.find_where(one => line.ends_with("°  {one.name}"))
  (seconds[0][0], satellite else panic("{line} names no satellite"), seconds[1][0])
}

test "the list reads back as every visible second of its nights, and no others" {
  set_time_limit(120s)
  (place, zone_name, first) = each(
    ("51.5 0", "Europe/London", "2027-10-30"),
    ("51.5 0", "Europe/London", "2027-03-27"),
    ("55.8 37.6", "Europe/Moscow", "2014-10-25"),     // Both sides are called MSK.
    ("58.3 -134.4", "America/Juneau", "1867-10-18"),  // A whole day is repeated.
    ("78.2 15.6", "Europe/Oslo", "2027-06-01"),       // The Sun doesn't set.
    ("-89 0", "Antarctica/Troll", "2027-06-20"),      // It's dark at noon.
    ("85 180", "Europe/London", "2027-10-30"),        // The same, in an hour that's shown twice.
    ("85 160", "Europe/London", "2027-10-30"),
  )
  forecast = month_of(crowded_yard(place, zone_name), first)
  listed = lines(forecast, 2).join("\n").split_text("Night of ").map(text => "{text}")[1..].list()
  expect listed.size == 2
  for index, text in listed {
    (home, night, printed) = (forecast.yard, forecast.nights[index].span, text.lines()[1..].list())
    watched = watch_night(home, night)
    if watched.is_empty() {
      expect printed == ["  Nothing visible"]
    } else {
      expect printed.map(line => read_line(line, home, night)) == watched
    }
  }
}

// High rises first, so the file's order isn't that of the passes.
test "a part that's visible across noon is cut there, and the tie follows the yard's file" {
  file = """
    location -89 0
    zone UTC
    satellite Low altitude=3000 inclination=90 node=0 phase=270 epoch=2027-06-21T12:00:00Z
    satellite High altitude=20200 inclination=90 node=0 phase=270 epoch=2027-06-21T12:00:00Z
    """
  list = list_of(file, "2027-06-20", 2)
  noon = list.find("Night of Mon 21 Jun") else panic("it's the second night")
  expect list[noon - 2..noon + 3] == [
    "  Mon 09:29:11–Mon 12:00:00  SE   0° to S   89°  High",
    "  Mon 11:40:14–Mon 12:00:00  E    0° to S   87°  Low",
    "Night of Mon 21 Jun",
    "  Mon 12:00:00–Mon 12:19:47  S   87° to W    0°  Low",
    "  Mon 12:00:00–Mon 14:30:52  S   89° to SW   0°  High",
  ]
}

test "a part that lasts from noon to noon names both weekdays, and the pass's other parts don't" {
  file = """
    location 78.2 15.6
    zone Arctic/Longyearbyen
    satellite Geo altitude=35786 inclination=0 node=0 phase=115 epoch=2027-01-01T00:00:00Z
    """
  expect list_of(file, "2027-01-28", 3).join("\n") == """
    Night of Thu 28 Jan
      Thu 11:57:36–Fri 11:57:36  S    3° to S    3°  Geo
    Night of Fri 29 Jan
      11:57:36–11:34:21  S    3° to S    3°  Geo
    Night of Sat 30 Jan
      12:49:06–11:08:36  S    3° to S    3°  Geo
    """
}

test "a part from noon to noon names its zones too, if the clocks change" {
  file = """
    location -89 0
    zone Antarctica/McMurdo
    dark 0
    satellite Far altitude=1000000 inclination=90 node=100 phase=260 epoch=2027-04-01T00:00:00Z
    """
  expect list_of(file, "2027-04-04", 1)
    == ["Night of Sun  4 Apr", "  Sun 01:00:00 NZDT–Mon 00:00:00 NZST  WSW 87° to SE  89°  Far"]
}
