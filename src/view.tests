import colors { ColorSupport }
import random
import time
import ./clock { Span, day, hour }
import ./compass
import ./helpers/samples {
  backyard_file, edited_set, far_file, followed_file, london_file, midnight_file, month_of, moved,
  parked_file, sets_file,
}
import ./helpers/screens {
  backyard, down, dusk, end_key, frame_after, home_key, midnight, page_down, page_up, pass_after,
  right, screen, up,
}
import ./helpers/values { look_different }
import ./helpers/watcher { watch }

test "the strip scrolls through 31 nights, and stops at the ends" {
  state = backyard()
  expect screen(state, up).contains("▸ Wed  6 Jan") and not screen(state, "").contains("Feb")
  expect screen(state, page_down + down).contains("▸ Thu 14 Jan")
  expect screen(state, end_key + down).contains("▸ Fri  5 Feb")
  expect screen(state, end_key + page_up + up).contains("▸ Thu 28 Jan")
  expect screen(state, end_key + home_key).contains("▸ Wed  6 Jan")
}

test "zooming out undoes zooming in, and stops at the whole night" {
  state = backyard()
  expect screen(state, "+") != screen(state, "")
  expect screen(state, "++---") == screen(state, "")
}

test "v hides all but the visible parts, and brings them back" {
  state = backyard()
  (everything, filtered) = (screen(state, ""), screen(state, "v"))
  expect everything.count("▇") > 10 and filtered.count("▇") == everything.count("▇")
  for bar in ["▁", "▃", "▅"] {
    expect filtered.count(bar) == 1  // It's still in the legend.
    expect screen(state, "vv").count(bar) == everything.count(bar)
  }
}

test "a pass's times are the same at every zoom and size" {
  text = screen(
    midnight(),
    each("", "+", "++", "+++", "++++", down + up),
    each((80, 24), (61, 9), (200, 60)),
  )
  expect text.contains("Owl is up 23:53:51–00:06:10 UTC, and reaches 90°")
  expect text.contains("Not visible: blocked, shadowed")
}

test "a pass during which the clocks go back has each time in its own zone" {
  file = midnight_file.replace("UTC", "Europe/London").replace("03-21T00", "10-31T01")
  state = App(month_of(file.replace("178.2883", "54.1"), "2027-10-30"))
  expect screen(state, right.repeat(3)).contains("Owl is up 00:12:51–00:25:11 BST,")
  expect screen(state, right.repeat(4)).contains("Owl is up 01:53:51 BST–01:06:11 GMT,")
}

fn repeated_hour(file: Str) -> App { pass_after("2027-10-31T00:00:00Z", file, "2027-10-30") }

test "every time of a pass during which the clocks go back names its zone" {
  state = repeated_hour(london_file)
  for text in [screen(state, ""), screen(state, "\r")] {
    expect text.contains("\nHigh is up 01:32:41 BST–01:13:34 GMT, and")
    expect text.contains("\nVisible for 14m 9s: 01:51:28 BST–01:05:37 GMT\n")
  }

  opened = screen(state, "\r")
  expect opened.contains("appears 01:51:28 BST") and opened.contains("vanishes 01:05:37 GMT")
  expect opened.lines()[18..23].map(line => line[2..14]).join(", ")
    == "01:32:41 BST, 01:40:30 BST, 01:51:28 BST, 01:05:37 GMT, 01:13:34 GMT"
}

test "every time of a pass in the repeated hour names its zone" {
  text = screen(repeated_hour(london_file.replace("phase=300", "phase=200")), each("", "\r"))
  expect text.contains("\nHigh is up 01:17:18 GMT–01:57:48 GMT, and")
  expect text.contains("\nVisible for 16m 6s: 01:33:20 GMT–01:49:26 GMT\n")
  expect screen(repeated_hour(london_file.replace("phase=300", "phase=330")), "")
    .contains(": 01:38:55 BST–01:52:32 BST\n")
}

test "a zone that keeps its name as the clocks go back is given as an offset" {
  file =
    london_file.replace("Europe/London", "Europe/Moscow").replace("2027-10-31T00", "2014-10-25T21")
  state = pass_after("2014-10-25T21:00:00Z", file.replace("-0.1", "39.6"), "2014-10-25")
  expect screen(state, "").contains("High is up 01:30:28 UTC+4h–01:11:35 UTC+3h, and")
}

test "the list's columns line up though the zone's names differ in length" {
  text = screen(repeated_hour(london_file.replace("London", "Paris")), "\r")
  expect text.contains("\n  02:51:28 CEST  NW ") and text.contains("\n  02:05:37 CET   NE ")
}

test "visible times that outgrow their line keep their zones" {
  poles = ["0 20", "300 20", "310 90", "320 20", "340 20", "350 90"].join("\nskyline ")
  text = screen(repeated_hour(london_file.replace("N 20", poles)), each("", "\r"))
  expect text.contains(", 01:52:25 BST–01:55:06 BST,\n01:56:14 BST–01:05:37 GMT\n")
}

test "a pass that's up at noon has its days named, so that last night's times aren't tonight's" {
  state = App(month_of(far_file, "2027-01-09"))
  text = screen(state, "\r", (120, 40))
  expect text.contains("Night of Sat  9 Jan")
    and text.contains("is up Sat 01:01:37–Sat 18:14:05 UTC")
  expect text.contains(": Sat 01:01:37–Sat 07:23:57, Sat 16:50:26–Sat 18:14:05")
  expect text.contains("fades Sat 07:23:57") and text.contains("\n  Sat 07:23:57  ")
}

// Returns the seconds that the times in `text` stand for, to a reader whose clocks show UTC. One
// with no day in front of it is taken to be in `night`.
fn read_times(text: Str, night: Span) -> List<Int> {
  words = text.split_in(ascii_set(" ,\n")).flat_map(word => word.split_text("–").list())
  var seconds = List<Int>()
  for index, word in words {
    in_day = (time.parse("1970-01-01T{word}Z") else continue).seconds()
    weekday = ["Thu", "Fri", "Sat", "Sun", "Mon", "Tue", "Wed"].find(words[index - 1])
    seconds.push(
      if weekday is some(days) {
        earliest = night.start - 3 * day
        earliest + (days * day + in_day - earliest).floor_mod(7 * day)
      } else {
        night.start + (in_day - night.start).floor_mod(day)
      }
    )
  }

  seconds
}

test "every time on the screen is read as the second that it stands for, however long the pass" {
  set_time_limit(120s)
  (place, altitude) = each(("51.5", "384000"), ("69.6", "20200"), ("-40", "90000"), ("80", "9000"))
  var state =
    App(month_of(far_file.replace("51.5", place).replace("384000", altitude), "2027-01-06"))
  var count_at_noon = 0
  for _ in 0..30 {
    (pass, night) = (state.arc() else panic("it has passes"), state.night().span)
    moments = pass.changes.map(change => change.second)
    read = read_times(screen(state, "\r", (200, 40)), night)
    expect read.all(second => moments.has(second) or second == night.start)
    expect moments.first_items(max_change_rows).all(second => read.has(second))

    if pass.is_whole and pass.span.has(night.start) { count_at_noon += 1 }
    state.move_pass(:later)
  }

  expect count_at_noon > 0
}

test "Enter or a last zoom opens the arc, and going back leaves the strip as it was" {
  state = midnight()
  opened = screen(state, "\r")
  expect opened.contains("Night of Sat 20 Mar") and opened.contains("fence")
  expect screen(state, "++++") == opened
  expect screen(state, "+\r" + each("\r", "-", "\x1b")) == screen(state, "+")
}

// Denver's clocks are seven hours behind UTC in winter.
fn denver_time(second: Int) -> Text {
  local = second - 7 * 3600
  [local / 3600 % 24, local / 60 % 60, local % 60].map(part => part.zero_pad(2)).join(":")
}

test "each pass of a night is summed up and listed as watching every second finds it, at any zoom" {
  var state = App(month_of(backyard_file, "2027-01-06"))
  state.move_nights(each(0, 18, 30))
  (home, hours) = (state.month.yard, state.night().sun_down else panic("the Sun sets"))
  around = Span { start: hours.start - hour, end: hours.end + hour }
  watched = watch(home, around).filter(pass => pass.is_up_during(hours))
  expect watched.size > 5 and state.night().flyovers.size == watched.size
  while state.selected != state.night().flyovers[0] { state.move_pass(:earlier) }

  for pass in watched {
    track = home.track(pass.satellite)
    var seen = List<Text>(), total = 0
    for at in 1..pass.changes.size {
      (from, to) = (pass.changes[at - 1], pass.changes[at])
      if track.sight(from) == :visible {
        seen.push("{denver_time(from)}–{denver_time(to)}")
        total += to - from
      }
    }

    times = pass.changes.map(denver_time)
    overview =
      "{home.satellites[pass.satellite].name} is up {times[0]}–{times[times.size - 1]} MST,"
    seconds =
      List.filled_by(pass.changes[times.size - 1] - pass.changes[0], at => pass.changes[0] + at)
    top = seconds.map(second => track.point(second)).max_by(point => point.elevation)
      else panic("it's up")
    peak = " and reaches {top.elevation.to_fixed(0)}° in the {compass.name(top.azimuth)}\n"
    minutes = if total < 60 { "" } else { "{total / 60}m " }
    visible = "\nVisible for {minutes}{total % 60}s: {seen.join(", ")}\n"
    for keys in ["", "+", "++", "+++", "++-", "\r", "++++"] {
      text = screen(state, keys, (100, 40))
      expect text.contains(overview + peak)
        and text.contains(if total > 0 { visible } else { "Not visible" })
    }

    // The list is between the summary and the last line, which has the keys.
    lines = screen(state, "\r", (100, 40)).lines()
    listed = lines[lines.size - 1 - max_change_rows..lines.size - 1].filter_map(
      line => line.words().first()
    )
    expect listed.join(" ") == times.first_items(max_change_rows).join(" ")
    state.move_pass(:later)
  }
}

test "s uncovers the passes under a satellite that's visible all night" {
  parked = parked_file.lines()[3].replace("Owl", "Parked")
  both = App(month_of("{midnight_file}\n{parked}", "2027-03-21"))
  expect screen(both, "s").starts_with("Owl over the yard")
  expect screen(both, "s") == screen(dusk(), "s")
  expect screen(both, "ss").contains("Parked is up for more than a day")
  expect screen(both, "sss").starts_with("Passes over the yard")
}

test "nothing is drawn in the color of its background, however few colors the terminal has" {
  set_time_limit(120s)
  support: ColorSupport = each(:true_color, :ansi256, :ansi16)
  var state = App(month_of(each(backyard_file, far_file), "2027-01-09"))
  for _ in 0..12 {
    for keys in ["", "v", "v+", "\r"] {
      for run in frame_after(state, keys, (80, 24)).runs().flat_map(row => row) {
        if run.text.is_blank() or run.style.background == :usual { continue }
        expect look_different(run.style.color, run.style.background, support)
      }
    }

    state.move_pass(:later)
  }
}

test "random keys at any size keep a pass of the selected night selected, even in odd yards" {
  (file, first) = each(
    (backyard_file, "0001-01-01"),
    (moved("69.6 19", "Europe/Oslo"), "2027-07-05"),
    (moved("-90 0", "UTC"), "2027-03-10"),
    (midnight_file.replace("location 0", "location 80"), "2027-12-01"),
    (
      midnight_file.replace("altitude=500", "altitude=100").replace("20 fence", "90 塀"),
      "9998-12-31",
    ),
  )
  var state = App(month_of(file, first)), session = ui.Session.new((80, 24)), rng = random.new(1)
  for _ in 0..300 {
    _ = session.render((edit provider) => with ui.View = edit provider { show(edit state) })
    expect state.selected is none or state.night().flyovers.any(index => index == state.selected)
    expect state.selected is not none or not state.is_arc_open

    session.resize(([0, 1, 5, 14, 40, 80][rng.below(6)], rng.below(20)))
    if rng.choice(session.active_events().filter(event => event is not :key(:char('q'), _)))
        is some(event) {
      session.send_event(event)
    }
  }

  expect not session.has_quit()
}

// Selects the pass whose summary starts with `overview`, in the night that's `nights` after
// `first`.
fn followed(overview: Str, first: Str, nights: Int = 0, file: Str = followed_file) -> App {
  var state = App(month_of(file, first))
  while state.night_index < nights or not screen(state, "").contains("\n{overview}") {
    expect state.night_index <= nights
    state.move_pass(:later)
  }

  state
}

// Returns the days that the screen's warning gives, or none if it has no warning.
fn warned_days(text: Str) -> Int? {
  (days, rest) = (try text.cut_text("Rough: ").1).cut(' ')
  expect rest?.starts_with("days from the orbit's epoch") == true
  days.to_int() else panic("{days} isn't a number")
}

test "drag moves a pass, and only the followed satellite's is rough" {
  file = followed_file
    + "satellite Hand altitude=416.927513 inclination=51.6391 node=305.2 phase=0.1 epoch=2027-01-06T12:00:00Z"
  (overview, days) =
    each(("ISS is up 06:57:43–07:08:18", some(21)), ("Hand is up 07:04:47–07:15:30", none))
  state = followed(overview, "2027-01-06", 20, file)
  for keys in ["", "+++", "\r"] {
    text = screen(state, keys)
    expect text.contains("Tue 26 Jan") and text.contains(overview) and warned_days(text) == days
  }
}

test "passes turn rough seven days after the epoch, and are rough until seven days before it" {
  (overview, first, nights, days) = each(
    ("Envisat is up 20:16:33–20:30:22", "2027-01-06", 1, none),
    ("Envisat is up 06:47:05–06:58:27", "2027-01-06", 1, some(7)),
    ("ISS is up 17:36:49–17:46:14", "2026-12-29", 0, some(7)),
    ("ISS is up 18:24:12–18:35:08", "2026-12-29", 1, none),
  )
  state = followed(overview, first, nights)
  expect warned_days(screen(state, "")) == days and warned_days(screen(state, "\r")) == days
  expect screen(state, "").contains("Visible for 4m 1s: 18:25:46–18:29:47")
    == overview.contains("18:24:12")
}

test "a pass of more than a day is judged a night at a time" {
  parked = edited_set([
    (1, 34, " .00000000"),
    (2, 9, "  0.0000"),
    (2, 18, "180.0000"),
    (2, 53, " 1.00270000"),
  ])
  var state = App(month_of(followed_file.replace("satellite Envisat", "#"), "2026-12-28", parked))
  var days = List<Int>()
  for _ in 0..19 {
    text = screen(state, "")
    expect text.contains("ISS is up for more than a day")
    days.push(warned_days(text) else 0)
    state.move_nights(1)
  }

  // A night begins at 19:01 UTC, and the epoch is at noon on 6 January.
  expect days == [8, 7].list() + List.filled(13, 0) + [7, 8, 9, 10]
}

test "at no size is one of a rough pass's times on the screen without the warning" {
  state = followed("ISS is up 06:57:43", "2027-01-06", 20)
  times =
    (state.arc() else panic("it's selected")).changes.map(change => denver_time(change.second))
  (keys, columns) = (each("", "\r"), each(12, 24, 40, 80))
  for rows in 0..=24 {
    text = screen(state, keys, (columns, rows))
    if times.any(time => text.contains(time)) { expect text.contains("Rough: 21") }
  }
}

// The night of a clock change has the longest summaries.
test "the warning takes nothing from a summary, or from an arc" {
  set = edited_set([
    (1, 19, "27290.00000000"),
    (1, 34, " .00000000"),
    (2, 9, " 70.0000"),
    (2, 53, " 9.50000000"),
  ])
  file = london_file.cut_text("satellite").0
    + "skyline 300 20\nskyline 310 90\nskyline 320 20\nsatellite High"
  var state = App(month_of("{file} catalog=25544", "2027-10-29", set))
  given = state.month.yard.satellites[0].set?.figures.elements() else panic("it's followed")
  copied =
    "altitude={given.altitude} inclination=70 node=305.2 phase=0.1 epoch=2027-10-17T00:00:00Z"
  var by_hand = App(month_of("{file} {copied}", "2027-10-29")), count_zoned = 0
  while state.night_index < 3 {
    (_, some(below)) = screen(by_hand, "").cut_text("\nHigh is up") else panic("there's no summary")
    expect screen(state, "").ends_with(below) and warned_days(screen(state, "")) is not none

    (lines, unwarned) = (screen(state, "\r"), screen(by_hand, "\r"))
    expect lines.lines()
        .map(line => if warned_days(line) is none { "{line}" } else { "─".repeat(80) })
        .join("\n")
      == unwarned.lines().join("\n")
    if state.arc()?.notation.zone_label == :name { count_zoned += 1 }
    state.move_pass(:later)
    by_hand.move_pass(:later)
  }

  expect count_zoned > 0
}

// Returns the days of the month whose dates have a ~, on a screen that fits all 31.
fn rough_dates(take state: App, keys: Str) -> List<Int> {
  lines = screen(state, keys, (80, 39)).lines()
  expect lines[2].skip(0, " ") == 14  // The strip always starts in this column.
  lines[3..34]
    .filter(line => line.contains("~"))
    .map(line => line.cut('~').0.last_bytes(6)[..2].trim().to_int() else panic("there's no date"))
}

test "a date has a ~ if a pass that the filters let through is rough, at any zoom" {
  (state, zoom) = (App(month_of(followed_file, "2027-01-06")), each("", "+", "++", "+++"))
  expect rough_dates(state, zoom)[..2] == [7, 8]
  expect rough_dates(state, "v" + zoom)[0] == 14  // The earlier rough passes can't be seen.
  expect rough_dates(state, "s" + zoom)[..2] == [13, 14]
}

test "a date has a ~ exactly if stepping through its night comes to a warning" {
  set_time_limit(120s)
  far = edited_set([(1, 34, "-.00500000"), (2, 53, " 0.90000000")])  // It's up for days.
  file = moved("69.6 19", "Europe/Oslo") + "satellite Followed catalog=25544"
  var state = App(month_of(file, "2026-12-22", each(sets_file, far))), answers = Set<Bool>()
  for keys in ["", "v", "s", "s", "s", "s", "v"] {
    replay(edit state, keys.char_list().map(key => Event.key(:char(key), :plain)), (80, 24))
    var warned = Set<Int>()
    state.move_nights(-month.night_count)
    for direction in app.Direction.all {
      loop {
        if state.arc() is some(pass) and summary.warning(pass) is not none {
          _ = warned.add(state.night().date.day)
        }

        before = (state.night_index, state.selected)
        state.move_pass(direction)
        if before == (state.night_index, state.selected) { break }
      }
    }

    expect Set.of(rough_dates(state, "")) == warned
    _ = answers.add(warned.is_empty())
  }

  expect answers.size == 2
}

test "the screen says what ~ means just while a date has it, and no night makes way" {
  var state = App(month_of(followed_file, "2026-12-29")), answers = Set<Bool>()
  state.cycle_satellites()
  for _ in 0..month.night_count {
    text = screen(state, "", (80, 14))
    has_mark = text.contains("Dec~") or text.contains("Jan~")
    expect text.contains("~: night with a rough pass") == has_mark
    expect text.count(" Dec") + text.count(" Jan") == 6
    _ = answers.add(has_mark)
    state.move_nights(1)
  }

  expect answers.size == 2
}

test "a row can have both ~ and a clock mark, and the screen still has room for all the rest" {
  set = """
    1 27386U 02009A   27069.50000000  .00000154  00000+0  50000-4 0  9994
    2 27386  98.3000  40.0000 0001300  90.0000 270.0000 14.39000000100002
    """
  file = moved("51.5 -0.1", "Europe/London").cut_text("satellite ISS").0
    + "satellite Envisat catalog=27386"
  var state = App(month_of(file, "2027-03-10", set))
  state.move_nights(14)
  (text, home) = (screen(state, ""), state.month.yard)
  pass = state.arc() else panic("the night has passes")
  expect text.contains("▸ Wed 24 Mar~") and text.contains("\n  Sun 28 Mar~ +1h ")
  expect text.contains("+1h: add to the ruler   *: off the ruler by an amount that changes")
  expect text.contains("~: night with a rough pass") and warned_days(text) == 14
  expect text.contains("\n{summary.overview(pass, home)}\n{summary.visibility(pass, home)}\n")
}

test "= zooms in as + does" {
  (state, count) = (App(month_of(backyard_file, "2027-01-15")), each(1..=4))
  expect screen(state, "=".repeat(count)) == screen(state, "+".repeat(count))
}

test "the strip's keys do nothing on an arc" {
  state = App(month_of(backyard_file, "2027-01-15"))
  keys = "\r" + each("v", "s", "+", "=", "vs+=")
  expect screen(state, keys) == screen(state, "\r")
  expect screen(state, keys + "-") == screen(state, "")
}

test "a night with no visible pass says so, and has no arc to open" {
  state = App(month_of(backyard_file, "2027-01-12"))
  expect screen(state, "sssv").contains("\nNo pass is visible this night\n")
  expect screen(state, "sssv\r") == screen(state, "sssv")
}

test "a yard that no satellite crosses has no pass to step to or to open" {
  file = """
    location 60 10
    zone Europe/Oslo
    satellite Low altitude=500 inclination=0 node=0 phase=0 epoch=2027-01-01T00:00:00Z
    """
  state = App(month_of(file, "2027-01-15"))
  expect screen(state, each("", right, right + "\r")).contains("\nNo pass this night\n")
}

test "a rise names its zone too if the zone is renamed during the pass" {
  file = """
    location 60.7 -135
    zone America/Whitehorse
    satellite Polar altitude=3000 inclination=90 node=10 phase=60 epoch=2020-11-01T07:00:00Z
    """
  text = screen(App(month_of(file, "2020-10-31")), right + right)
  expect text.contains("\nPolar is up 23:40:32 PDT–00:20:08 MST, and reaches 88° in the W\n")
  expect text.contains("\nVisible for 23m 38s: 23:56:30–00:20:08\n")
}

test "a short screen keeps the summary, and says what ~ means once a date with it fits" {
  (rows, dates) = each((8, ""), (9, "Wed  6 Jan "), (10, "Wed  6 Jan Thu  7 Jan~"))
  text = screen(App(month_of(followed_file, "2027-01-06")), "", (80, rows))
  drawn = text.lines().filter(line => line.contains(" Jan"))
  expect drawn.map(line => line.trim_prefix("▸").trim_start()[..11]).join("") == dates
  expect text.contains("~: night with a rough pass") == (rows == 10)
  expect text.contains("\nVisible for 1m 15s: 17:39:21–17:40:36\n")
}
