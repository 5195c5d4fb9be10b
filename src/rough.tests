import ./app { App }
import ./clock { day }
import ./helpers/samples {
  edited_set, followed_file, london_file, midnight_file, month_of, yard_of,
}
import ./helpers/screens { screen }
import ./helpers/time_reader { denver_time }
import ./helpers/values { at }

// The span's ends are in seconds from noon on 6 January.
fn days_for(epoch: Str, start: Int, end: Int) -> Int? {
  home = yard_of("{midnight_file}\nsatellite ISS catalog=25544", edited_set([(1, 19, epoch)]))
  span = Span { start, end }.shifted(at("2027-01-06T12:00:00Z"))
  expect days(home.satellites[0], span) is none
  days(home.satellites[1], span)
}

test "exactly seven days from the epoch isn't rough, and a second more is" {
  expect days_for("27006.50000000", -7 * day, 7 * day + 1) is none
  expect days_for("27006.50000000", -7 * day - 1, 0) == 7
  expect days_for("27006.50000000", 0, 7 * day + 2) == 7
}

test "the epoch's fraction of a second counts" {
  expect days_for("27006.49999999", 0, 7 * day + 1) == 7
  expect days_for("27006.50000001", -7 * day, 0) == 7
}

test "the days are rounded down, at the farthest second" {
  expect days_for("27006.50000000", 20 * day, 21 * day) == 20
  expect days_for("27006.50000000", 20 * day, 21 * day + 1) == 21
  expect days_for("27006.50000000", -9 * day, -8 * day) == 9
  expect days_for("27006.50000000", -9 * day + 1, -8 * day) == 8
}

// Selects the pass whose summary starts with `overview`, in the night that's `nights` after
// `first`.
fn followed(overview: Str, first: Str, nights: Int = 0, file: Str = followed_file) -> App {
  var state = App(month_of(file, first))
  while state.night_index < nights or not screen(state, "").contains("\n{overview}") {
    expect state.night_index <= nights
    state.move_pass(:later)
  }

  state
}

// Returns the days that the screen's warning gives, or none if it has no warning.
pub fn warned_days(text: Str) -> Int? {
  (days, rest) = (try text.cut_text("Rough: ").1).cut(' ')
  expect rest?.starts_with("days from the orbit's epoch") == true
  days.to_int() else panic("{days} isn't a number")
}

test "drag moves a pass, and only the followed satellite's is rough" {
  file = followed_file
    + "satellite Hand altitude=416.927513 inclination=51.6391 node=305.2 phase=0.1 epoch=2027-01-06T12:00:00Z"
  (overview, days) =
    each(("ISS is up 06:57:43–07:08:18", some(21)), ("Hand is up 07:04:47–07:15:30", none))
  state = followed(overview, "2027-01-06", 20, file)
  for keys in ["", "+++", "\r"] {
    text = screen(state, keys)
    expect text.contains("Tue 26 Jan") and text.contains(overview) and warned_days(text) == days
  }
}

test "passes turn rough seven days after the epoch, and are rough until seven days before it" {
  (overview, first, nights, days) = each(
    ("Envisat is up 20:16:33–20:30:22", "2027-01-06", 1, none),
    ("Envisat is up 06:47:05–06:58:27", "2027-01-06", 1, some(7)),
    ("ISS is up 17:36:49–17:46:14", "2026-12-29", 0, some(7)),
    ("ISS is up 18:24:12–18:35:08", "2026-12-29", 1, none),
  )
  state = followed(overview, first, nights)
  expect warned_days(screen(state, "")) == days and warned_days(screen(state, "\r")) == days
  expect screen(state, "").contains("Visible for 4m 1s: 18:25:46–18:29:47")
    == overview.contains("18:24:12")
}

test "a pass of more than a day is judged a night at a time" {
  parked = edited_set([
    (1, 34, " .00000000"),
    (2, 9, "  0.0000"),
    (2, 18, "180.0000"),
    (2, 53, " 1.00270000"),
  ])
  var state = App(month_of(followed_file.replace("satellite Envisat", "#"), "2026-12-28", parked))
  var days = List<Int>()
  for _ in 0..19 {
    text = screen(state, "")
    expect text.contains("ISS is up for more than a day")
    days.push(warned_days(text) else 0)
    state.move_nights(1)
  }

  // A night begins at 19:01 UTC, and the epoch is at noon on 6 January.
  expect days == [8, 7].list() + List.filled(13, 0) + [7, 8, 9, 10]
}

test "at no size is one of a rough pass's times on the screen without the warning" {
  state = followed("ISS is up 06:57:43", "2027-01-06", 20)
  times =
    (state.arc() else panic("it's selected")).changes.map(change => denver_time(change.second))
  (keys, columns) = (each("", "\r"), each(12, 24, 40, 80))
  for rows in 0..=24 {
    text = screen(state, keys, (columns, rows))
    if times.any(time => text.contains(time)) { expect text.contains("Rough: 21") }
  }
}

// The night of a clock change has the longest summaries.
test "the warning takes nothing from a summary, or from an arc" {
  set = edited_set([
    (1, 19, "27290.00000000"),
    (1, 34, " .00000000"),
    (2, 9, " 70.0000"),
    (2, 53, " 9.50000000"),
  ])
  file = london_file.cut_text("satellite").0
    + "skyline 300 20\nskyline 310 90\nskyline 320 20\nsatellite High"
  var state = App(month_of("{file} catalog=25544", "2027-10-29", set))
  given = state.month.yard.satellites[0].set?.figures.elements() else panic("it's followed")
  copied =
    "altitude={given.altitude} inclination=70 node=305.2 phase=0.1 epoch=2027-10-17T00:00:00Z"
  var by_hand = App(month_of("{file} {copied}", "2027-10-29")), count_zoned = 0
  while state.night_index < 3 {
    (_, some(below)) = screen(by_hand, "").cut_text("\nHigh is up") else panic("there's no summary")
    expect screen(state, "").ends_with(below) and warned_days(screen(state, "")) is not none

    (lines, unwarned) = (screen(state, "\r"), screen(by_hand, "\r"))
    expect lines.lines()
        .map(line => if warned_days(line) is none { "{line}" } else { "─".repeat(80) })
        .join("\n")
      == unwarned.lines().join("\n")
    if state.arc()?.notation.zone_label == :name { count_zoned += 1 }
    state.move_pass(:later)
    by_hand.move_pass(:later)
  }

  expect count_zoned > 0
}
