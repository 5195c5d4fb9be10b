import random
import tzdata
import extra/tui { Frame }
import ./app { App }
import ./clock { hour }
import ./helpers/samples { backyard_file, month_of, moved }
import ./helpers/screens { down, right, screen }
import ./helpers/time_reader { on_clock, read_amount }
import ./helpers/values { at }
import ./month
import ./strip_view { drawn, left_edge }
import ./viewport

test "an amount is written in the units that it has" {
  expect [3600, -3600, 1800, -5400, 2670, 0].map(amount => RowMark.add(amount).label())
    == ["+1h", "-1h", "+30m", "-1h30m", "+44m30s", ""]
}

test "a clock change counts if it's in the ruler's last second, and not if it's just past it" {
  london = tzdata.load("Europe/London") else panic("it's a zone")
  change = at("2027-10-31T01:00:00Z")
  expect find(london, Span { start: change - hour, end: change }, 1) == :add(-hour)
  expect find(london, Span { start: change - hour, end: change + 1 }, 1) == :varies
  expect find(london, Span { start: change, end: change + hour }, -1) == :add(hour)
  expect find(london, Span { start: change - 1, end: change + hour }, -1) == :varies
}

// What comes before the marks, in a yard that follows no satellite.
const date_columns = 13
const ruler_rows = 2

// Returns what each row has between its date and its strip, on a screen that fits all 31.
fn row_marks(take state: App, keys: Str) -> List<Text> {
  screen(state, keys, (80, 38)).lines()[3..34].map(line => {
    after_date = line.pad_end(80).char_list()[date_columns..].map(letter => "{letter}").join("")
    after_date[..after_date.skip(0, ascii_set("+-*0123456789hms"))]
  })
}

fn rows_of(count: Size, mark: Text) -> List<Text> { List.filled(count, mark) }

test "the rows on the other side of a clock change are marked with what to add to the ruler" {
  state = App(month_of(backyard_file, "2027-03-01"))
  expect row_marks(state, "") == rows_of(12, "") + rows_of(1, "*") + rows_of(18, "+1h")
  expect row_marks(state, down.repeat(19)) == rows_of(12, "-1h") + rows_of(1, "*") + rows_of(18, "")
  expect row_marks(state, down.repeat(12)) == rows_of(12, "*") + rows_of(1, "") + rows_of(18, "*")
}

test "only the part of a row that's on the screen decides its mark" {
  state = App(month_of(backyard_file, "2027-03-01"))
  var keys = "+++"
  while not screen(state, keys).contains("ISS is up 18:27:11") and keys.size < 20 { keys += right }
  expect screen(state, keys).contains("ISS is up 18:27:11")
  expect row_marks(state, keys) == rows_of(13, "") + rows_of(18, "+1h")
}

test "a clock change of half an hour is marked in minutes" {
  state = App(month_of(moved("-31.55 159.08", "Australia/Lord_Howe"), "2027-10-01"))
  expect row_marks(state, "") == rows_of(1, "") + rows_of(1, "*") + rows_of(29, "+30m")
}

test "the screen says what a mark means, just while a row has it" {
  var state = App(month_of(backyard_file, "2027-03-01"))
  (size, zoom) = (each((80, 24), (80, 14)), each("", "+++"))
  for _ in 0..month.night_count {
    text = screen(state, zoom, size)
    for mark in ["+1h", "-1h"] {
      expect text.contains("Mar {mark}") == text.contains("\n{mark}: add to the ruler ")
    }

    expect text.contains("Mar *") == text.contains("*: off the ruler by an amount that changes ─")
    expect text.count(" Mar") == size.1 - 7
    state.move_nights(1)
  }
}

// Compares each row's clock with the ruler's, at both ends of every column. Returns the marks.
fn check_marks(state: App, frame: Frame) -> List<Text> {
  (home, left) = (state.month.yard, left_edge(frame))
  ruler = viewport.axis(state, state.night_index, frame.columns - left)
  lines = frame.text().lines()
  List.filled_by(31, index => {
    letters = lines[ruler_rows + index].pad_end(left).char_list()
    mark: Text = letters[date_columns..left].map(letter => "{letter}").join("").trim()
    var amounts = Set<Int>()
    for column in 0..ruler.columns {
      for second in [ruler.cell(column).start, ruler.cell(column).end - 1] {
        in_row = on_clock(home, second + (index - state.night_index) * 86_400)
        _ = amounts.add((in_row - on_clock(home, second)).floor_mod(86_400))
      }
    }

    if mark == "*" {
      expect amounts.size > 1
    } else {
      expect amounts.keys() == [read_amount(mark).floor_mod(86_400)]
    }

    mark
  })
}

test "a row's clock times are the ruler's plus its mark, or else it has a *, and nothing shifts" {
  set_time_limit(120s)
  (place, zone_name, first) = each(
    ("40 -105", "America/Denver", "2027-03-01"),
    ("40 -105", "America/Denver", "2027-11-06"),  // They change in the first night.
    ("51.5 0", "Europe/London", "2027-10-01"),    // They change in the last but one.
    ("-31.55 159.08", "Australia/Lord_Howe", "2027-03-20"),
    ("-72 2.5", "Antarctica/Troll", "2027-03-10"),     // They change by two hours.
    ("30 31", "Africa/Cairo", "2010-09-05"),           // They change twice.
    ("55.8 37.6", "Europe/Moscow", "2014-10-10"),      // The zone keeps its name.
    ("6.3 -10.8", "Africa/Monrovia", "1971-12-25"),    // They change by 44m 30s.
    ("8.7 167.7", "Pacific/Kwajalein", "1969-09-20"),  // They go back by 23 hours.
    ("85 160", "Europe/London", "2027-10-31"),         // They change just before a polar night.
  )
  var state = App(month_of(moved(place, zone_name), first)), rng = random.new(1)
  var edges = Set<Int>(), marks = Set<Text>()
  for step in 0..24 {
    for _ in app.Zoom.all { state.zoom_out() }
    for _ in app.Zoom.all {
      frame = drawn(state, ([80, 41, 157][step % 3], 33))
      marks.extend(check_marks(state, frame))
      _ = edges.add(left_edge(frame))
      state.zoom_in()
    }

    for _ in 0..rng.below(12) { state.move_pass(:later) }
    state.move_nights(rng.below(31) - 15)
  }

  expect edges.size == 1 and marks.size > 1
}

test "a month with no clock change leaves no room for marks" {
  (file, first) = each(
    (backyard_file, "2027-01-06"),
    (backyard_file, "2027-02-10"),                             // It ends on the night before one.
    (backyard_file, "2027-03-14"),                             // It starts on the night after one.
    (moved("60.7 -135", "America/Whitehorse"), "2020-10-20"),  // Only the zone's name changes.
    (moved("-13.8 -171.8", "Pacific/Apia"), "2011-12-20"),     // Only the date does.
  )
  state = App(month_of(file, first))
  frame = drawn(state, (80, 33))
  expect left_edge(frame) == 13 and strip_view.lay_out(state, 80, 33)?.mark_legend() is none
}
