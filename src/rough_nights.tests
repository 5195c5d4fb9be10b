import extra/tui { Event }
import ./app { App }
import ./helpers/samples { edited_set, followed_file, month_of, moved, sets_file }
import ./helpers/screens { screen }
import ./rough { warned_days }
import ./summary
import ./view

// Returns the days of the month whose dates have a ~, on a screen that fits all 31.
fn rough_dates(take state: App, keys: Str) -> List<Int> {
  lines = screen(state, keys, (80, 39)).lines()
  expect lines[2].skip(0, " ") == 14  // The strip always starts in this column.
  lines[3..34]
    .filter(line => line.contains("~"))
    .map(line => line.cut('~').0.last_bytes(6)[..2].trim().to_int() else panic("there's no date"))
}

test "a date has a ~ if a pass that the filters let through is rough, at any zoom" {
  (state, zoom) = (App(month_of(followed_file, "2027-01-06")), each("", "+", "++", "+++"))
  expect rough_dates(state, zoom)[..2] == [7, 8]
  expect rough_dates(state, "v" + zoom)[0] == 14  // The earlier rough passes can't be seen.
  expect rough_dates(state, "s" + zoom)[..2] == [13, 14]
}

test "a date has a ~ exactly if stepping through its night comes to a warning" {
  set_time_limit(120s)
  far = edited_set([(1, 34, "-.00500000"), (2, 53, " 0.90000000")])  // It's up for days.
  file = moved("69.6 19", "Europe/Oslo") + "satellite Followed catalog=25544"
  var state = App(month_of(file, "2026-12-22", each(sets_file, far))), answers = Set<Bool>()
  for keys in ["", "v", "s", "s", "s", "s", "v"] {
    view.replay(edit state, keys.char_list().map(key => Event.key(:char(key), :plain)), (80, 24))
    var warned = Set<Int>()
    state.move_nights(-month.night_count)
    for direction in app.Direction.all {
      loop {
        if state.arc() is some(pass) and summary.warning(pass) is not none {
          _ = warned.add(state.night().date.day)
        }

        before = (state.night_index, state.selected)
        state.move_pass(direction)
        if before == (state.night_index, state.selected) { break }
      }
    }

    expect Set.of(rough_dates(state, "")) == warned
    _ = answers.add(warned.is_empty())
  }

  expect answers.size == 2
}

test "the screen says what ~ means just while a date has it, and no night makes way" {
  var state = App(month_of(followed_file, "2026-12-29")), answers = Set<Bool>()
  state.cycle_satellites()
  for _ in 0..month.night_count {
    text = screen(state, "", (80, 14))
    has_mark = text.contains("Dec~") or text.contains("Jan~")
    expect text.contains("~: night with a rough pass") == has_mark
    expect text.count(" Dec") + text.count(" Jan") == 6
    _ = answers.add(has_mark)
    state.move_nights(1)
  }

  expect answers.size == 2
}

test "a short screen keeps the summary, and says what ~ means once a date with it fits" {
  (rows, dates) = each((8, ""), (9, "Wed  6 Jan "), (10, "Wed  6 Jan Thu  7 Jan~"))
  text = screen(App(month_of(followed_file, "2027-01-06")), "", (80, rows))
  drawn = text.lines().filter(line => line.contains(" Jan"))
  expect drawn.map(line => line.trim_prefix("▸").trim_start()[..11]).join("") == dates
  expect text.contains("~: night with a rough pass") == (rows == 10)
  expect text.contains("\nVisible for 1m 15s: 17:39:21–17:40:36\n")
}

test "a row can have both ~ and a clock mark, and the screen still has room for all the rest" {
  set = """
    1 27386U 02009A   27069.50000000  .00000154  00000+0  50000-4 0  9994
    2 27386  98.3000  40.0000 0001300  90.0000 270.0000 14.39000000100002
    """
  file = moved("51.5 -0.1", "Europe/London").cut_text("satellite ISS").0
    + "satellite Envisat catalog=27386"
  var state = App(month_of(file, "2027-03-10", set))
  state.move_nights(14)
  (text, home) = (screen(state, ""), state.month.yard)
  pass = state.arc() else panic("the night has passes")
  expect text.contains("▸ Wed 24 Mar~") and text.contains("\n  Sun 28 Mar~ +1h ")
  expect text.contains("+1h: add to the ruler   *: off the ruler by an amount that changes")
  expect text.contains("~: night with a rough pass") and warned_days(text) == 14
  expect text.contains("\n{summary.overview(pass, home)}\n{summary.visibility(pass, home)}\n")
}
