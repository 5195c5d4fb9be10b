import random
import ./clock { hour, minute }
import ./helpers/samples { backyard_file, month_of, moved }
import ./helpers/time_reader { read_amount }
import ./helpers/watcher { Watched, watch }
import ./sky { Sight }
import ./yard { Yard }

fn drawn(state: App, size: (Int, Int)) -> Frame {
  var frame = Frame.new(size)
  draw(edit frame, state, lay_out(state, size.0, size.1) else panic("the strip fits"))
  frame
}

// The spec's rule, asked of every second, with no search for passes and no list of them.
fn is_any_visible(home: Yard, cell: Span) -> Bool {
  for satellite in 0..home.satellites.size {
    track = home.track(satellite)
    for second in cell.start..cell.end {
      if home.sky.is_open_at(track.point(second))
          and track.is_sunlit(second)
          and home.sky.is_dark(second) {
        return true
      }
    }
  }

  false
}

test "at every zoom, a column is drawn as visible exactly if one of its seconds is" {
  var state = App(month_of(backyard_file, "2027-01-24"))
  state.toggle_visible_only()  // This selects a visible pass, for the zoom to close in on.
  if each(true, false) { state.toggle_visible_only() }

  for _ in app.Zoom.all {
    frame = drawn(state, (80, 3))
    bars = frame.text().lines()[ruler_height].pad_end(80).char_list()
    axis = viewport.axis(state, state.night_index, 80 - date_width)
    expect bars.has('▇')
    for column, bar in bars[date_width..] {
      expect (bar == '▇') == is_any_visible(state.month.yard, axis.cell(column))
    }

    state.zoom_in()
  }
}

// From the worst sight to the best.
const bar_order: List<(Sight, Char)> = [
  (:blocked, '▁'),
  (:shadowed, '▃'),
  (:twilight, '▅'),
  (:visible, '▇'),
]

// Returns the best sight that the filters let through in `cell`, and its bar.
fn best_watched(state: App, passes: [Watched], cell: Span) -> (Sight, Char)? {
  var sights = Set<Sight>()
  for pass in passes {
    if state.filter.only_satellite is some(only) and only != pass.satellite { continue }
    for at, sight in pass.sights {
      if pass.changes[at] < cell.end and cell.start < pass.changes[at + 1] { _ = sights.add(sight) }
    }
  }

  best = try bar_order.last_where(((sight, _)) => sights.has(sight))
  if state.filter.is_visible_only and best.0 != :visible { none } else { best }
}

// `watched` has the passes of each night. A row's night is known by the date that's drawn on it.
fn check_rows(state: App, watched: [List<Watched>], size: (Int, Int)) {
  frame = drawn(state, size)
  left = left_edge(frame)
  (nights, lines, runs) = (state.month.nights, frame.text().lines(), frame.runs())
  ruler = viewport.axis(state, state.night_index, size.0 - left)
  top = nights.find_where(night => lines[ruler_height].contains(times.date_label(night.date)))
    else panic("no date")
  expect top <= state.night_index < top + size.1 - ruler_height

  for row in ruler_height..size.1 {
    index = top + row - ruler_height
    letters = lines[row].pad_end(size.0).char_list()
    inks = runs[row].flat_map(run => List.filled(run.text.char_count(), run.style.color))
    expect lines[row].contains(times.date_label(nights[index].date))
    expect (letters[0] == '▸') == (index == state.night_index)

    for column, letter in letters[left..] {
      // Every row lines up with the selected one, a whole number of days away.
      start = ruler.start + column * ruler.step + (index - state.night_index) * 86_400
      cell = Span { start, end: start + ruler.step }
      if best_watched(state, watched[index], cell) is some((sight, bar)) {
        expect letter == bar and inks[left + column] == palette.color(sight)
      } else {
        is_night = nights[index].sun_down is some(hours) and hours.overlaps(cell)
        expect letter == if is_night { ' ' } else { '░' }
      }
    }
  }
}

test "every row is drawn as watching each second finds it, whatever the zoom, scroll and filters" {
  set_time_limit(120s)
  (file, first) = each(
    (backyard_file, "2027-03-01"),                    // The clocks change.
    (moved("69.6 19", "Europe/Oslo"), "2027-11-10"),  // The polar night begins.
    // One is up for days.
    (moved("-36.8 174.8", "Pacific/Auckland").replace("=765", "=45000"), "2027-09-10"),
  )
  var state = App(month_of(file, first))
  nights = state.month.nights
  all = watch(state.month.yard, Span {
    start: nights[0].span.start - 12 * hour,
    end: nights[30].span.end + 12 * hour,
  })

  watched = nights.map(
    night => all.filter(pass => night.sun_down is some(hours) and pass.is_up_during(hours))
  )
  expect Sight.all.all(sight => watched.any(night => night.any(pass => pass.sights.has(sight))))

  // The narrowest frame has three columns of the strip.
  sizes = [(80, 33), (157, 9), ((lay_out(state, 80, 33) else panic("it fits")).left + 3, 4)]

  // All the satellites, and then each alone, with the selection moving from the top to the bottom.
  for _ in 0..4 {
    for _ in 0..2 {
      for _ in app.Zoom.all { state.zoom_out() }
      for _ in app.Zoom.all {
        for size in sizes { check_rows(state, watched, size) }
        state.zoom_in()
      }

      state.close_arc()
      state.toggle_visible_only()
    }

    state.cycle_satellites()
    state.move_nights(10)
  }
}

test "a row's background darkens through twilight to the night, and lightens again" {
  state = App(month_of(backyard_file, "2027-01-06"))
  frame = drawn(state, (160, 33))

  // The last night is the shortest, so its row has daytime at both ends.
  cells = frame.runs()[ruler_height + 30]
    .flat_map(run => List.filled(run.text.char_count(), run.style.background))
  var shades =
    cells[date_width..].filter_map(color => if color is :rgb(_, _, blue) { blue } else { none })
  shades.dedup()
  expect shades == [128, 98, 56, 24, 56, 98, 128]
}

test "no two sights have the same color" {
  expect Sight.all.all(
    one => Sight.all.count(other => palette.color(other) == palette.color(one)) == 1
  )
}

test "each label on the ruler is whole and is in the column of its time, even as the clocks change" {
  var state = App(month_of(backyard_file, each("2027-01-06", "2027-03-13", "2027-11-06")))
  for _ in app.Zoom.all {
    for width in 60..200 {
      frame = drawn(state, (width, 3))
      axis = viewport.axis(state, 0, width - left_edge(frame))
      ruler = frame.text().lines()[0].pad_end(width).char_list()[left_edge(frame)..]
      expect ruler.count(letter => letter == '▏') >= 2
      for column, letter in ruler {
        if letter != '▏' { continue }
        cell = axis.cell(column)
        minutes = cell.start.ceil_div(minute)
        times = List.filled_by(cell.end.ceil_div(minute) - minutes, at => {
          state.month.yard.format("%H:%M", (minutes + at) * minute).char_list()
        })

        expect times.any(time => time == ruler[column + 1..column + 6])
      }
    }

    state.zoom_in()
  }
}

// Returns the column at which the strip begins, as the line under the ruler does.
fn left_edge(frame: Frame) -> Int { frame.text().lines()[1].skip(0, " ") }

// Returns the time that the yard's clocks show, in seconds from midnight.
fn on_clock(home: Yard, second: Int) -> Int {
  shown = home.zone.to_local(Moment.from_seconds(second)).time
  3600 * shown.hour + 60 * shown.minute + shown.second
}

// Compares each row's clock with the ruler's, at both ends of every column. Returns the marks.
fn check_marks(state: App, frame: Frame) -> List<Text> {
  (home, left) = (state.month.yard, left_edge(frame))
  ruler = viewport.axis(state, state.night_index, frame.columns - left)
  lines = frame.text().lines()
  List.filled_by(31, index => {
    letters = lines[ruler_height + index].pad_end(left).char_list()
    mark: Text = letters[date_width..left].map(letter => "{letter}").join("").trim()
    var amounts = Set<Int>()
    for column in 0..ruler.columns {
      for second in [ruler.cell(column).start, ruler.cell(column).end - 1] {
        in_row = on_clock(home, second + (index - state.night_index) * 86_400)
        _ = amounts.add((in_row - on_clock(home, second)).floor_mod(86_400))
      }
    }

    if mark == "*" {
      expect amounts.size > 1
    } else {
      expect amounts.keys() == [read_amount(mark).floor_mod(86_400)]
    }

    mark
  })
}

test "a row's clock times are the ruler's plus its mark, or else it has a *, and nothing shifts" {
  set_time_limit(120s)
  (place, zone_name, first) = each(
    ("40 -105", "America/Denver", "2027-03-01"),
    ("40 -105", "America/Denver", "2027-11-06"),  // They change in the first night.
    ("51.5 0", "Europe/London", "2027-10-01"),    // They change in the last but one.
    ("-31.55 159.08", "Australia/Lord_Howe", "2027-03-20"),
    ("-72 2.5", "Antarctica/Troll", "2027-03-10"),     // They change by two hours.
    ("30 31", "Africa/Cairo", "2010-09-05"),           // They change twice.
    ("55.8 37.6", "Europe/Moscow", "2014-10-10"),      // The zone keeps its name.
    ("6.3 -10.8", "Africa/Monrovia", "1971-12-25"),    // They change by 44m 30s.
    ("8.7 167.7", "Pacific/Kwajalein", "1969-09-20"),  // They go back by 23 hours.
    ("85 160", "Europe/London", "2027-10-31"),         // They change just before a polar night.
  )
  var state = App(month_of(moved(place, zone_name), first)), rng = random.new(1)
  var edges = Set<Int>(), marks = Set<Text>()
  for step in 0..24 {
    for _ in app.Zoom.all { state.zoom_out() }
    for _ in app.Zoom.all {
      frame = drawn(state, ([80, 41, 157][step % 3], 33))
      marks.extend(check_marks(state, frame))
      _ = edges.add(left_edge(frame))
      state.zoom_in()
    }

    for _ in 0..rng.below(12) { state.move_pass(:later) }
    state.move_nights(rng.below(31) - 15)
  }

  expect edges.size == 1 and marks.size > 1
}

test "a month with no clock change leaves no room for marks" {
  (file, first) = each(
    (backyard_file, "2027-01-06"),
    (backyard_file, "2027-02-10"),                             // It ends on the night before one.
    (backyard_file, "2027-03-14"),                             // It starts on the night after one.
    (moved("60.7 -135", "America/Whitehorse"), "2020-10-20"),  // Only the zone's name changes.
    (moved("-13.8 -171.8", "Pacific/Apia"), "2011-12-20"),     // Only the date does.
  )
  state = App(month_of(file, first))
  frame = drawn(state, (80, 33))
  expect left_edge(frame) == 13 and lay_out(state, 80, 33)?.mark_legend() is none
}

// Returns the column and the time of day of each of the ruler's labels. One that's written before
// its line has that line at the right of a column.
fn read_ruler(frame: Frame) -> List<(Int, Int)> {
  letters = frame.text().lines()[0].char_list()
  var labels = List<(Int, Int)>()
  for at, letter in letters {
    (column, written) = match letter {
      '▏' => (at, letters[at + 1..at + 6])
      '▕' => (
        at + 1,
        letters[(letters[..at].find_last_where(other => other == ' ') else -1) + 1..at],
      )
      else => continue
    }

    parts = written
      .map(other => "{other}")
      .join("")
      .split(':')
      .map(part => part.to_int() else panic("it's cut"))
    labels.push(
      (column - left_edge(frame), 3600 * parts[0] + 60 * parts[1] + (parts.get(2) else 0))
    )
  }

  labels
}

test "counting from the ruler's last label gives each column's time, wherever the clocks change" {
  set_time_limit(120s)
  (zone_name, first) = each(
    ("Europe/London", "2027-03-27"),
    ("Europe/London", "2027-10-30"),
    ("Australia/Lord_Howe", "2027-10-02"),
  )

  // Moving the yard, the selection and the zoom moves the change along the ruler, and off each end.
  place = if zone_name == "Europe/London" { "51.5 {each(-100, -75, 0, 75)}" } else { "-31 159" }
  var state = App(month_of(moved(place, zone_name), first))
  while state.night_index == 0 {
    for _ in app.Zoom.all { state.zoom_out() }
    for _ in app.Zoom.all {
      for width in [45, 60, 80, 81, 121, 200] { check_ruler(state, width) }
      state.zoom_in()
    }

    state.move_pass(:later)
  }
}

fn check_ruler(state: App, width: Int) {
  frame = drawn(state, (width, 3))
  (home, labels) = (state.month.yard, read_ruler(frame))
  axis = viewport.axis(state, state.night_index, width - left_edge(frame))
  for column in 0..axis.columns {
    (from, time) = labels.last_where(label => label.0 <= column) else labels[0]
    read = time + (column - from) * axis.step

    // It has to be right to a column, for the second at one end or the other.
    expect [axis.cell(column).start, axis.cell(column).end - 1].any(second => {
      (read - on_clock(home, second) + axis.step).floor_mod(86_400) <= 2 * axis.step
    })
  }
}
