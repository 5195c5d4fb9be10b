import ./clock { hour }
import ./helpers/samples { backyard_file, month_of, moved }
import ./helpers/screens { backyard, column_of, right, screen }
import ./helpers/watcher { Watched, watch }
import ./sky { Sight }
import ./yard { Yard }

pub fn drawn(state: App, size: (Int, Int)) -> Frame {
  var frame = Frame.new(size)
  draw(edit frame, state, lay_out(state, size.0, size.1) else panic("the strip fits"))
  frame
}

// The spec's rule, asked of every second, with no search for passes and no list of them.
fn is_any_visible(home: Yard, cell: Span) -> Bool {
  for satellite in 0..home.satellites.size {
    track = home.track(satellite)
    for second in cell.start..cell.end {
      if home.sky.is_open_at(track.point(second))
          and track.is_sunlit(second)
          and home.sky.is_dark(second) {
        return true
      }
    }
  }

  false
}

test "at every zoom, a column is drawn as visible exactly if one of its seconds is" {
  var state = App(month_of(backyard_file, "2027-01-24"))
  state.toggle_visible_only()  // This selects a visible pass, for the zoom to close in on.
  if each(true, false) { state.toggle_visible_only() }

  for _ in app.Zoom.all {
    frame = drawn(state, (80, 3))
    bars = frame.text().lines()[ruler_height].pad_end(80).char_list()
    axis = viewport.axis(state, state.night_index, 80 - date_width)
    expect bars.has('▇')
    for column, bar in bars[date_width..] {
      expect (bar == '▇') == is_any_visible(state.month.yard, axis.cell(column))
    }

    state.zoom_in()
  }
}

// From the worst sight to the best.
const bar_order: List<(Sight, Char)> = [
  (:blocked, '▁'),
  (:shadowed, '▃'),
  (:twilight, '▅'),
  (:visible, '▇'),
]

// Returns the best sight that the filters let through in `cell`, and its bar.
fn best_watched(state: App, passes: [Watched], cell: Span) -> (Sight, Char)? {
  var sights = Set<Sight>()
  for pass in passes {
    if state.filter.only_satellite is some(only) and only != pass.satellite { continue }
    for at, sight in pass.sights {
      if pass.changes[at] < cell.end and cell.start < pass.changes[at + 1] { _ = sights.add(sight) }
    }
  }

  best = try bar_order.last_where(((sight, _)) => sights.has(sight))
  if state.filter.is_visible_only and best.0 != :visible { none } else { best }
}

// `watched` has the passes of each night. A row's night is known by the date that's drawn on it.
fn check_rows(state: App, watched: [List<Watched>], size: (Int, Int)) {
  frame = drawn(state, size)
  left = left_edge(frame)
  (nights, lines, runs) = (state.month.nights, frame.text().lines(), frame.runs())
  ruler = viewport.axis(state, state.night_index, size.0 - left)
  top = nights.find_where(night => lines[ruler_height].contains(times.date_label(night.date)))
    else panic("no date")
  expect top <= state.night_index < top + size.1 - ruler_height

  for row in ruler_height..size.1 {
    index = top + row - ruler_height
    letters = lines[row].pad_end(size.0).char_list()
    inks = runs[row].flat_map(run => List.filled(run.text.char_count(), run.style.color))
    expect lines[row].contains(times.date_label(nights[index].date))
    expect (letters[0] == '▸') == (index == state.night_index)

    for column, letter in letters[left..] {
      // Every row lines up with the selected one, a whole number of days away.
      start = ruler.start + column * ruler.step + (index - state.night_index) * 86_400
      cell = Span { start, end: start + ruler.step }
      if best_watched(state, watched[index], cell) is some((sight, bar)) {
        expect letter == bar and inks[left + column] == palette.color(sight)
      } else {
        is_night = nights[index].sun_down is some(hours) and hours.overlaps(cell)
        expect letter == if is_night { ' ' } else { '░' }
      }
    }
  }
}

test "every row is drawn as watching each second finds it, whatever the zoom, scroll and filters" {
  set_time_limit(120s)
  (file, first) = each(
    (backyard_file, "2027-03-01"),                    // The clocks change.
    (moved("69.6 19", "Europe/Oslo"), "2027-11-10"),  // The polar night begins.
    // One is up for days.
    (moved("-36.8 174.8", "Pacific/Auckland").replace("=765", "=45000"), "2027-09-10"),
  )
  var state = App(month_of(file, first))
  nights = state.month.nights
  all = watch(state.month.yard, Span {
    start: nights[0].span.start - 12 * hour,
    end: nights[30].span.end + 12 * hour,
  })

  watched = nights.map(
    night => all.filter(pass => night.sun_down is some(hours) and pass.is_up_during(hours))
  )
  expect Sight.all.all(sight => watched.any(night => night.any(pass => pass.sights.has(sight))))

  // The narrowest frame has three columns of the strip.
  sizes = [(80, 33), (157, 9), ((lay_out(state, 80, 33) else panic("it fits")).left + 3, 4)]

  // All the satellites, and then each alone, with the selection moving from the top to the bottom.
  for _ in 0..4 {
    for _ in 0..2 {
      for _ in app.Zoom.all { state.zoom_out() }
      for _ in app.Zoom.all {
        for size in sizes { check_rows(state, watched, size) }
        state.zoom_in()
      }

      state.close_arc()
      state.toggle_visible_only()
    }

    state.cycle_satellites()
    state.move_nights(10)
  }
}

test "a row's background darkens through twilight to the night, and lightens again" {
  state = App(month_of(backyard_file, "2027-01-06"))
  frame = drawn(state, (160, 33))

  // The last night is the shortest, so its row has daytime at both ends.
  cells = frame.runs()[ruler_height + 30]
    .flat_map(run => List.filled(run.text.char_count(), run.style.background))
  var shades =
    cells[date_width..].filter_map(color => if color is :rgb(_, _, blue) { blue } else { none })
  shades.dedup()
  expect shades == [128, 98, 56, 24, 56, 98, 128]
}

test "no two sights have the same color" {
  expect Sight.all.all(
    one => Sight.all.count(other => palette.color(other) == palette.color(one)) == 1
  )
}

// Returns the column at which the strip begins, as the line under the ruler does.
pub fn left_edge(frame: Frame) -> Int { frame.text().lines()[1].skip(0, " ") }

test "the pointer follows the selected pass" {
  state = backyard()
  expect column_of('▾', screen(state, right.repeat(4))) > column_of('▾', screen(state, ""))
  expect screen(state, right + screens.left) == screen(state, "")
}

test "a night of midnight sun is hatched from end to end" {
  state = App(month_of(moved("78.2 15.6", "Europe/Oslo"), "2027-06-01"))
  expect screen(state, right).contains("▸ Tue  1 Jun {"░".repeat(67)}")
  expect screen(state, "").contains("The Sun doesn't set on this date")
}
