import random
import ./helpers/samples { backyard_file, high_file, month_of, moved, parked_file }

fn backyard() -> App { App(month_of(backyard_file, "2027-01-06")) }

// Returns the passes that are selected in turn, by moving until the selection stays put.
fn App.walk(edit self, direction: Direction) -> List<Size> {
  var visited = List<Size>()
  loop {
    before = (@night_index, @selected)
    if @selected is some(index) { visited.push(index) }
    @move_pass(direction)
    if (@night_index, @selected) == before { return visited }
  }
}

test "stepping visits every pass of the month once, either way" {
  var state = backyard()
  listed = state.month.nights.flat_map(night => night.flyovers)
  expect listed.size > 200 and Set.of(listed).size == listed.size
  expect state.walk(:later) == listed
  expect state.walk(:earlier) == listed.reversed()
}

test "stepping skips the nights of the midnight sun" {
  var state = App(month_of(moved("69.6 19", "Europe/Oslo"), "2027-07-05"))
  state.move_pass(:earlier)
  expect state.selected is none and state.night_index == 0
  state.move_pass(:later)
  expect state.selected is not none and state.night_index > 14
}

test "going down some nights and back up returns to the same pass" {
  var state = backyard()
  for _ in 0..5 { state.move_pass(:later) }
  before = state.selected
  for count in [1, 1, 7, -8, -1] {
    state.move_nights(count)
    expect state.night().flyovers.any(index => index == state.selected)
  }

  expect state.selected == before
}

test "with the rest hidden, stepping visits just the passes that can be seen" {
  var state = backyard()
  can_be_seen = state.month.nights.flat_map(night => night.flyovers).filter(index => {
    state.month.flyovers[index].pass.stretches.any(stretch => stretch.sight == :visible)
  })

  state.toggle_visible_only()
  expect can_be_seen.size > 30 and state.walk(:later) == can_be_seen
}

test "stepping keeps to the one satellite that's shown" {
  var state = backyard()
  for satellite in 0..3 {
    state.cycle_satellites()
    _ = state.walk(:earlier)
    listed = state.month.nights.flat_map(night => night.flyovers)
    expect state.walk(:later)
      == listed.filter(index => state.month.flyovers[index].satellite == satellite)
  }
}

// The claims would allow no selection at all, one that's filtered out, or a zoom that misses it.
test "the selected pass is one that's shown, and is in view at every zoom" {
  file = moved("69.6 19", "Europe/Oslo").replace("=765", "=20200")
  var state = App(month_of(file, each("2027-07-10", "2027-11-10"))), rng = random.new(1)
  for _ in 0..1000 {
    match rng.below(7) {
      0 => state.move_pass(:later)
      1 => state.move_pass(:earlier)
      2 => state.move_nights(rng.below(15) - 7)
      3 => state.toggle_visible_only()
      4 => state.cycle_satellites()
      5 => state.zoom_in()
      else => state.zoom_out()
    }

    night = state.night()
    shown = night.flyovers.filter(index => {
      flyover = state.month.flyovers[index]
      is_seen = flyover.pass.stretches.any(
        part => part.sight == :visible and part.span.overlaps(night.span)
      )
      (state.filter.only_satellite else flyover.satellite) == flyover.satellite
        and (is_seen or not state.filter.is_visible_only)
    })

    expect (state.selected is none) == shown.is_empty()
    index = state.selected else continue
    axis = state.axis(state.night_index, 67)
    in_view = Span { start: axis.start, end: axis.cell(66).end }
    expect shown.has(index) and state.month.flyovers[index].pass.span.overlaps(in_view)
  }
}

// Returns the middle of the selected pass's longest run of visible seconds in its night.
fn App.watched_middle(self, index: Size) -> Int? {
  flyover = @month.flyovers[index]
  (track, span) = (@month.yard.track(flyover.satellite), flyover.pass.span.cut_to(@night().span))
  var run = 0, longest = 0, middle: Int? = none
  for second in span.start..span.end {
    run = if track.sight(second) == :visible { run + 1 } else { 0 }
    if run > longest { (longest, middle) = (run, second + 1 - run + run / 2) }
  }

  middle
}

test "a view that's shorter than its pass is centered on the longest visible part, if there's one" {
  set_time_limit(120s)
  (file, first) = each(
    (high_file, "2027-01-10"),
    (high_file.replace("=3000", "=15000"), "2027-06-01"),
    (parked_file, "2027-03-01"),  // It's up all month, and the shadow splits each night.
    (moved("80 19", "Europe/Oslo").replace("=765", "=60000"), "2027-12-01"),  // It's seen at noon.
    (moved("60 19", "Europe/Oslo").replace("=765", "=9000"), "2027-06-01"),
  )
  var state = App(month_of(file, first)), count_moved = 0
  for _ in 0..100 {
    if state.selected is none { state.move_pass(:later) }
    index = state.selected else panic("the month has passes")
    (span, seen) = (state.month.flyovers[index].pass.span, state.watched_middle(index))
    usual = span.cut_to(state.night().sun_down else panic("the Sun sets")).middle()
    for _ in Zoom.all { state.zoom_out() }
    for _ in 1..Zoom.all.size {
      state.zoom_in()
      view = state.axis(state.night_index, 60).span()
      expect view.middle() == if span.size() > view.size() { seen else usual } else { usual }
      if view.middle() != usual { count_moved += 1 }
    }

    state.move_pass(:later)
  }

  expect count_moved > 0
}
