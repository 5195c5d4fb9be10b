import random
import ./clock { Span }
import ./helpers/samples { month_of, moved }
import ./helpers/screens { backyard }
import ./viewport

// Returns the passes that are selected in turn, by moving until the selection stays put.
fn App.walk(edit self, direction: Direction) -> List<Size> {
  var visited = List<Size>()
  loop {
    before = (@night_index, @selected)
    if @selected is some(index) { visited.push(index) }
    @move_pass(direction)
    if (@night_index, @selected) == before { return visited }
  }
}

test "stepping visits every pass of the month once, either way" {
  var state = backyard()
  listed = state.month.nights.flat_map(night => night.flyovers)
  expect listed.size > 200 and Set.of(listed).size == listed.size
  expect state.walk(:later) == listed
  expect state.walk(:earlier) == listed.reversed()
}

test "stepping skips the nights of the midnight sun" {
  var state = App(month_of(moved("69.6 19", "Europe/Oslo"), "2027-07-05"))
  state.move_pass(:earlier)
  expect state.selected is none and state.night_index == 0
  state.move_pass(:later)
  expect state.selected is not none and state.night_index > 14
}

test "going down some nights and back up returns to the same pass" {
  var state = backyard()
  for _ in 0..5 { state.move_pass(:later) }
  before = state.selected
  for count in [1, 1, 7, -8, -1] {
    state.move_nights(count)
    expect state.night().flyovers.any(index => index == state.selected)
  }

  expect state.selected == before
}

test "with the rest hidden, stepping visits just the passes that can be seen" {
  var state = backyard()
  can_be_seen = state.month.nights.flat_map(night => night.flyovers).filter(index => {
    state.month.flyovers[index].pass.stretches.any(stretch => stretch.sight == :visible)
  })

  state.toggle_visible_only()
  expect can_be_seen.size > 30 and state.walk(:later) == can_be_seen
}

test "stepping keeps to the one satellite that's shown" {
  var state = backyard()
  for satellite in 0..3 {
    state.cycle_satellites()
    _ = state.walk(:earlier)
    listed = state.month.nights.flat_map(night => night.flyovers)
    expect state.walk(:later)
      == listed.filter(index => state.month.flyovers[index].satellite == satellite)
  }
}

// The claims would allow no selection at all, one that's filtered out, or a zoom that misses it.
test "the selected pass is one that's shown, and is in view at every zoom" {
  file = moved("69.6 19", "Europe/Oslo").replace("=765", "=20200")
  var state = App(month_of(file, each("2027-07-10", "2027-11-10"))), rng = random.new(1)
  for _ in 0..1000 {
    match rng.below(7) {
      0 => state.move_pass(:later)
      1 => state.move_pass(:earlier)
      2 => state.move_nights(rng.below(15) - 7)
      3 => state.toggle_visible_only()
      4 => state.cycle_satellites()
      5 => state.zoom_in()
      else => state.zoom_out()
    }

    night = state.night()
    shown = night.flyovers.filter(index => {
      flyover = state.month.flyovers[index]
      is_seen = flyover.pass.stretches.any(
        part => part.sight == :visible and part.span.overlaps(night.span)
      )
      (state.filter.only_satellite else flyover.satellite) == flyover.satellite
        and (is_seen or not state.filter.is_visible_only)
    })

    expect (state.selected is none) == shown.is_empty()
    index = state.selected else continue
    axis = viewport.axis(state, state.night_index, 67)
    in_view = Span { start: axis.start, end: axis.cell(66).end }
    expect shown.has(index) and state.month.flyovers[index].pass.span.overlaps(in_view)
  }
}
