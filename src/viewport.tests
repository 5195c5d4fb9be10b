import ./helpers/samples { high_file, month_of, moved, parked_file }

// Returns the middle of the selected pass's longest run of visible seconds in its night.
fn App.watched_middle(self, index: Size) -> Int? {
  flyover = @month.flyovers[index]
  (track, span) = (@month.yard.track(flyover.satellite), flyover.pass.span.cut_to(@night().span))
  var run = 0, longest = 0, middle: Int? = none
  for second in span.start..span.end {
    run = if track.sight(second) == :visible { run + 1 } else { 0 }
    if run > longest { (longest, middle) = (run, second + 1 - run + run / 2) }
  }

  middle
}

test "a view that's shorter than its pass is centered on the longest visible part, if there's one" {
  set_time_limit(120s)
  (file, first) = each(
    (high_file, "2027-01-10"),
    (high_file.replace("=3000", "=15000"), "2027-06-01"),
    (parked_file, "2027-03-01"),  // It's up all month, and the shadow splits each night.
    (moved("80 19", "Europe/Oslo").replace("=765", "=60000"), "2027-12-01"),  // It's seen at noon.
    (moved("60 19", "Europe/Oslo").replace("=765", "=9000"), "2027-06-01"),
  )
  var state = App(month_of(file, first)), count_moved = 0
  for _ in 0..100 {
    if state.selected is none { state.move_pass(:later) }
    index = state.selected else panic("the month has passes")
    (span, seen) = (state.month.flyovers[index].pass.span, state.watched_middle(index))
    usual = span.cut_to(state.night().sun_down else panic("the Sun sets")).middle()
    for _ in Zoom.all { state.zoom_out() }
    for _ in 1..Zoom.all.size {
      state.zoom_in()
      view = axis(state, state.night_index, 60).span()
      expect view.middle() == if span.size() > view.size() { seen else usual } else { usual }
      if view.middle() != usual { count_moved += 1 }
    }

    state.move_pass(:later)
  }

  expect count_moved > 0
}
