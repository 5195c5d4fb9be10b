import ./helpers/samples { high_file, month_of, moved, parked_file }
import ./helpers/screens { midnight, pass_after, screen }
import ./helpers/values { at }

// Returns the middle of the selected pass's longest run of visible seconds in its night.
fn App.watched_middle(self, index: Size) -> Int? {
  flyover = @month.flyovers[index]
  (track, span) = (@month.yard.track(flyover.satellite), flyover.pass.span.cut_to(@night().span))
  var run = 0, longest = 0, middle: Int? = none
  for second in span.start..span.end {
    run = if track.sight(second) == :visible { run + 1 } else { 0 }
    if run > longest { (longest, middle) = (run, second + 1 - run + run / 2) }
  }

  middle
}

test "a view that's shorter than its pass is centered on the longest visible part, if there's one" {
  set_time_limit(120s)
  (file, first) = each(
    (high_file, "2027-01-10"),
    (high_file.replace("=3000", "=15000"), "2027-06-01"),
    (parked_file, "2027-03-01"),  // It's up all month, and the shadow splits each night.
    (moved("80 19", "Europe/Oslo").replace("=765", "=60000"), "2027-12-01"),  // It's seen at noon.
    (moved("60 19", "Europe/Oslo").replace("=765", "=9000"), "2027-06-01"),
  )
  var state = App(month_of(file, first)), count_moved = 0
  for _ in 0..100 {
    if state.selected is none { state.move_pass(:later) }
    index = state.selected else panic("the month has passes")
    (span, seen) = (state.month.flyovers[index].pass.span, state.watched_middle(index))
    usual = span.cut_to(state.night().sun_down else panic("the Sun sets")).middle()
    for _ in Zoom.all { state.zoom_out() }
    for _ in 1..Zoom.all.size {
      state.zoom_in()
      view = axis(state, state.night_index, 60).span()
      expect view.middle() == if span.size() > view.size() { seen else usual } else { usual }
      if view.middle() != usual { count_moved += 1 }
    }

    state.move_pass(:later)
  }

  expect count_moved > 0
}

test "zooming in widens a pass, which runs unbroken through midnight" {
  lines = screen(midnight(), "+++").lines()

  // It's up for 739 seconds, of which 315 are above the fence, and a column is 18 seconds.
  expect lines[3].trim_prefix("▸ Sat 20 Mar").trim()
    == "▁".repeat(11) + "▃".repeat(19) + "▁".repeat(12)
  expect lines[1].char_list()[46..52] == "▏00:00".char_list()
}

test "zooming in on a long pass keeps the part that can be seen" {
  var state = pass_after("2027-01-10T23:00:00-07:00", high_file, "2027-01-10")
  expect screen(state, "").contains("High is up 23:29:54–00:11:01 MST")
  expect screen(state, "").contains("Visible for 2m 32s: 23:34:24–23:36:56")

  // The hour holds the whole pass, and the 20 minutes don't.
  for _ in 0..2 { state.zoom_in() }
  expect axis(state, 0, 60).span().middle() == at("2027-01-10T23:50:27-07:00")
  state.zoom_in()
  expect axis(state, 0, 60).span().middle() == at("2027-01-10T23:35:40-07:00")
  expect screen(state, "v").lines()[3].trim_prefix("▸ Sun 10 Jan").trim() == "▇".repeat(9)
}
