// Reads a pass's times back as someone with the yard's clocks would, around clock changes.
import ./app { App }
import ./helpers/samples { crowded_yard, month_of }
import ./helpers/time_reader { Written, find_times }

// Returns whether the pass names its zones.
fn check_times(pass: Arc, home: Yard, night: Span) -> Bool {
  var seconds = pass.changes.map(change => change.second)
  var lines = pass.changes.map(change => change_line(change, pass, home))
  for seen in pass.visible_spans() { seconds.extend([seen.start, seen.end]) }
  lines.push(visibility(pass, home))

  written = find_times(lines.join(", "))
  expect written.map(one => one.meanings(home, night)) == seconds.map(second => [second].list())
  if pass.is_whole {
    expect find_times(overview(pass, home)).map(one => one.meanings(home, night))
      == [[pass.span.start], [pass.span.end]]
  }

  // It's all of them or none, and none unless there's a reason.
  has_zones = written.any(one => one.zone is not none)
  expect written.all(one => (one.zone is not none) == has_zones)
  is_doubtful = written.any(one => Written { ..one, zone: none }.meanings(home, night).size > 1)
  is_repeated = seconds.any(second => {
    home.zone.to_moment(home.zone.to_local(Moment.from_seconds(second))) is :ambiguous(_, _)
  })

  (first, last) = (pass.span.start, pass.span.end)
  clocks_change = home.format("%z", first) != home.format("%z", last)
  expect written.is_empty() or has_zones == (is_doubtful or is_repeated or clocks_change)
  has_zones
}

test "each time given for a pass can mean only one second, however the clocks change" {
  set_time_limit(120s)
  (place, zone_name, first) = each(
    ("51.5 0", "Europe/London", "2027-10-29"),
    ("51.5 0", "Europe/London", "2027-03-26"),
    ("-31.55 159.08", "Australia/Lord_Howe", "2027-04-02"),
    ("55.8 37.6", "Europe/Moscow", "2014-10-24"),  // Both sides are called MSK.
    ("58.3 -134.4", "America/Juneau", "1867-10-17"),  // A whole day is repeated.
    ("-89 0", "Antarctica/Troll", "2027-03-26"),  // From noon to noon has two hours twice.
    ("85 180", "Europe/London", "2027-10-30"),  // They change just after a polar night begins.
    ("85 160", "Europe/London", "2027-10-30"),  // They change just before it ends.
  )
  var state = App(month_of(crowded_yard(place, zone_name), first)), answers = Set<Bool>()
  while state.night_index < 3 {
    pass = state.arc() else panic("every night has passes")
    _ = answers.add(check_times(pass, state.month.yard, state.night().span))
    state.move_pass(:later)
  }

  expect answers.size == 2
}
