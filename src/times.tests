import ./app { App }
import ./arc { Arc }
import ./helpers/samples { crowded_yard, far_file, london_file, midnight_file, month_of }
import ./helpers/screens { listed_changes, pass_after, repeated_hour, right, screen }
import ./helpers/time_reader { Written, find_times }
import ./summary

test "a pass during which the clocks go back has each time in its own zone" {
  file = midnight_file.replace("UTC", "Europe/London").replace("03-21T00", "10-31T01")
  state = App(month_of(file.replace("178.2883", "54.1"), "2027-10-30"))
  expect screen(state, right.repeat(3)).contains("Owl is up 00:12:51–00:25:11 BST,")
  expect screen(state, right.repeat(4)).contains("Owl is up 01:53:51 BST–01:06:11 GMT,")
}

test "every time of a pass during which the clocks go back names its zone" {
  state = repeated_hour(london_file)
  for text in [screen(state, ""), screen(state, "\r")] {
    expect text.contains("\nHigh is up 01:32:41 BST–01:13:34 GMT, and")
    expect text.contains("\nVisible for 14m 9s: 01:51:28 BST–01:05:37 GMT\n")
  }

  opened = screen(state, "\r")
  expect opened.contains("appears 01:51:28 BST") and opened.contains("vanishes 01:05:37 GMT")
  expect opened.lines()[18..23].map(line => line[2..14]).join(", ")
    == "01:32:41 BST, 01:40:30 BST, 01:51:28 BST, 01:05:37 GMT, 01:13:34 GMT"
}

test "every time of a pass in the repeated hour names its zone" {
  text = screen(repeated_hour(london_file.replace("phase=300", "phase=200")), each("", "\r"))
  expect text.contains("\nHigh is up 01:17:18 GMT–01:57:48 GMT, and")
  expect text.contains("\nVisible for 16m 6s: 01:33:20 GMT–01:49:26 GMT\n")
  expect screen(repeated_hour(london_file.replace("phase=300", "phase=330")), "")
    .contains(": 01:38:55 BST–01:52:32 BST\n")
}

test "a zone that keeps its name as the clocks go back is given as an offset" {
  file =
    london_file.replace("Europe/London", "Europe/Moscow").replace("2027-10-31T00", "2014-10-25T21")
  state = pass_after("2014-10-25T21:00:00Z", file.replace("-0.1", "39.6"), "2014-10-25")
  expect screen(state, "").contains("High is up 01:30:28 UTC+4h–01:11:35 UTC+3h, and")
}

test "a rise names its zone too if the zone is renamed during the pass" {
  file = """
    location 60.7 -135
    zone America/Whitehorse
    satellite Polar altitude=3000 inclination=90 node=10 phase=60 epoch=2020-11-01T07:00:00Z
    """
  text = screen(App(month_of(file, "2020-10-31")), right + right)
  expect text.contains("\nPolar is up 23:40:32 PDT–00:20:08 MST, and reaches 88° in the W\n")
  expect text.contains("\nVisible for 23m 38s: 23:56:30–00:20:08\n")
}

test "a pass that's up at noon has its days named, so that last night's times aren't tonight's" {
  state = App(month_of(far_file, "2027-01-09"))
  text = screen(state, "\r", (120, 40))
  expect text.contains("Night of Sat  9 Jan")
    and text.contains("is up Sat 01:01:37–Sat 18:14:05 UTC")
  expect text.contains(": Sat 01:01:37–Sat 07:23:57, Sat 16:50:26–Sat 18:14:05")
  expect text.contains("fades Sat 07:23:57") and text.contains("\n  Sat 07:23:57  ")
}

// Returns whether the pass names its zones.
fn check_times(pass: Arc, home: Yard, night: Span) -> Bool {
  var seconds = pass.changes.map(change => change.second)
  var lines = pass.changes.map(change => summary.change_line(change, pass, home))
  for seen in pass.visible_spans() { seconds.extend([seen.start, seen.end]) }
  lines.push(summary.visibility(pass, home))

  written = find_times(lines.join(", "))
  expect written.map(one => one.meanings(home, night)) == seconds.map(second => [second].list())
  if pass.is_whole {
    expect find_times(summary.overview(pass, home)).map(one => one.meanings(home, night))
      == [[pass.span.start], [pass.span.end]]
  }

  // It's all of them or none, and none unless there's a reason.
  has_zones = written.any(one => one.zone is not none)
  expect written.all(one => (one.zone is not none) == has_zones)
  is_doubtful = written.any(one => Written { ..one, zone: none }.meanings(home, night).size > 1)
  is_repeated = seconds.any(second => {
    home.zone.to_moment(home.zone.to_local(Moment.from_seconds(second))) is :ambiguous(_, _)
  })

  (first, last) = (pass.span.start, pass.span.end)
  clocks_change = home.format("%z", first) != home.format("%z", last)
  expect written.is_empty() or has_zones == (is_doubtful or is_repeated or clocks_change)
  has_zones
}

test "each time given for a pass can mean only one second, however the clocks change" {
  set_time_limit(120s)
  (place, zone_name, first) = each(
    ("51.5 0", "Europe/London", "2027-10-29"),
    ("51.5 0", "Europe/London", "2027-03-26"),
    ("-31.55 159.08", "Australia/Lord_Howe", "2027-04-02"),
    ("55.8 37.6", "Europe/Moscow", "2014-10-24"),  // Both sides are called MSK.
    ("58.3 -134.4", "America/Juneau", "1867-10-17"),  // A whole day is repeated.
    ("-89 0", "Antarctica/Troll", "2027-03-26"),  // From noon to noon has two hours twice.
    ("85 180", "Europe/London", "2027-10-30"),  // They change just after a polar night begins.
    ("85 160", "Europe/London", "2027-10-30"),  // They change just before it ends.
  )
  var state = App(month_of(crowded_yard(place, zone_name), first)), answers = Set<Bool>()
  while state.night_index < 3 {
    pass = state.arc() else panic("every night has passes")
    _ = answers.add(check_times(pass, state.month.yard, state.night().span))
    state.move_pass(:later)
  }

  expect answers.size == 2
}

test "every time on the screen is read as the second that it stands for, however long the pass" {
  set_time_limit(120s)
  (place, altitude) = each(("51.5", "384000"), ("69.6", "20200"), ("-40", "90000"), ("80", "9000"))
  var state =
    App(month_of(far_file.replace("51.5", place).replace("384000", altitude), "2027-01-06"))
  var count_at_noon = 0
  for _ in 0..30 {
    (pass, night) = (state.arc() else panic("it has passes"), state.night().span)
    moments = pass.changes.map(change => change.second)
    written = screen(state, "\r", (200, 40)).lines().flat_map(find_times)
    read = written.map(one => {
      [second] = one.meanings(state.month.yard, night) else panic("{one} isn't just one second")

      // The night can cut a visible part where nothing changes.
      expect moments.has(second) or second == if one.is_end { night.end } else { night.start }
      second
    })

    expect moments.first_items(listed_changes).all(second => read.has(second))

    if pass.is_whole and pass.span.has(night.start) { count_at_noon += 1 }
    state.move_pass(:later)
  }

  expect count_at_noon > 0
}
