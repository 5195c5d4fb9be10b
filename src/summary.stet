// Puts a pass into words.
import ./arc { Arc }
import ./changes { Change }
import ./clock { Span }
import ./compass
import ./sky { Sight }
import ./yard { Yard }

pub fn overview(pass: Arc, home: Yard) -> Text {
  claim result.starts_with(
    if pass.is_whole {
      "{pass.name} is up {pass.notation.zoned_range(home, pass.span)},"
    } else {
      "{pass.name} is up for more than a day,"
    }
  )

  hours = if pass.is_whole {
    pass.notation.zoned_range(home, pass.span)
  } else {
    "for more than a day"
  }

  top = pass.track.point(pass.peak)
  "{pass.name} is up {hours}, and reaches {top.elevation.to_fixed(0)}° in the {compass.name(top.azimuth)}"
}

pub fn warning(pass: Arc) -> Text? {
  claim (result is none) == (pass.rough_days is none)
  claim if result is some(text) and pass.rough_days is some(days) {
    text.starts_with("Rough: {days} days ")
  }

  "Rough: {try pass.rough_days} days from the orbit's epoch"
}

// Says when the pass can be seen, or else why it can't.
pub fn visibility(pass: Arc, home: Yard) -> Text {
  claim result.starts_with("Visible")
    == any second in pass.span.start..pass.span.end { pass.track.can_be_seen(second) }
  claim result.starts_with("Not visible")
    or result.ends_with(listed(pass.visible_spans(), pass, home))

  seen = pass.visible_spans()
  if seen.is_empty() {
    reasons = Sight.all.filter(sight => pass.stretches.any(stretch => stretch.sight == sight))
    return "Not visible: {reasons.map(sight => sight.name).join(", ")}"
  }

  total = duration(seen.sum(span => span.size()))
  "Visible for {total}: {listed(seen, pass, home)}"
}

// Says when and where a change happens, in columns that line up.
pub fn change_line(change: Change, pass: Arc, home: Yard) -> Text {
  claim result.starts_with(pass.notation.time(home, change.second))
    and result.ends_with(change.description())

  // A zone's names can differ in length, as CEST and CET do.
  width = pass.changes.map(other => pass.notation.time(home, other.second).size).max() else 0
  time = pass.notation.time(home, change.second).pad_end(width)
  "{time}  {place(pass, change.second)}  {change.description()}"
}

// Says where the satellite is, in columns that line up.
pub fn place(pass: Arc, second: Int) -> Text {
  point = pass.track.point(second)
  direction = compass.name(point.azimuth).pad_end(3)

  // A satellite that has just set is a hair below the horizon, which mustn't print as -0°.
  height = max(point.elevation, 0.0).to_fixed(0).pad_start(2)
  "{direction} {height}°"
}

fn listed(spans: [Span], pass: Arc, home: Yard) -> Text {
  spans.map(span => pass.notation.range(home, span)).join(", ")
}

fn duration(seconds: Int) -> Text {
  if seconds < clock.minute { return "{seconds}s" }
  in_hour = "{seconds % clock.hour / clock.minute}m {seconds % clock.minute}s"
  if seconds < clock.hour { in_hour } else { "{seconds / clock.hour}h {in_hour}" }
}

expect duration(59) == "59s" and duration(60) == "1m 0s" and duration(3725) == "1h 2m 5s"
