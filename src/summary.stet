// Sums up a pass in two lines.
import ./arc { Arc }
import ./clock { Span }
import ./compass
import ./sky { Sight }
import ./yard { Yard }

pub fn overview(pass: Arc, home: Yard) -> Text {
  hours = if pass.is_whole {
    "{times(pass.span, home)} {home.format("%Z", pass.span.end)}"
  } else {
    "for more than a day"
  }

  top = pass.track.point(pass.peak)
  "{pass.name} is up {hours}, and reaches {top.elevation.to_fixed(0)}° in the {compass.name(top.azimuth)}"
}

// Says when the pass can be seen, or else why it can't.
pub fn visibility(pass: Arc, home: Yard) -> Text {
  seen = pass.visible_spans()
  if seen.is_empty() {
    reasons = Sight.all.filter(sight => pass.stretches.any(stretch => stretch.sight == sight))
    return "Not visible: {reasons.map(sight => sight.name).join(", ")}"
  }

  total = duration(seen.sum(span => span.size()))
  "Visible for {total}: {seen.map(span => times(span, home)).join(", ")}"
}

fn times(span: Span, home: Yard) -> Text { "{home.time(span.start)}–{home.time(span.end)}" }

fn duration(seconds: Int) -> Text {
  if seconds < clock.minute { return "{seconds}s" }
  in_hour = "{seconds % clock.hour / clock.minute}m {seconds % clock.minute}s"
  if seconds < clock.hour { in_hour } else { "{seconds / clock.hour}h {in_hour}" }
}

expect duration(59) == "59s" and duration(60) == "1m 0s" and duration(3725) == "1h 2m 5s"
