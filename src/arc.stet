// One pass, as it's shown for one night.
import ./changes { Change }
import ./clock { Span }
import ./month { Month, Night }
import ./passes { Stretch }
import ./sky { Track }

pub data Arc {
  name: Text,
  track: Track,
  span: Span,
  is_whole: Bool,
  stretches: List<Stretch>,
  changes: List<Change>,
  peak: Int,  // The second at which it's highest.
}

// A far satellite can stay up for weeks, so a pass of more than a day is shown a night at a time.
pub fn Arc.new(forecast: Month, night: Night, index: Size) -> Arc {
  flyover = forecast.flyovers[index]
  pass = flyover.pass
  track = forecast.yard.track(flyover.satellite)
  is_whole = pass.span.size() <= clock.day
  span = if is_whole { pass.span } else { pass.span.cut_to(night.span) }
  shown = pass.stretches.filter(stretch => stretch.span.overlaps(span))
  Arc {
    name: forecast.yard.satellites[flyover.satellite].name,
    track,
    span,
    is_whole,
    stretches: shown.map(stretch => Stretch { ..stretch, span: stretch.span.cut_to(span) }),
    changes: changes.during(pass).filter(change => is_whole or night.span.has(change.second)),
    peak: find_peak(track, span),
  }
}

pub fn Arc.visible_spans(self) -> List<Span> {
  @stretches.filter(stretch => stretch.sight == :visible).map(stretch => stretch.span)
}

fn find_peak(track: Track, span: Span) -> Int {
  var peak = span.start, highest = track.point(span.start).elevation
  for second in span.start..span.end {
    elevation = track.point(second).elevation
    if elevation > highest { (peak, highest) = (second, elevation) }
  }

  peak
}
