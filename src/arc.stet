// One pass, as it's shown for one night.
import ./changes { Change }
import ./clock { Span }
import ./month { Month, Night }
import ./passes { Pass, Stretch }
import ./rough
import ./search { Flyover }
import ./sky { Track }
import ./times { Notation }
import ./yard { Yard }

pub type Arc {
  pub readonly name: Text,
  pub readonly track: Track,
  pub readonly span: Span,
  pub readonly is_whole: Bool,
  pub readonly notation: Notation,
  pub readonly stretches: List<Stretch>,
  pub readonly changes: List<Change>,
  pub readonly peak: Int,         // The second at which it's highest.
  pub readonly rough_days: Int?,  // How far it is from its orbit's epoch, if that makes it rough.
}
  claim passes.are_exact(@stretches, @track, @span)
  claim changes.misses_no_change(@changes, @track, @span.start, @span.end)
  claim changes.is_in_order(@changes)
  claim is_peak(@peak, @track, @span)

// A far satellite can stay up for weeks, so a pass of more than a day is shown a night at a time.
pub fn span_for_night(pass: Pass, night: Night) -> Span {
  if is_shown_whole(pass) { pass.span } else { pass.span.cut_to(night.span) }
}

fn is_shown_whole(pass: Pass) -> Bool { pass.span.size() <= clock.day }

pub fn Arc.new(forecast: Month, night: Night, index: Size) -> Arc {
  require index < forecast.flyovers.size
  require forecast.flyovers[index].pass.span.overlaps(night.span)

  claim result.shows(forecast.flyovers[index], forecast.yard, night)

  flyover = forecast.flyovers[index]
  pass = flyover.pass
  track = forecast.yard.track(flyover.satellite)
  is_whole = is_shown_whole(pass)
  span = span_for_night(pass, night)
  stretches = pass.stretches_in(span)
  moments = changes.during(pass).filter(change => is_whole or night.span.has(change.second))
  given = given_times(moments, stretches)
  Arc {
    name: forecast.yard.satellites[flyover.satellite].name,
    track,
    span,
    is_whole,
    notation: Notation(forecast.yard.zone, span, is_whole, given, night.span),
    stretches,
    changes: moments,
    peak: find_peak(track, span),
    rough_days: rough.days(forecast.yard.satellites[flyover.satellite], span),
  }
}

// Where the night cuts a pass, a visible part can begin or end with no change.
fn given_times(moments: [Change], stretches: [Stretch]) -> List<Int> {
  var seconds = moments.map(change => change.second)
  for stretch in stretches {
    if stretch.sight == :visible { seconds.extend([stretch.span.start, stretch.span.end]) }
  }

  seconds
}

// The arc has this pass's satellite and times. The night only cuts a pass of more than a day.
pub spec fn Arc.shows(self, flyover: Flyover, home: Yard, night: Night) -> Bool {
  whole = flyover.pass.span
  has_times = if @is_whole {
    @span == whole
  } else {
    @span.start == max(whole.start, night.span.start)
      and @span.end == min(whole.end, night.span.end)
      and changes.misses_no_change(
        @changes,
        @track,
        max(whole.start, night.span.start - 1),
        @span.end,
      )
      and every change in @changes { night.span.has(change.second) }
  }

  has_ends = every end in [whole.start, whole.end] {
    if @is_whole or night.span.has(end) {
      any change in @changes { change.second == end }
    }
  }

  flyover.satellite < home.satellites.size
    and @name == home.satellites[flyover.satellite].name
    and identical(@track, home.track(flyover.satellite))
    and @is_whole == (whole.end - whole.start <= 86_400)
    and rough.is_right(@rough_days, home.satellites[flyover.satellite], @span)
    and has_times
    and has_ends
    and (@notation.leaves_night or every change in @changes { night.span.has(change.second) })
    and every change in @changes { change.is_true_to(flyover.pass, @track) }
}

pub fn Arc.visible_spans(self) -> List<Span> {
  claim every second in @span.start..@span.end {
    @track.can_be_seen(second) == any seen in result { seen.has(second) }
  }

  // Each runs from the second when the satellite appears to the second when it fades.
  claim every seen in result {
    @span.start <= seen.start < seen.end <= @span.end
      and (seen.start == @span.start or not @track.can_be_seen(seen.start - 1))
      and (seen.end == @span.end or not @track.can_be_seen(seen.end))
  }

  claim every i in 1..result.size { result[i - 1].end <= result[i].start }

  @stretches.filter(stretch => stretch.sight == :visible).map(stretch => stretch.span)
}

spec fn is_peak(peak: Int, track: Track, span: Span) -> Bool {
  span.has(peak) and every second in span.start..span.end {
    not (track.point(second).elevation > track.point(peak).elevation)
  }
}

fn find_peak(track: Track, span: Span) -> Int {
  claim if span.start < span.end { is_peak(result, track, span) }

  var peak = span.start, highest = track.point(span.start).elevation
  for second in span.start..span.end {
    invariant identical(highest, track.point(peak).elevation)
    invariant span.start <= peak <= second and (peak < second or peak == span.start)
    invariant every earlier in span.start..second { not (track.point(earlier).elevation > highest) }

    elevation = track.point(second).elevation
    if elevation > highest { (peak, highest) = (second, elevation) }
  }

  peak
}
