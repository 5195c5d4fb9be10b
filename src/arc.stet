// One pass, as it's shown for one night.
import zone { Zone }
import ./changes { Change }
import ./clock { Span }
import ./month { Month, Night }
import ./passes { Pass, Stretch }
import ./rough
import ./search { Flyover }
import ./sky { Track }
import ./yard { Yard }
import ./zones

// What follows each of a pass's times. An offset from UTC stands in for a name that wouldn't help.
pub type ZoneLabel = nothing | name | offset

pub type Arc {
  pub readonly name: Text,
  pub readonly track: Track,
  pub readonly span: Span,
  pub readonly is_whole: Bool,
  // It has a time that's before or after the night it's shown for.
  pub readonly leaves_night: Bool,
  pub readonly zone_label: ZoneLabel,
  pub readonly stretches: List<Stretch>,
  pub readonly changes: List<Change>,
  pub readonly peak: Int,         // The second at which it's highest.
  pub readonly rough_days: Int?,  // How far it is from its orbit's epoch, if that makes it rough.
}
  claim passes.are_exact(@stretches, @track, @span)
  claim changes.misses_no_change(@changes, @track, @span.start, @span.end)
  claim changes.is_in_order(@changes)
  claim is_peak(@peak, @track, @span)

// A far satellite can stay up for weeks, so a pass of more than a day is shown a night at a time.
pub fn shown_span(pass: Pass, night: Night) -> Span {
  if is_shown_whole(pass) { pass.span } else { pass.span.cut_to(night.span) }
}

fn is_shown_whole(pass: Pass) -> Bool { pass.span.size() <= clock.day }

pub fn Arc.new(forecast: Month, night: Night, index: Size) -> Arc {
  require index < forecast.flyovers.size
  require forecast.flyovers[index].pass.span.overlaps(night.span)

  claim result.shows(forecast.flyovers[index], forecast.yard, night)

  flyover = forecast.flyovers[index]
  pass = flyover.pass
  track = forecast.yard.track(flyover.satellite)
  is_whole = is_shown_whole(pass)
  span = shown_span(pass, night)
  leaves_night = is_whole and not (night.span.has(span.start) and night.span.has(span.end))
  stretches = pass.stretches_in(span)
  moments = changes.during(pass).filter(change => is_whole or night.span.has(change.second))
  times = given_times(moments, stretches)
  Arc {
    name: forecast.yard.satellites[flyover.satellite].name,
    track,
    span,
    is_whole,
    leaves_night,
    zone_label: choose_zone_label(forecast.yard.zone, span, times, night.span, leaves_night),
    stretches,
    changes: moments,
    peak: find_peak(track, span),
    rough_days: rough.days(forecast.yard.satellites[flyover.satellite], span),
  }
}

// Where the night cuts a pass, a visible part can begin or end with no change.
fn given_times(moments: [Change], stretches: [Stretch]) -> List<Int> {
  var times = moments.map(change => change.second)
  for stretch in stretches {
    if stretch.sight == :visible { times.extend([stretch.span.start, stretch.span.end]) }
  }

  times
}

fn choose_zone_label(
  clocks: Zone,
  span: Span,
  times: [Int],
  night: Span,
  has_weekdays: Bool,
) -> ZoneLabel {
  // The set is the first second after the span.
  do_clocks_change = not zones.changes_during(clocks, Span { ..span, end: span.end + 1 }).is_empty()
  is_doubtful = times.any(second => {
    zones.is_repeated(clocks, second)
      or (not has_weekdays and zones.is_repeated_in(clocks, second, night))
  })

  if not do_clocks_change and not is_doubtful { return :nothing }
  if zones.has_distinct_names(clocks, span) { :name } else { :offset }
}

// The arc has this pass's satellite and times. The night only cuts a pass of more than a day.
pub spec fn Arc.shows(self, flyover: Flyover, home: Yard, night: Night) -> Bool {
  whole = flyover.pass.span
  has_times = if @is_whole {
    @span == whole
  } else {
    @span.start == max(whole.start, night.span.start)
      and @span.end == min(whole.end, night.span.end)
      and changes.misses_no_change(
        @changes,
        @track,
        max(whole.start, night.span.start - 1),
        @span.end,
      )
      and every change in @changes { night.span.has(change.second) }
  }

  has_ends = every end in [whole.start, whole.end] {
    if @is_whole or night.span.has(end) {
      any change in @changes { change.second == end }
    }
  }

  flyover.satellite < home.satellites.size
    and @name == home.satellites[flyover.satellite].name
    and identical(@track, home.track(flyover.satellite))
    and @is_whole == (whole.end - whole.start <= 86_400)
    and rough.is_right(@rough_days, home.satellites[flyover.satellite], @span)
    and has_times
    and has_ends
    and (@leaves_night or every change in @changes { night.span.has(change.second) })
    and every change in @changes { change.is_true_to(flyover.pass, @track) }
}

// A time with no day would be taken for one of the night that's selected.
pub fn Arc.time(self, home: Yard, second: Int) -> Text {
  if @leaves_night { @time_with_day(home, second) } else { @time_of_day(home, second) }
}

pub fn Arc.time_with_day(self, home: Yard, second: Int) -> Text {
  home.format("%a ", second) + @time_of_day(home, second)
}

fn Arc.time_of_day(self, home: Yard, second: Int) -> Text {
  time = home.format("%H:%M:%S", second)
  match @zone_label {
    :nothing => time
    :name => time + home.format(" %Z", second)
    :offset => "{time} UTC{zones.signed(zones.offset_at(home.zone, second))}"
  }
}

pub fn Arc.visible_spans(self) -> List<Span> {
  claim every second in @span.start..@span.end {
    @track.can_be_seen(second) == any seen in result { seen.has(second) }
  }

  // Each runs from the second when the satellite appears to the second when it fades.
  claim every seen in result {
    @span.start <= seen.start < seen.end <= @span.end
      and (seen.start == @span.start or not @track.can_be_seen(seen.start - 1))
      and (seen.end == @span.end or not @track.can_be_seen(seen.end))
  }

  claim every i in 1..result.size { result[i - 1].end <= result[i].start }

  @stretches.filter(stretch => stretch.sight == :visible).map(stretch => stretch.span)
}

spec fn is_peak(peak: Int, track: Track, span: Span) -> Bool {
  span.has(peak) and every second in span.start..span.end {
    not (track.point(second).elevation > track.point(peak).elevation)
  }
}

fn find_peak(track: Track, span: Span) -> Int {
  claim if span.start < span.end { is_peak(result, track, span) }

  var peak = span.start, highest = track.point(span.start).elevation
  for second in span.start..span.end {
    invariant identical(highest, track.point(peak).elevation)
    invariant span.start <= peak <= second and (peak < second or peak == span.start)
    invariant every earlier in span.start..second { not (track.point(earlier).elevation > highest) }

    elevation = track.point(second).elevation
    if elevation > highest { (peak, highest) = (second, elevation) }
  }

  peak
}
