// Writes a night's date and a pass's times, with the weekdays and zones that each time needs so
// that it can mean only one second.
import time { Date }
import zone { Zone }
import ./clock { Span }
import ./yard { Yard }
import ./zones

pub fn date_label(date: Date) -> Text { zone.format("%a %e %b", date.start_of_day()) }

pub fn night_title(date: Date) -> Text { "Night of {date_label(date)}" }

// What follows each of a pass's times. An offset from UTC stands in for a name that wouldn't help.
pub type ZoneLabel = nothing | name | offset

// How one pass's times are written for one night.
pub type Notation {
  pub readonly leaves_night: Bool,  // One of the times is before or after that night.
  pub readonly zone_label: ZoneLabel,
}

// `given` has each second that will be written. Unless `is_whole`, `span` is already cut to
// `night`.
pub fn Notation.new(
  clocks: Zone,
  span: Span,
  is_whole: Bool,
  given: [Int],
  night: Span,
) -> Notation {
  leaves_night = is_whole and not (night.has(span.start) and night.has(span.end))

  // The set is the first second after the span.
  do_clocks_change = not zones.changes_during(clocks, Span { ..span, end: span.end + 1 }).is_empty()

  // A pass that leaves its night names every weekday, which tells the night's two ends apart.
  is_doubtful = given.any(second => {
    zones.is_repeated(clocks, second)
      or (not leaves_night and zones.is_repeated_in(clocks, second, night))
  })

  if not do_clocks_change and not is_doubtful {
    return Notation { leaves_night, zone_label: :nothing }
  }

  Notation {
    leaves_night,
    zone_label: if zones.has_distinct_names(clocks, span) { :name } else { :offset },
  }
}

// A time with no weekday would be taken for one of the night's own.
pub fn Notation.time(self, home: Yard, second: Int) -> Text {
  if @leaves_night { @with_weekday(home, second) } else { @time_of_day(home, second) }
}

pub fn Notation.range(self, home: Yard, span: Span) -> Text {
  from_to(@time(home, span.start), @time(home, span.end))
}

// For a range with no duration beside it. Without its weekdays, one from noon to noon would read as
// no time at all.
pub fn Notation.lone_range(self, home: Yard, span: Span) -> Text {
  if span.size() != clock.day { return @range(home, span) }
  from_to(@with_weekday(home, span.start), @with_weekday(home, span.end))
}

// Unless each time names its zone, the end does, and so does the start if the zone was then
// renamed.
pub fn Notation.zoned_range(self, home: Yard, span: Span) -> Text {
  claim result.starts_with(@time(home, span.start))
  claim result.contains("–{@time(home, span.end)}")

  if @zone_label is not :nothing { return @range(home, span) }
  (start_zone, end_zone) = (home.format(" %Z", span.start), home.format(" %Z", span.end))
  own_zone = if start_zone == end_zone { "" } else { start_zone }
  from_to(@time(home, span.start) + own_zone, @time(home, span.end) + end_zone)
}

fn from_to(start: Str, end: Str) -> Text { "{start}–{end}" }

fn Notation.with_weekday(self, home: Yard, second: Int) -> Text {
  home.format("%a ", second) + @time_of_day(home, second)
}

fn Notation.time_of_day(self, home: Yard, second: Int) -> Text {
  digits = home.format("%H:%M:%S", second)
  match @zone_label {
    :nothing => digits
    :name => digits + home.format(" %Z", second)
    :offset => "{digits} UTC{zones.signed(zones.offset_at(home.zone, second))}"
  }
}
