// When a yard's nights begin and end, and which of them is tonight.
import time { Date, TimeOfDay }
import zone { LocalTime }
import ./clock { Span }
import ./sky { Sky }
import ./yard { Yard }

// The Sun is looked at once a minute, in which it sinks by less than this many degrees.
const sunset_margin = 0.3

// The whole month has to fit in the calendar.
pub type FirstNight = Date where 1 <= it.year <= 9998, "must be in the years 1 to 9998"

// Returns the yard's mean solar noon that's nearest to noon on its clocks. Dividing nights there
// keeps each one whole and 24 hours long, whatever the time zone does.
pub fn solar_noon(home: Yard, date: Date) -> Int {
  noon = LocalTime { date, time: TimeOfDay { hour: 12, minute: 0, second: 0, ms: 0 } }
  by_clock = match home.zone.to_moment(noon) {
    :unique(moment) | :ambiguous(moment, _) | :skipped(_, moment) => moment.seconds()
  }

  turned = (180.0 - home.location.longitude) / 360.0 * F64(clock.day)
  in_utc_day = turned.round().to_int() else panic("a longitude is finite")

  // Of two that are as near, the earlier is the one that's on this date.
  in_utc_day + (by_clock - in_utc_day - clock.day / 2).ceil_div(clock.day) * clock.day
}

pub fn day_from(start: Int) -> Span { Span { start, end: start + clock.day } }

// Returns the hours from just before sunset to just after sunrise, or none if the Sun stays up.
pub fn find_sun_down(overhead: Sky, span: Span) -> Span? {
  claim if result is some(hours) and span.size() == clock.day {
    span.start <= hours.start < hours.end <= span.end
  }

  var found: Span? = none
  for second in span.start..span.end by clock.minute {
    if overhead.sun_elevation(second) < sunset_margin {
      found = Span { start: found?.start else second, end: second + clock.minute }
    }
  }

  found
}

// Returns the date of the night that's under way at `now`, or by day, of the one that's coming.
pub fn tonight(home: Yard, now: Int) -> Date {
  var date = days_after(home.date_at(now), -2)
  loop {
    span = day_from(solar_noon(home, date))
    if now < (find_sun_down(home.sky, span) else span).end { return date }
    date = days_after(date, 1)
  }
}

fn days_after(date: Date, days: Int) -> Date {
  date.plus_days(days) else panic("the date is far from the ends of the calendar")
}
