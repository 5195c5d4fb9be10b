// A month of nights, with the passes of each. It's worked out once, and then only read.
import time { Date }
import ./calendar { FirstNight }
import ./clock { Span }
import ./passes { Pass }
import ./search { Flyover }
import ./yard { Yard }

pub const night_count = 31

pub data Night {
  date: Date,            // The date of its evening.
  span: Span,            // From noon to noon, by the Sun.
  sun_down: Span?,       // From just before sunset to just after sunrise, if the Sun sets.
  flyovers: List<Size>,  // The positions in `Month.flyovers` of those that overlap `sun_down`.
}

pub type Month {
  pub readonly yard: Yard,
  pub readonly nights: List<Night>,
  pub readonly flyovers: List<Flyover>,
  pub readonly searched: Span,  // The time that was searched for passes.
}
  claim every flyover in @flyovers { flyover.is_true_to(@yard, @searched) }
  claim search.misses_no_pass(@flyovers, @yard, @searched)
  claim search.repeats_none(@flyovers)
  claim search.is_in_order(@flyovers)

  // The nights follow each other with no gap, and the search went a day past them at each end.
  claim @nights.size == night_count and @searched.size() == (night_count + 2) * clock.day
  claim every index, night in @nights {
    night.span.start == @searched.start + (index + 1) * clock.day
      and night.span.end == night.span.start + clock.day
  }

  claim every night in @nights {
    night.has_hours_inside() and night.lists_each_once(@flyovers)
  }

pub spec fn Night.has_hours_inside(self) -> Bool {
  if @sun_down is some(hours) { @span.start <= hours.start < hours.end <= @span.end } else { true }
}

// The night lists each pass that's up while the Sun is down, in order, and no other.
pub spec fn Night.lists_each_once(self, all: [Flyover]) -> Bool {
  is_exact = every index, flyover in all {
    @flyovers.has(index) == (@sun_down is some(hours) and flyover.pass.span.overlaps(hours))
  }

  is_exact
    and (every index in @flyovers { index < all.size })
    and every i in 1..@flyovers.size { @flyovers[i - 1] < @flyovers[i] }
}

pub fn Month.new(take home: Yard, first: FirstNight) -> Month {
  claim if succeeds { identical(result.yard, home) }

  start = calendar.solar_noon(home, first)

  // A day more at each end finds the rise and set of a pass that's under way there.
  window = Span { start: start - clock.day, end: start + (night_count + 1) * clock.day }
  flyovers = search.find_flyovers(home, window)
  nights = List.filled_by(night_count, index => {
    span = calendar.day_from(start + index * clock.day)
    sun_down = calendar.find_sun_down(home.sky, span)
    Night {
      date: home.date_at(span.start),
      span,
      sun_down,
      flyovers: if sun_down is some(hours) { up_during(flyovers, hours) } else { [] },
    }
  })

  Month { yard: home, nights, flyovers, searched: window }
}

// However a satellite looks in a night's hours, the night lists a pass of its own that says so.
pub proof fn nights_have_every_sight(forecast: Month, night_index: Size) {
  require night_index < forecast.nights.size

  spec night = forecast.nights[night_index]
  claim every satellite in 0..forecast.yard.satellites.size {
    every second: Int {
      if night.sun_down is some(hours)
          and hours.has(second)
          and passes.can_leap(forecast.yard.track(satellite), forecast.searched)
          and forecast.yard.track(satellite).sight(second) is some(sight) {
        any index in night.flyovers {
          forecast.flyovers[index].satellite == satellite
            and any stretch in forecast.flyovers[index].pass.stretches {
              stretch.sight == sight and stretch.span.has(second)
            }
        }
      }
    }
  }

  // The month has a pass for each such second, and that pass has a stretch for each of its own.
  prove every flyover in forecast.flyovers {
    passes.cover(flyover.pass.stretches, flyover.pass.span)
  } by {
    // This takes induction.
    passes.stretches_fill(flyover.pass, flyover.pass.stretches.size)
  }
}

// Returns the middle of a pass's time in the night's hours, in seconds from the night's start.
pub fn Night.middle_of(self, pass: Pass) -> Int {
  hours = @sun_down else panic("a night with a pass has a sunset")
  pass.span.cut_to(hours).middle() - @span.start
}

// Returns the month's earliest sunset and latest sunrise, in seconds from the start of a night.
// That's the whole day if the Sun never sets.
pub fn Month.night_hours(self) -> Span {
  claim every night in @nights {
    if night.sun_down is some(own) {
      night.span.start + result.start <= own.start and own.end <= night.span.start + result.end
    }
  }

  hours = @nights.filter_map(night => night.sun_down?.shifted(-night.span.start))
  Span {
    start: hours.map(span => span.start).min() else 0,
    end: hours.map(span => span.end).max() else clock.day,
  }
}

fn up_during(flyovers: [Flyover], hours: Span) -> List<Size> {
  // Each pass that's up in those hours is listed once, and no other is.
  claim every index, flyover in flyovers { result.has(index) == flyover.pass.span.overlaps(hours) }
  claim every index in result { index < flyovers.size }
  claim every i in 1..result.size { result[i - 1] < result[i] }

  var found = List<Size>()
  for index, flyover in flyovers {
    if flyover.pass.span.overlaps(hours) { found.push(index) }
  }

  found
}
