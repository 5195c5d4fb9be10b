// A month of nights, with the passes of each. It's worked out once, and then only read.
import cores
import tasks
import time { Date }
import ./calendar { FirstNight }
import ./clock { Span }
import ./passes { Pass }
import ./progress { Progress }
import ./sky { Track }
import ./yard { Yard }

pub const night_count = 31

pub data Night {
  date: Date,            // The date of its evening.
  span: Span,            // From noon to noon, by the Sun.
  sun_down: Span?,       // From just before sunset to just after sunrise, if the Sun sets.
  flyovers: List<Size>,  // The positions in `Month.flyovers` of those that overlap `sun_down`.
}

// The search's task was canceled.
pub data Canceled {}

// A pass, with its satellite's position in the yard's list.
pub data Flyover { satellite: Size, pass: Pass }

pub type Month {
  pub readonly yard: Yard,
  pub readonly nights: List<Night>,
  pub readonly flyovers: List<Flyover>,
  pub readonly searched: Span,  // The time that was searched for passes.
}
  claim every flyover in @flyovers { flyover.is_true_to(@yard, @searched) }
  claim misses_none(@flyovers, @yard, @searched)
  claim repeats_none(@flyovers)
  claim is_in_order(@flyovers)

  // The nights follow each other with no gap, and the search went a day past them at each end.
  claim @nights.size == night_count and @searched.size() == (night_count + 2) * clock.day
  claim every index, night in @nights {
    night.span.start == @searched.start + (index + 1) * clock.day
      and night.span.end == night.span.start + clock.day
  }

  claim every night in @nights {
    night.has_hours_inside() and night.lists_each_once(@flyovers)
  }

// The satellite that the pass is given to really flies it, from rise to set.
pub spec fn Flyover.is_true_to(self, home: Yard, window: Span) -> Bool {
  @satellite < home.satellites.size
    and @pass.is_true_to(home.track(@satellite))
    and @pass.is_whole_within(home.track(@satellite), window)
}

// Whenever a satellite is up, one of its own passes is under way.
pub spec fn misses_none(flyovers: [Flyover], home: Yard, window: Span) -> Bool {
  every satellite in 0..home.satellites.size {
    every second in window.start..window.end {
      if passes.can_leap(home.track(satellite), window) and home.track(satellite).is_up(second) {
        any flyover in flyovers {
          flyover.satellite == satellite and flyover.pass.span.has(second)
        }
      }
    }
  }
}

// A satellite is down between any two of its passes, so none is found twice or split in two.
spec fn repeats_none(flyovers: [Flyover]) -> Bool {
  every i in 0..flyovers.size {
    every j in i + 1..flyovers.size { are_apart(flyovers[i], flyovers[j]) }
  }
}

spec fn are_apart(one: Flyover, other: Flyover) -> Bool {
  one.satellite != other.satellite
    or one.pass.span.end < other.pass.span.start
    or other.pass.span.end < one.pass.span.start
}

spec fn is_in_order(flyovers: [Flyover]) -> Bool {
  every i in 1..flyovers.size {
    flyovers[i - 1].pass.span.start <= flyovers[i].pass.span.start
  }
}

pub spec fn Night.has_hours_inside(self) -> Bool {
  if @sun_down is some(hours) { @span.start <= hours.start < hours.end <= @span.end } else { true }
}

// The night lists each pass that's up while the Sun is down, in order, and no other.
pub spec fn Night.lists_each_once(self, all: [Flyover]) -> Bool {
  is_exact = every index, flyover in all {
    @flyovers.has(index) == (@sun_down is some(hours) and flyover.pass.span.overlaps(hours))
  }

  is_exact
    and (every index in @flyovers { index < all.size })
    and every i in 1..@flyovers.size { @flyovers[i - 1] < @flyovers[i] }
}

pub fn Month.new(take home: Yard, first: FirstNight) -> Month {
  claim if succeeds { identical(result.yard, home) }

  start = calendar.solar_noon(home, first)

  // A day more at each end finds the rise and set of a pass that's under way there.
  window = Span { start: start - clock.day, end: start + (night_count + 1) * clock.day }
  flyovers = find_flyovers(home, window)
  nights = List.filled_by(night_count, index => {
    span = calendar.day_from(start + index * clock.day)
    sun_down = calendar.find_sun_down(home.sky, span)
    Night {
      date: home.date_at(span.start),
      span,
      sun_down,
      flyovers: if sun_down is some(hours) { up_during(flyovers, hours) } else { [] },
    }
  })

  Month { yard: home, nights, flyovers, searched: window }
}

// However a satellite looks in a night's hours, the night lists a pass of its own that says so.
pub proof fn nights_have_every_sight(forecast: Month, night_index: Size) {
  require night_index < forecast.nights.size

  spec night = forecast.nights[night_index]
  claim every satellite in 0..forecast.yard.satellites.size {
    every second: Int {
      if night.sun_down is some(hours)
          and hours.has(second)
          and passes.can_leap(forecast.yard.track(satellite), forecast.searched)
          and forecast.yard.track(satellite).sight(second) is some(sight) {
        any index in night.flyovers {
          forecast.flyovers[index].satellite == satellite
            and any stretch in forecast.flyovers[index].pass.stretches {
              stretch.sight == sight and stretch.span.has(second)
            }
        }
      }
    }
  }

  // The month has a pass for each such second, and that pass has a stretch for each of its own.
  prove every flyover in forecast.flyovers {
    passes.cover(flyover.pass.stretches, flyover.pass.span)
  } by {
    // This takes induction.
    passes.stretches_fill(flyover.pass, flyover.pass.stretches.size)
  }
}

// Returns the month's earliest sunset and latest sunrise, in seconds from the start of a night.
// That's the whole day if the Sun never sets.
pub fn Month.night_hours(self) -> Span {
  claim every night in @nights {
    if night.sun_down is some(own) {
      night.span.start + result.start <= own.start and own.end <= night.span.start + result.end
    }
  }

  hours = @nights.filter_map(night => night.sun_down?.shifted(-night.span.start))
  Span {
    start: hours.map(span => span.start).min() else 0,
    end: hours.map(span => span.end).max() else clock.day,
  }
}

fn find_flyovers(home: Yard, window: Span) -> List<Flyover> {
  claim if succeeds {
    every flyover in result { flyover.is_true_to(home, window) }
  }

  claim if succeeds { misses_none(result, home, window) }
  claim if succeeds { repeats_none(result) }
  claim if succeeds { is_in_order(result) }

  tracks = List.filled_by(home.satellites.size, satellite => home.track(satellite))
  found = tasks.map(tracks, max_tasks: cores.count(), track => search(track, window))
  prove every satellite, list in found { are_all_passes(list, tracks[satellite], window) }
  merge(found)
}

// Unlike `cores.map`, this leaves the main core free for the screen, and stops at once if canceled.
fn search(track: Track, window: Span) -> List<Pass> {
  claim if succeeds { are_all_passes(result, track, window) }

  found = cores.compute(() => passes.find(track, window)) else fail Canceled {}
  Progress.add_one()
  found
}

spec fn are_all_passes(found: [Pass], track: Track, window: Span) -> Bool {
  are_true = every pass in found {
    pass.is_true_to(track) and pass.is_whole_within(track, window)
  }

  are_true and passes.are_in_turn(found) and every second in window.start..window.end {
    if passes.can_leap(track, window) and track.is_up(second) {
      any pass in found { pass.span.has(second) }
    }
  }
}

// Takes a list of passes for each satellite.
fn merge(found: [List<Pass>]) -> List<Flyover> {
  proved require every list in found { passes.are_in_turn(list) }

  claim is_taken_from(result, found) and has_all_of(result, found)
  claim repeats_none(result) and is_in_order(result)

  var flyovers = List<Flyover>()
  for satellite, list in found {
    invariant every flyover in flyovers { flyover.satellite < satellite }

    flyovers.append(list.map(pass => Flyover { satellite, pass }))
  }

  flyovers.sort_by_int(flyover => flyover.pass.span.start)
  flyovers
}

spec fn is_taken_from(flyovers: [Flyover], found: [List<Pass>]) -> Bool {
  every flyover in flyovers {
    flyover.satellite < found.size and found[flyover.satellite].has(flyover.pass)
  }
}

spec fn has_all_of(flyovers: [Flyover], found: [List<Pass>]) -> Bool {
  every satellite, list in found {
    every pass in list {
      any flyover in flyovers { flyover.satellite == satellite and flyover.pass == pass }
    }
  }
}

fn up_during(flyovers: [Flyover], hours: Span) -> List<Size> {
  // Each pass that's up in those hours is listed once, and no other is.
  claim every index, flyover in flyovers { result.has(index) == flyover.pass.span.overlaps(hours) }
  claim every index in result { index < flyovers.size }
  claim every i in 1..result.size { result[i - 1] < result[i] }

  var found = List<Size>()
  for index, flyover in flyovers {
    if flyover.pass.span.overlaps(hours) { found.push(index) }
  }

  found
}
