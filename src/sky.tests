import random
import ./clock
import ./helpers/generators { AnyTrack, Drag, Second, WithinReach, random_second }
import ./helpers/samples { overhead_at }
import ./helpers/values { at }

fn sight_overhead(when: Str, fence: F64 = 0.0) -> Sight? {
  overhead_at(when, fence).sight(at(when))
}

// The Sun sets at 18:07, and sinks 1° in four minutes. At 22° down, the shadow is 500 km high.
test "a satellite overhead is visible from the end of twilight until the shadow reaches it" {
  expect sight_overhead("2027-03-20T12:00:00Z") == :twilight
  expect sight_overhead("2027-03-20T18:30:00Z") == :twilight
  expect sight_overhead("2027-03-20T18:33:00Z") == :visible
  expect sight_overhead("2027-03-20T19:34:00Z") == :visible
  expect sight_overhead("2027-03-20T19:37:00Z") == :shadowed
}

test "the skyline hides a satellite, whatever the light" {
  expect sight_overhead("2027-03-20T{each(12, 19, 23)}:00:00Z", fence: 90.0) == :blocked
}

test "a point that's level with the skyline isn't above it" {
  fenced = overhead_at("2027-03-20T19:00:00Z", fence: 30.0).sky
  expect not fenced.is_open_at(SkyPoint { azimuth: 10.0, elevation: 30.0 })
  expect fenced.is_open_at(SkyPoint { azimuth: 10.0, elevation: 30.001 })
}

test "a satellite stays down for as long as it's said to" (given: AnyTrack, start: Second) {
  track = given.track()
  if track.is_up(start) { return }
  for wait in 0..track.seconds_down(start) { expect track.sight(start + wait) is none }
}

// Tries the leap from every second of a day, as `passes.can_leap` does. Returns the fewest seconds
// by which one falls short of a rise, which is negative if it skips one, or none if there's no
// rise.
fn room_before_rise(track: Track, start: Int) -> Int? {
  var room: Int? = none, next_up: Int? = none
  for second in reverse start..start + clock.day {
    if track.is_up(second) {
      next_up = second
    } else if next_up is some(rise) and track.seconds_down(second) > 1 {
      spare = rise - (second + track.seconds_down(second))
      room = min(room else spare, spare)
    }
  }

  room
}

test "no leap skips a rise, for yards, orbits and dates from all over their ranges" {
  var rng = random.new(1), rising = 0
  for _ in 0..100 {
    track = AnyTrack.random(edit rng).track()
    room = room_before_rise(track, random_second(edit rng)) else continue
    expect room >= 0
    rising += 1
  }

  expect rising >= 75
}

// Over the equator, a far satellite that goes against the Earth's spin rises straight up at full
// speed, so a leap has nothing to spare.
test "no leap skips a rise that's as fast as a rise can be" {
  given = AnyTrack {
    latitude: 0,
    longitude: each(-180, 77),
    altitude: each(100, 20_000, 66_000, 384_000, 1_500_000),
    inclination: each(0, 180),
    node: 0,
    phase: 0,
    epoch: 0,
  }

  rooms = [0, clock.day / 2].filter_map(start => room_before_rise(given.track(), start))
  expect rooms.all(room => room >= 0)
  if given.inclination == 180 and given.altitude >= 20_000 { expect rooms.min() is some(0 | 1) }
}

test "a satellite stays down for as long as it's said to, whatever its drag" (
  given: AnyTrack,
  drag: Drag,
  elapsed: WithinReach,
) {
  (track, start) = (given.track(F64(drag) / 1e8), given.epoch + elapsed)
  if track.is_up(start) { return }
  expect track.seconds_down(start) < 8 * clock.hour
  for wait in 0..track.seconds_down(start) { expect track.sight(start + wait) is none }
}

// Drag can add half the Earth's spin to a far satellite's speed, or turn the satellite around.
test "no leap skips a rise under the strongest drag, at the epoch or as far from it as can be" {
  given = AnyTrack {
    latitude: 0,
    longitude: 77,
    altitude: each(100, 20_000, 66_000, 1_500_000),
    inclination: each(0, 180),
    node: 0,
    phase: 0,
    epoch: 0,
  }

  track = given.track(each(-0.005, 0.005))
  rooms = [-33, -1, 0, 30, 62, 63].filter_map(days => room_before_rise(track, days * clock.day))
  expect not rooms.is_empty() and rooms.all(room => room >= 0)
}
