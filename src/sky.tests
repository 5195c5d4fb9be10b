import ./helpers { AnyTrack, at, overhead_at }

fn sight_overhead(when: Str, fence: F64 = 0.0) -> Sight? {
  overhead_at(when, fence).sight(at(when))
}

// The Sun sets at 18:07, and sinks 1° in four minutes. At 22° down, the shadow is 500 km high.
test "a satellite overhead is visible from the end of twilight until the shadow reaches it" {
  expect sight_overhead("2027-03-20T12:00:00Z") == :twilight
  expect sight_overhead("2027-03-20T18:30:00Z") == :twilight
  expect sight_overhead("2027-03-20T18:33:00Z") == :visible
  expect sight_overhead("2027-03-20T19:34:00Z") == :visible
  expect sight_overhead("2027-03-20T19:37:00Z") == :shadowed
}

test "the skyline hides a satellite, whatever the light" {
  expect sight_overhead("2027-03-20T{each(12, 19, 23)}:00:00Z", fence: 90.0) == :blocked
}

test "a point that's level with the skyline isn't above it" {
  fenced = overhead_at("2027-03-20T19:00:00Z", fence: 30.0).sky
  expect not fenced.is_open_at(SkyPoint { azimuth: 10.0, elevation: 30.0 })
  expect fenced.is_open_at(SkyPoint { azimuth: 10.0, elevation: 30.001 })
}

test "a satellite stays down for as long as it's said to" (given: AnyTrack, start: u32) {
  track = given.track()
  if track.is_up(start) { return }
  for wait in 0..track.seconds_down(start) { expect track.sight(start + wait) is none }
}
