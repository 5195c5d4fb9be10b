import ./clock
import ./helpers/generators { AnyTrack, Drag, Second, WithinReach }
import ./helpers/values { at, is_near }

fn circle(altitude: F64, inclination: F64) -> Orbit {
  Orbit(Elements { altitude, inclination, node: 0.0, phase: 0.0, epoch: 0.0 })
}

fn degrees_a_day(rate: F64) -> F64 { rate.to_degrees() * F64(clock.day) }

test "the space station goes around 15.5 times a day, and its orbit drifts 5° west" {
  station = circle(418.0, 51.64)
  expect is_near(degrees_a_day(station.phase_rate) / 360.0, 15.5, 0.01)
  expect is_near(degrees_a_day(station.node_rate), -4.95, 0.02)
}

test "Landsat's orbit keeps pace with the Sun" {
  expect is_near(degrees_a_day(circle(700.0, 98.2).node_rate), 360.0 / 365.25, 0.003)
}

test "a geostationary satellite stays over one spot" {
  parked = circle(35_788.0, 0.0)
  expect (parked.position(each(1..=24) * clock.hour) - parked.position(0)).length() < 5.0
}

test "at its epoch, the satellite is where the elements put it" {
  epoch = 1_800_000_000
  node = earth.sidereal_angle(epoch).to_degrees()  // Over longitude 0.
  orbit =
    Orbit(Elements { altitude: 500.0, inclination: 30.0, node, phase: 90.0, epoch: F64(epoch) })
  expected = vec3(0.0, 0.75.sqrt(), 0.5).scale(6878.137)  // Over 30° north, 90° east.
  expect (orbit.position(epoch) - expected).length() < 0.001
}

test "no satellite beats its speed limit" (given: AnyTrack, second: Second) {
  orbit = Orbit(given.elements())
  moved = orbit.position(second + 1) - orbit.position(second)
  expect moved.length() <= orbit.speed_limit(second)
}

test "rounding doesn't beat the speed limit, thousands of years from the epoch" {
  (altitude, inclination) = each((111.0, 179.0), (100.0, 180.0), (1_500_000.0, 180.0))
  orbit = Orbit(Elements { altitude, inclination, node: 0.0, phase: 0.0, epoch: 96_905_189_653.0 })
  start = each(0, at("0001-01-01T00:00:00Z"), at("9999-01-01T00:00:00Z"))
  for second in start..start + 1000 {
    expect (orbit.position(second + 1) - orbit.position(second)).length()
      <= orbit.speed_limit(second)
  }
}

test "drag puts the phase ahead by its figure times the days squared, before or after the epoch" {
  (drag, days, turns) = each((0.005, 5, 0.125), (0.005, -5, 0.125), (-0.001, 20, -0.4))
  plain = Elements { altitude: 420.0, inclination: 51.6, node: 10.0, phase: 0.0, epoch: 0.0 }
  dragged = Orbit(Elements { ..plain, drag }).position(days * clock.day)
  ahead = Orbit(Elements { ..plain, phase: 360.0 * turns }).position(days * clock.day)
  expect (dragged - ahead).length() < 0.001
}

test "the speed limit lasts a day, whatever the drag" (
  given: AnyTrack,
  drag: Drag,
  elapsed: WithinReach,
) {
  orbit = Orbit(Elements { ..given.elements(), drag: F64(drag) / 1e8 })
  start = given.epoch + elapsed
  for second in start..=start + clock.day by clock.hour {
    expect (orbit.position(second + 1) - orbit.position(second)).length()
      <= orbit.speed_limit(start)
  }
}

test "an altitude is found again from its mean motion" (given: AnyTrack) {
  (radius, tilt) = (6378.137 + F64(given.altitude), F64(given.inclination))
  bulge = 0.00108263 * (6378.137 / radius).powi(2) * (1.5 - 2.25 * tilt.to_radians().sin().powi(2))
  turns = degrees_a_day((398_600.4418 / radius).sqrt() / radius * (1.0 + bulge)) / 360.0
  expect is_near(altitude_for(turns, tilt), F64(given.altitude))
}
