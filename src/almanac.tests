// The claims about a sight are only as right as the astronomy that they call. So this works it out
// again with no vectors, by the spherical formulas in Meeus's Astronomical Algorithms, and compares
// the two from the yard's file onward. It shares no code with the program. Angles are in degrees.
import random
import ./helpers/generators { AnyTrack }
import ./helpers/samples { yard_of }
import ./helpers/values { at }
import ./sky { Sight }

const earth_radius = 6378.137
const polar_ratio = 0.99664719

// The two formulas for the Sun differ by about 0.01°, so a closer call than this proves nothing.
const too_close = 0.03

// A place among the stars, and its distance in Earth radii.
data Body { ascension: F64, declination: F64, distance: F64 }

fn sin(degrees: F64) -> F64 { degrees.to_radians().sin() }
fn cos(degrees: F64) -> F64 { degrees.to_radians().cos() }
fn asin(sine: F64) -> F64 { sine.clamp(-1.0, 1.0).asin().to_degrees() }
fn atan2(y: F64, x: F64) -> F64 { y.atan2(x).to_degrees() }

fn days_since_2000(second: Int) -> F64 { F64(second) / 86_400.0 - 10_957.5 }

fn on_circle(node: F64, tilt: F64, along: F64, distance: F64) -> Body {
  Body {
    ascension: node + atan2(cos(tilt) * sin(along), cos(along)),
    declination: asin(sin(tilt) * sin(along)),
    distance,
  }
}

// Chapter 25, with the aberration.
fn sun_at(second: Int) -> Body {
  centuries = days_since_2000(second) / 36_525.0
  anomaly = 357.52911 + 35_999.05029 * centuries
  center = 1.914602 * sin(anomaly) + 0.019993 * sin(2.0 * anomaly) + 0.000289 * sin(3.0 * anomaly)
  longitude = 280.46646 + 36_000.76983 * centuries + center - 0.00569
  on_circle(0.0, 23.439291 - 0.013004 * centuries, longitude, 23_455.0)
}

// The bulge moves the node, the perigee and the mean anomaly, each at its usual rate.
fn satellite_at(given: AnyTrack, second: Int) -> Body {
  radius = earth_radius + F64(given.altitude)
  flown = (398_600.4418 / radius).sqrt().to_degrees() / radius * F64(second - given.epoch)
  drift = flown * 0.00108263 * (earth_radius / radius).powi(2)
  tilt = F64(given.inclination)
  perigee = drift * (3.0 - 3.75 * sin(tilt).powi(2))
  anomaly = flown + drift * (1.5 - 2.25 * sin(tilt).powi(2))
  node = F64(given.node) - 1.5 * drift * cos(tilt)
  on_circle(node, tilt, F64(given.phase) + perigee + anomaly, radius / earth_radius)
}

// Returns the azimuth and the elevation, by chapters 11, 13 and 40.
fn look(given: AnyTrack, body: Body, second: Int) -> (F64, F64) {
  latitude = F64(given.latitude)
  sidereal_hours = 18.697374558 + 24.06570982441908 * days_since_2000(second)
  hour_angle = 15.0 * sidereal_hours + F64(given.longitude) - body.ascension
  reduced = atan2(polar_ratio * sin(latitude), cos(latitude))
  a = cos(body.declination) * sin(hour_angle)
  b = cos(body.declination) * cos(hour_angle) - cos(reduced) / body.distance
  c = sin(body.declination) - polar_ratio * sin(reduced) / body.distance
  (
    180.0 + atan2(a, b * sin(latitude) - c * cos(latitude)),
    asin((c * sin(latitude) + b * cos(latitude)) / (a * a + b * b + c * c).sqrt()),
  )
}

// Returns how far the Sun is outside the Earth's disk, as the satellite sees them.
fn sun_past_limb(satellite: Body, sun: Body) -> F64 {
  (one, other) = (satellite.declination, sun.declination)
  closeness =
    sin(one) * sin(other) + cos(one) * cos(other) * cos(satellite.ascension - sun.ascension)
  90.0 + asin(closeness) - asin(1.0 / satellite.distance)
}

// The skyline climbs clockwise from 0° to 36°, so that no mirror image of it is the same.
fn file_for(given: AnyTrack, dark: Int) -> Text {
  """
    location {given.latitude} {given.longitude}
    zone UTC
    dark {dark}
    skyline 0 0
    skyline 360 36
    satellite Any altitude={given.altitude} inclination={given.inclination} node={given.node} phase={given.phase} epoch={Moment.from_seconds(given.epoch)}
    """
}

test "a satellite's place and its sight agree with the textbook's, anywhere and at any height" {
  var rng = random.new(1), counts = Map<Sight, Int>()
  for _ in 0..400 {
    epoch = at("1990-01-01T00:00:00Z") + rng.below(1_800_000_000)
    given = AnyTrack { ..AnyTrack.random(edit rng), epoch }
    dark = rng.below(19)
    track = yard_of(file_for(given, dark)).track(0)
    for _ in 0..400 {
      second = epoch + rng.below(20_000_000) - 10_000_000
      (satellite, sun) = (satellite_at(given, second), sun_at(second))
      (azimuth, elevation) = look(given, satellite, second)
      point = track.point(second)
      expect (point.elevation - elevation).abs() < 0.0001
      expect asin(sin((point.azimuth - azimuth) / 2.0)).abs() * cos(elevation) < 0.0001

      over_skyline = elevation - azimuth / 10.0
      in_light = sun_past_limb(satellite, sun)
      past_dusk = -look(given, sun, second).1 - F64(dark)
      margins = [elevation, over_skyline, in_light, past_dusk, azimuth, 360.0 - azimuth]
      if margins.any(margin => margin.abs() < too_close) { continue }

      expected = sight_for(elevation > 0.0, over_skyline > 0.0, in_light > 0.0, past_dusk > 0.0)
      expect track.sight(second) == expected
      if expected is some(sight) { counts.increment(sight) }
    }
  }

  expect Sight.all.all(sight => (counts.get(sight) else 0) > 500)
}

table sight_for(is_up: Bool, is_clear: Bool, is_sunlit: Bool, is_dark: Bool) -> Sight? {
  false | _     | _     | _     => none
  true  | false | _     | _     => :blocked
  true  | true  | false | _     => :shadowed
  true  | true  | true  | false => :twilight
  true  | true  | true  | true  => :visible
}
