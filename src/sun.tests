import ./earth { Site }
import ./helpers/values { at, is_near }

fn elevation(site: Site, time: Str) -> F64 { site.look_along(direction(at(time))).elevation }

test "from the pole, the Sun is on the horizon at an equinox and highest at a solstice" {
  expect is_near(elevation(Site(90.0, 0.0), "2024-03-20T03:06:00Z"), 0.0, 0.01)
  expect is_near(elevation(Site(90.0, 0.0), "2024-06-20T20:51:00Z"), 23.44, 0.01)
}

// Almanacs give the minute when the Sun's center is 0.83° below the horizon.
test "the Sun rises and sets when the almanac says" {
  expect is_near(elevation(Site(51.507, -0.128), "2024-06-21T04:43:00+01:00"), -0.83, 0.2)
  expect is_near(elevation(Site(40.713, -74.006), "2024-12-21T16:32:00-05:00"), -0.83, 0.2)
  expect is_near(elevation(Site(-33.869, 151.209), "2024-06-21T07:00:00+10:00"), -0.83, 0.2)
}

test "the shadow is behind the Earth, and as wide as it" {
  toward_sun = vec3(1.0, 0.0, 0.0)
  expect shines_on(vec3(7000.0, 0.0, 0.0), toward_sun)
  expect not shines_on(vec3(-7000.0, 0.0, 0.0), toward_sun)
  expect not shines_on(vec3(-3000.0, 6378.0, 0.0), toward_sun)
  expect shines_on(vec3(-3000.0, 6379.0, 0.0), toward_sun)
}
