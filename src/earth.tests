import ./helpers/values { at, is_near }

test "sidereal time matches example 12.b of Meeus's Astronomical Algorithms" {
  turns = sidereal_angle(at("1987-04-10T19:21:00Z")).to_degrees() / 360.0
  expect is_near((turns - turns.floor()) * 360.0, 128.73787, 0.0001)
}

test "azimuth runs clockwise from north" {
  site = Site(0.0, 0.0)
  expect is_near(site.look_along(vec3(0.0, 0.0, 1.0)).azimuth, 0.0)
  expect is_near(site.look_along(vec3(0.0, 1.0, 0.0)).azimuth, 90.0)
  expect is_near(site.look_along(vec3(0.0, -1.0, -1.0)).azimuth, 225.0)
}

test "elevation is measured from the ground, and not from the Earth's center" {
  target = vec3(-400.0, radius + 400.0, 0.0)
  expect is_near(Site(0.0, 90.0).look_at(target).elevation, 45.0)
  expect is_near(Site(0.0, 90.0).height_of(target), 400.0)
}

test "the Earth is flatter at the poles" {
  expect is_near(Site(-90.0, 0.0).position.z, -6356.752, 0.001)
}
