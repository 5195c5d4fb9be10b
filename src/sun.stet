// Where the Sun is, and what the Earth hides from it.
import vectors { vec3 }
import ./earth { Vector }

// Returns the unit vector toward the Sun. This is the Astronomical Almanac's short formula, which
// is good to about 0.01° from 1950 to 2050.
pub fn direction(second: Int) -> Vector {
  days = earth.days_since_2000(second)
  anomaly = (357.528 + 0.9856003 * days).to_radians()
  mean_longitude = 280.460 + 0.9856474 * days
  longitude = (mean_longitude + 1.915 * anomaly.sin() + 0.020 * (2.0 * anomaly).sin()).to_radians()
  tilt = (23.439 - 0.0000004 * days).to_radians()
  among_stars = vec3(longitude.cos(), tilt.cos() * longitude.sin(), tilt.sin() * longitude.sin())
  earth.turn_east(among_stars, -earth.sidereal_angle(second))
}

// The Earth's shadow is taken as a cylinder, whose edge is where half of the Sun is hidden.
pub fn shines_on(position: Vector, toward_sun: Vector) -> Bool {
  position.dot(toward_sun) >= 0.0 or position.cross(toward_sun).length() > earth.radius
}
