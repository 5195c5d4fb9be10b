// The turning Earth, and how the sky looks from a place on it.
//
// Positions are in kilometers from the Earth's center, on axes that turn with it: x points to
// longitude 0 on the equator, and z to the north pole.
import vectors { Vec3, vec3 }
import ./clock
import ./compass

pub type Vector = Vec3<F64>

// The WGS 84 ellipsoid.
pub const radius = 6378.137
const eccentricity_squared = 0.00669437999014

// Noon on 1 January 2000, from which the almanac's formulas count.
const j2000 = 946_728_000
const degrees_per_day = 360.98564736629

// How fast the Earth turns against the stars, in radians a second.
pub const spin_rate = degrees_per_day.to_radians() / F64(clock.day)

pub fn days_since_2000(second: Int) -> F64 { (F64(second) - F64(j2000)) / F64(clock.day) }

// How far longitude 0 has turned east of the March equinox, in radians.
pub fn sidereal_angle(second: Int) -> F64 {
  (280.46061837 + degrees_per_day * days_since_2000(second)).to_radians()
}

// Turns a vector eastward about the Earth's axis, by an angle in radians.
pub fn turn_east(vector: Vector, angle: F64) -> Vector {
  (sine, cosine) = (angle.sin(), angle.cos())
  vec3(vector.x * cosine - vector.y * sine, vector.x * sine + vector.y * cosine, vector.z)
}

// A point in the sky, in degrees clockwise from north and degrees above the horizon.
pub data SkyPoint { azimuth: F64, elevation: F64 }

// A place at sea level.
pub type Site { position: Vector, east: Vector, north: Vector, up: Vector }

// The angles are in degrees north and east.
pub fn Site.new(latitude: F64, longitude: F64) -> Site {
  (sine, cosine) = (latitude.to_radians().sin(), latitude.to_radians().cos())
  to_axis = radius / (1.0 - eccentricity_squared * sine * sine).sqrt()
  on_meridian = vec3(to_axis * cosine, 0.0, to_axis * (1.0 - eccentricity_squared) * sine)
  angle = longitude.to_radians()
  Site {
    position: turn_east(on_meridian, angle),
    east: turn_east(vec3(0.0, 1.0, 0.0), angle),
    north: turn_east(vec3(-sine, 0.0, cosine), angle),
    up: turn_east(vec3(cosine, 0.0, sine), angle),
  }
}

// How many kilometers `target` is above the plane of the horizon.
pub fn Site.height_of(self, target: Vector) -> F64 { (target - @position).dot(@up) }

pub fn Site.look_at(self, target: Vector) -> SkyPoint { @look_along(target - @position) }

pub fn Site.look_along(self, direction: Vector) -> SkyPoint {
  (east, north) = (direction.dot(@east), direction.dot(@north))
  SkyPoint {
    azimuth: compass.normalize(east.atan2(north).to_degrees()),
    elevation: direction.dot(@up).atan2((east * east + north * north).sqrt()).to_degrees(),
  }
}
