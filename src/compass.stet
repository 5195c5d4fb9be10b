// Compass directions, in degrees clockwise from north.

const names = [
  "N", "NNE", "NE", "ENE", "E", "ESE", "SE", "SSE",
  "S", "SSW", "SW", "WSW", "W", "WNW", "NW", "NNW",
]

// The degrees from one named point to the next.
pub const point_gap = 22.5

// Returns the same direction as a number that's at least 0 and less than 360.
pub fn normalize(degrees: F64) -> F64 {
  rest = degrees - 360.0 * (degrees / 360.0).floor()
  if 0.0 <= rest < 360.0 { rest } else { 0.0 }  // A hair west of north is rounded out of range.
}

// Returns the shorter turn between two directions, which is positive if it's clockwise.
pub fn turn(from: F64, to: F64) -> F64 { normalize(to - from + 180.0) - 180.0 }

// Returns the name of the nearest of the sixteen points.
pub fn name(degrees: F64) -> Str {
  nearest = (degrees / point_gap).round().to_int() else panic("a direction is finite")
  names[nearest.floor_mod(names.size)]
}

pub fn from_name(word: Str) -> F64? {
  F64(try names.find_where(known => known.equals_no_case_ascii(word))) * point_gap
}

expect normalize(-90.0) == 270.0 and normalize(360.0) == 0.0 and normalize(-1e-20) == 0.0
expect turn(350.0, 10.0) == 20.0 and turn(10.0, 350.0) == -20.0
expect name(355.0) == "N" and name(230.0) == "SW" and name(-90.0) == "W"
expect from_name("ese") == 112.5 and from_name("up") is none
