// Any satellite over any yard, for tests that generate or draw their inputs.
import random
import ../earth { Site }
import ../orbit { Elements, Orbit }
import ../sky { Sky, Track }
import ../skyline { Corner, Skyline }

// These are the ranges that a yard's file may give.
pub type Latitude = Int where -90 <= it <= 90
pub type Longitude = Int where -180 <= it <= 180
pub type Altitude = Int where 100 <= it <= 1_500_000
pub type HalfTurn = Int where 0 <= it <= 180
pub type Turn = Int where -360 <= it <= 360

// The figures that a set may give for drag, in units of their last digit.
pub type Drag = Int where -500_000 <= it <= 500_000

// The seconds from a set's epoch that a month's search can reach.
pub type WithinReach = Int where -33 * 86_400 <= it <= 64 * 86_400

// Any second in the years 0 to 9999.
const first_second = -62_167_219_200
const last_second = 253_402_300_799
pub type Second = Int where first_second <= it <= last_second

// Whole numbers from which a test can generate any satellite over any yard.
pub data AnyTrack {
  latitude: Latitude,
  longitude: Longitude,
  altitude: Altitude,
  inclination: HalfTurn,
  node: Turn,
  phase: Turn,
  epoch: Second,
}

// Generated values favor small numbers and the ends of ranges. These are spread evenly instead,
// with as many orbits below 1,000 km as above 150,000.
pub fn AnyTrack.random(edit rng: random.Rng) -> AnyTrack {
  AnyTrack {
    latitude: rng.below(181) - 90,
    longitude: rng.below(361) - 180,
    altitude: (100.0 * F64(15_000).pow(rng.float())).to_int() else panic("it's finite"),
    inclination: rng.below(181),
    node: rng.below(721) - 360,
    phase: rng.below(721) - 360,
    epoch: random_second(edit rng),
  }
}

pub fn random_second(edit rng: random.Rng) -> Second {
  first_second + rng.below(last_second - first_second)
}

pub fn AnyTrack.elements(self) -> Elements {
  Elements {
    altitude: F64(@altitude),
    inclination: F64(@inclination),
    node: F64(@node),
    phase: F64(@phase),
    epoch: F64(@epoch),
  }
}

pub fn AnyTrack.track(self, drag: F64 = 0.0) -> Track {
  slope = Skyline([Corner { azimuth: 0.0, height: 40.0 }, Corner { azimuth: 180.0, height: 0.0 }])
  Track {
    sky: Sky { site: Site(F64(@latitude), F64(@longitude)), skyline: slope, dark_depth: 6.0 },
    orbit: Orbit(Elements { ..@elements(), drag }),
  }
}
