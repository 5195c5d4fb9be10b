// The user's yard and her satellites.
import time
import zone { Zone }
import ./catalog { Chosen }
import ./orbit { Orbit }
import ./sky { Sky, Track }

// `set` is none if the orbit is hand-written.
pub data Satellite { name: Text, orbit: Orbit, set: Chosen? = none }

// In degrees north and east. `file` and `line` say where it's given, for a `Mistake` about it.
pub data Location { latitude: F64, longitude: F64, file: Text?, line: Int }

pub data Yard { sky: Sky, location: Location, zone: Zone, satellites: List<Satellite> }

pub fn Yard.track(self, satellite: Size) -> Track {
  claim identical(result.sky, @sky) and identical(result.orbit, @satellites[satellite].orbit)

  Track { sky: @sky, orbit: @satellites[satellite].orbit }
}

// Formats a time as the yard's clocks show it, by a strftime pattern.
pub fn Yard.format(self, pattern: Str, second: Int) -> Text {
  @zone.format(pattern, Moment.from_seconds(second))
}

pub fn Yard.date_at(self, second: Int) -> time.Date {
  @zone.to_local(Moment.from_seconds(second)).date
}

pub fn Yard.follows_any(self) -> Bool { @satellites.any(satellite => satellite.set is not none) }
