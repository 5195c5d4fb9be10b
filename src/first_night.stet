// Checks what can't be judged from the files alone, since it depends on when the month starts.
import zone
import ./calendar { FirstNight }
import ./clock
import ./compass
import ./mistake { Mistake }
import ./yard { Yard }

// How far a zone's clocks may be from the yard's mean solar time, unless it's this near a pole.
const max_hours_off = 4
const polar_latitude = 80.0

// Fails if the zone doesn't suit the location, or if a followed satellite's set is too far off.
pub fn check(home: Yard, first: FirstNight) {
  check_zone(home, calendar.solar_noon(home, first))
  for satellite in home.satellites {
    if satellite.set is some(set) { set.check_date(satellite.name, first) }
  }
}

// Fails if the clocks are too far from the Sun at `second` for the zone to be this yard's.
fn check_zone(home: Yard, second: Int) {
  offset = home.zone.offset_at(Moment.from_seconds(second))
  if is_utc(offset) or home.location.latitude.abs() >= polar_latitude { return }

  // The clocks keep the solar time of this meridian, and an hour is 15° from it.
  meridian = 360.0 * F64(offset.seconds) / F64(clock.day)
  if compass.turn(meridian, home.location.longitude).abs() > 15.0 * F64(max_hours_off) {
    name = home.zone.name() else panic("a zone is loaded by its name")
    fail Mistake {
      file: home.location.file,
      line: home.location.line,
      message: "the clocks in {name} are more than {max_hours_off} hours from the Sun's time here, so check the zone and the longitude (west longitudes are negative)",
    }
  }
}

// People anywhere may choose to keep UTC, so it's no sign of a slip. Its zone has several names,
// such as Etc/UTC and Zulu, but they all call their time "UTC". London's winter time has the same
// offset and is called "GMT", so it's still checked.
fn is_utc(offset: zone.Offset) -> Bool { offset.name == "UTC" }
