import ./clock { day }
import ./helpers/samples { edited_set, midnight_file, yard_of }
import ./helpers/values { at }

// The span's ends are in seconds from noon on 6 January.
fn days_for(epoch: Str, start: Int, end: Int) -> Int? {
  home = yard_of("{midnight_file}\nsatellite ISS catalog=25544", edited_set([(1, 19, epoch)]))
  span = Span { start, end }.shifted(at("2027-01-06T12:00:00Z"))
  expect days(home.satellites[0], span) is none
  days(home.satellites[1], span)
}

test "exactly seven days from the epoch isn't rough, and a second more is" {
  expect days_for("27006.50000000", -7 * day, 7 * day + 1) is none
  expect days_for("27006.50000000", -7 * day - 1, 0) == 7
  expect days_for("27006.50000000", 0, 7 * day + 2) == 7
}

test "the epoch's fraction of a second counts" {
  expect days_for("27006.49999999", 0, 7 * day + 1) == 7
  expect days_for("27006.50000001", -7 * day, 0) == 7
}

test "the days are rounded down, at the farthest second" {
  expect days_for("27006.50000000", 20 * day, 21 * day) == 20
  expect days_for("27006.50000000", 20 * day, 21 * day + 1) == 21
  expect days_for("27006.50000000", -9 * day, -8 * day) == 9
  expect days_for("27006.50000000", -9 * day + 1, -8 * day) == 8
}
