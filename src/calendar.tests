import ./helpers/samples { backyard_file, midnight_file, month_of, moved, yard_of }
import ./helpers/values { at }

test "a night has its evening's date, across a clock change and by the date line" {
  file = each(
    backyard_file,
    moved("1.9 -157.4", "Pacific/Kiritimati"),
    moved("39.5 76", "Asia/Shanghai"),
  )
  march = month_of(file, "2027-03-01")
  for night in march.nights {
    sunset = night.sun_down?.start else panic("the Sun sets")
    expect march.yard.zone.to_local(Moment.from_seconds(sunset)).date == night.date
  }
}

test "the nights skip a date that the yard's calendar skipped" {
  samoa = month_of(moved("-13.8 -171.8", "Pacific/Apia"), "2011-12-28")
  expect samoa.nights[..4].map(night => night.date.day) == [28, 29, 31, 1]
}

test "the month starts on the date that's asked for, and each night begins on its own date" {
  (zone_name, first) = each(
    ("UTC", "2027-01-06"),
    ("Europe/London", "2027-03-15"),
    ("Pacific/Kiritimati", "1994-12-20"),  // It skips a date.
    ("America/Juneau", "1867-10-01"),      // It repeats one.
  )
  file = midnight_file.replace("location 0 0", "location 0 {each(-180, -135, 0, 90, 180)}")
  found = month_of(file.replace("UTC", zone_name), first)
  expect "{found.nights[0].date}" == first
  for night in found.nights {
    expect found.yard.format("%Y-%m-%d", night.span.start) == "{night.date}"
  }
}

test "the midnight sun leaves no night, and the polar night lasts from noon to noon" {
  svalbard = moved("78.2 15.6", "Europe/Oslo")
  expect month_of(svalbard, "2027-06-01").nights.all(night => night.flyovers.is_empty())
  expect month_of(svalbard, "2027-12-01").nights.all(night => night.sun_down == night.span)
}

// The claims take a night's hours as given, and no sky is dark enough while the Sun is up.
test "a night's hours hold every second of it that the Sun is down, and little more" {
  (place, first) = each(
    ("0 0", "2027-03-05"),  // The Sun sinks fastest here.
    ("40 -105", "2027-01-06"),
    ("-36.8 174.8", "9998-12-31"),
    ("69.6 19", "2027-07-10"),  // The midnight sun ends, with a night of some minutes.
    ("69.6 19", "2027-11-10"),  // The polar night begins.
    ("89.8 -180", "2027-03-05"),
    ("-90 0", "2027-03-05"),
  )
  found = month_of(midnight_file.replace("location 0 0", "location {place}"), first)
  overhead = found.yard.sky
  for night in found.nights {
    hours = night.sun_down else Span { start: night.span.end, end: night.span.end }
    for second in night.span.start..night.span.end {
      if not hours.has(second) { expect overhead.sun_elevation(second) > 0.0 }
    }

    if night.sun_down is not none {
      expect overhead.sun_elevation(hours.start) < 0.6 and overhead.sun_elevation(hours.end) < 0.6
    }
  }
}

test "tonight is last evening's night until sunrise" {
  home = yard_of(backyard_file)
  expect "{tonight(home, at("2027-01-06T{each("00", "07")}:00:00-07:00"))}" == "2027-01-05"
  expect "{tonight(home, at("2027-01-06T{each("08", "23")}:00:00-07:00"))}" == "2027-01-06"
}

test "under the midnight sun, tonight changes at noon" {
  home = yard_of(moved("78.2 15.6", "Europe/Oslo"))
  expect "{tonight(home, at("2027-06-10T12:00:00+02:00"))}" == "2027-06-09"
  expect "{tonight(home, at("2027-06-10T13:30:00+02:00"))}" == "2027-06-10"
}
