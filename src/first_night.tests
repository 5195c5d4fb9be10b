import random
import time
import tzdata
import ./helpers/samples { followed_file, moved, yard_of }
import ./helpers/values { at }
import ./main { load_only, one_night, refusal, run }
import ./month { Month }

with main

test "a location that's far from its zone is refused" {
  (place, zone_name, first) = each(
    ("40.015 105.270", "America/Denver", "2027-01-15"),
    ("40.015 -105.270", "Etc/GMT-7", "2027-01-15"),
    ("40 -44.9", "America/Denver", "2027-01-15"),
    ("40 -44.9999", "America/Denver", "2027-01-15"),
    ("40 -165.1", "America/Denver", "2027-01-15"),
    ("79.9 105", "America/Denver", "2027-01-15"),
    ("40 -165", "America/Denver", "2027-07-15"),
    ("40 -165", "America/Denver", "2027-03-14"),  // The clocks went forward that morning.
    ("40 -105", "Europe/London", "2027-01-15"),   // It only happens to agree with UTC.
  )
  expect refusal(moved(place, zone_name), first)
    == "passes: line 2: the clocks in {zone_name} are more than 4 hours from the Sun's time here, so check the zone and the longitude (west longitudes are negative)"
}

test "a zone suits a yard within four hours of it, or near a pole" {
  (place, zone_name) = each(
    ("40 -45", "America/Denver"),
    ("40 -165", "America/Denver"),
    ("80 105", "America/Denver"),
    ("1.87 -157.4", "Pacific/Kiritimati"),
    ("39.5 76", "Asia/Shanghai"),
  )
  expect one_night(moved(place, zone_name)).starts_with("Night of Fri 15 Jan\n")
}

test "UTC suits any yard" {
  expect one_night(moved("40.015 -105.270", each("UTC", "Etc/UTC"))) == """
    Night of Fri 15 Jan
      01:02:43–01:03:22  NW  10° to NW  15°  ISS
      01:05:04–01:06:47  NNW 35° to ENE 39°  ISS
      12:40:14–12:41:35  SSW 11° to S    7°  Tiangong

    """
}

// A night starts at noon by the Sun, so clocks within four hours of it show from 8 to 4 then.
test "a yard loads exactly if its clocks suit it, in any zone and on any date" {
  run_as_written()
  zone_names = tzdata.names()
  var rng = random.new(1)
  for _ in 0..300 {
    zone_name = if rng.below(20) == 0 { "UTC" } else { zone_names[rng.below(zone_names.size)] }
    (latitude, longitude) = (rng.below(181) - 90, F64(rng.below(3601) - 1800) / 10.0)
    first = time.date(Moment.from_seconds(at("1900-01-01T00:00:00Z") + rng.below(5_000_000_000)))
    file = moved("{latitude} {longitude}", zone_name)
    is_loaded = {
      load_only(file, "{first}")
      true
    } catch Mistake { line: 2, .. } {
      false
    }

    home = Yard { ..yard_of(file), satellites: [] }
    noon = Month(home, first).nights[0].span.start
    is_near = "08:00:00" <= home.format("%T", noon) <= "16:00:00"
    is_utc = zone_name.trim_prefix("Etc/") is "UTC" | "UCT" | "Universal" | "Zulu"
    expect is_loaded == (is_near or is_utc or latitude.abs() >= 80)
  }
}

test "a month may start 30 days from a set's epoch" {
  expect run(followed_file, "--elements sets.txt --from 2027-01-31") == 0
}

test "a later month, or tonight's if that's later, needs a newer set" {
  (option, apart) = each(
    ("--from 2027-02-01", "31 days from the first night, 2027-02-01"),
    ("", "58 days from the first night, 2027-02-28"),  // It's before sunrise in Denver.
  )
  envisat =
    followed_file.replace("satellite ISS ", if option == "" { "#" } else { "satellite ISS " })
  expect run(envisat, "--elements sets.txt {option}") == 1
  expect Log.lines == [
    "passes: sets.txt: line 7: this set's epoch, 2027-01-01, is {apart}, so Envisat needs a set from nearer that date",
  ]
}

test "the clocks are checked before a set's date" {
  file = followed_file.replace("-105.270", "105.270")
  expect run(file, "--elements sets.txt --from 2027-02-01") == 1
  expect Log.lines.size == 1
    and Log.lines[0].starts_with("passes: yard.txt: line 2: the clocks in America/Denver are more")
}
