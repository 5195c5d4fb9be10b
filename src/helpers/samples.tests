// The yards and downloads that tests share.
import time
import ../catalog { Catalog }
import ../download
import ../earth { Site }
import ../month { Month }
import ../orbit { Elements, Orbit }
import ../sky { Sky, Track }
import ../skyline { Corner, Skyline }
import ../yard { Yard }
import ../yard_file
import ./values { at }

pub const backyard_file: Str = embed "../../examples/backyard.txt"
pub const followed_file: Str = embed "../../examples/followed.txt"
pub const sets_file: Str = embed "../../examples/sets.txt"

// The example's list for the nights of 15 and 16 January 2027.
pub const january_15 = """
  Night of Fri 15 Jan
    18:02:43–18:03:22  NW  10° to NW  15°  ISS
    18:05:04–18:06:47  NNW 35° to ENE 39°  ISS
    05:40:14–05:41:35  SSW 11° to S    7°  Tiangong

  """

pub const january_16 = """
  Night of Sat 16 Jan
    18:54:38–18:56:38  WSW 30° to S   23°  ISS
    20:22:24–20:23:10  NW  18° to NW  14°  Envisat

  """

// Returns the example's file, with its yard somewhere else.
pub fn moved(location: Str, zone_name: Str) -> Text {
  backyard_file.replace("40.015 -105.270", location).replace("America/Denver", zone_name)
}

// Returns `file` with `lines` in place of those that are numbered from `first` to `last`.
pub fn with_lines(file: Str, first: Int, last: Int, lines: [Str]) -> Text {
  all = file.lines()
  (all[..first - 1] + lines + all[last..]).join("\n")
}

// A yard with a 20° fence, and a satellite that's overhead as 20 March 2027 ends.
pub const midnight_file = """
  location 0 0
  zone UTC
  skyline N 20 fence
  satellite Owl altitude=500 inclination=0 node=178.2883 phase=0 epoch=2027-03-21T00:00:00Z
  """

// The same yard, under a geostationary satellite.
pub const parked_file = midnight_file.replace("altitude=500", "altitude=35788")

// The example's yard, under a satellite whose passes last some 40 minutes.
pub const high_file = backyard_file.cut_text("satellite ISS").0
  + "satellite High altitude=3000 inclination=60 node=0 phase=0 epoch=2027-01-01T00:00:00Z"

// A yard in London, under a satellite that's up as the clocks go back on 31 October 2027.
pub const london_file = """
  location 51.5 -0.1
  zone Europe/London
  skyline N 20
  satellite High altitude=3000 inclination=70 node=0 phase=300 epoch=2027-10-31T00:00:00Z
  """

// A satellite as far away as the Moon, over London.
pub const far_file = """
  location 51.5 0
  zone UTC
  satellite Far altitude=384000 inclination=55 node=100 phase=40 epoch=2027-01-01T00:00:00Z
  """

// From passes of ten minutes to ones of several days.
pub fn crowded_yard(place: Str, zone_name: Str) -> Text {
  var file = "location {place}\nzone {zone_name}\nskyline N 20\nskyline S 5\n"
  for number, altitude in [700, 900, 1200, 1500, 2000, 3000, 3000, 5000, 8000, 20_200, 200_000] {
    file.add("satellite S{number} altitude={altitude} inclination={55 + 4 * number} ")
    file.add("node={number * 53 % 360} phase={number * 71 % 360} epoch=2027-01-01T00:00:00Z\n")
  }

  file
}

// Returns a set's line with its last column put right.
pub fn with_checksum(line: Str) -> Text {
  start = line[..line.size - 1]
  var total = start.count("-")
  for digit in 1..=9 { total += digit * start.count("{digit}") }
  "{start}{total % 10}"
}

// Returns the example's first set, with each text written over it at a line and a column.
pub fn edited_set(edits: [(Int, Int, Str)]) -> Text {
  var lines = sets_file.lines()[1..3].map(line => "{line}")
  for (number, column, text) in edits {
    line = lines[number - 1]
    lines[number - 1] = "{line[..column - 1]}{text}{line[column - 1 + text.size..]}"
  }

  lines.map(line => with_checksum(line) + "\n").join("")
}

pub fn yard_of(file: Str, sets: Str = sets_file) -> Yard {
  yard_file.parse("yard.txt", file, Catalog(download.parse("sets.txt", sets)))
}

pub fn month_of(file: Str, first: Str, sets: Str = sets_file) -> Month {
  Month(yard_of(file, sets), time.Date.parse(first) else panic("not a date: {first}"))
}

// A satellite that follows the equator, and is straight over a yard at 0° north, 0° east at `when`.
pub fn overhead_at(when: Str, fence: F64 = 0.0, altitude: F64 = 500.0) -> Track {
  epoch = at(when)
  node = earth.sidereal_angle(epoch).to_degrees()
  Track {
    sky: Sky {
      site: Site(0.0, 0.0),
      skyline: Skyline([Corner { azimuth: 0.0, height: fence }]),
      dark_depth: 6.0,
    },
    orbit: Orbit(Elements { altitude, inclination: 0.0, node, phase: 0.0, epoch: F64(epoch) }),
  }
}
