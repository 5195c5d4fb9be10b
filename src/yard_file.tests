import random
import ./helpers/samples { backyard_file, edited_set, january_15, with_lines, yard_of }
import ./helpers/values { at, is_near }
import ./main { one_night, refusal }
import ./skyline { Skyline }

pub const place = "location 40 -105.5\nzone America/Denver\n"

pub const station =
  "satellite Space Station phase=4 altitude=420 inclination=51.6 node=-3 epoch=2027-01-01T00:00:00Z"

const no_digits = "a skyline's name can't have a digit in it, but a note can go after #"

pub fn complaint(text: Str) -> Text {
  _ = yard_of(text) catch Mistake(e) { return "{e.line else 0}: {e.message}" }
  "accepted"
}

test "every line of a file is read" {
  read = yard_of(
    "\u{feff}# Mine\r\n{place}\ndark 12 # deep\nskyline sw 30 old oak\nskyline 10 5\n{station}"
  )
  corners = [
    Corner { azimuth: 10.0, height: 5.0 },
    Corner { azimuth: 225.0, height: 30.0, label: "old oak" },
  ]
  expect read.sky == Sky { site: Site(40.0, -105.5), skyline: Skyline(corners), dark_depth: 12.0 }
  expect read.zone.name() == "America/Denver"

  epoch = F64(at("2027-01-01T00:00:00Z"))
  elements = Elements { altitude: 420.0, inclination: 51.6, node: -3.0, phase: 4.0, epoch }
  expect read.satellites == [Satellite { name: "Space Station", orbit: Orbit(elements) }]
}

test "only the skyline and the darkness may be left out" {
  expect yard_of(place + station).sky.dark_depth == 6.0
  expect complaint("") == "0: there's no location line"
  expect complaint("location 0 0") == "0: there's no zone line"
  expect complaint(place) == "0: there's no satellite line"
}

test "a mistake is reported with its line" {
  expect complaint("\nlocation 91 0") == "2: latitude must be from -90 to 90, not 91"
  expect complaint("location 0 nan") == "1: longitude must be from -180 to 180, not nan"
  expect complaint("location 40 N 105 W") == "1: expected location LATITUDE LONGITUDE"
  expect complaint("zone Mars") == "1: expected a time zone such as Europe/Oslo, not Mars"
  expect complaint("dark -6") == "1: dark must be from 0 to 90, not -6"
  expect complaint("skyline up 5") == "1: direction must be from 0 to 360, not up"
  expect complaint("skyline N 95") == "1: height must be from 0 to 90, not 95"
  expect complaint("skyline N") == "1: expected skyline DIRECTION HEIGHT"
  expect complaint("skyline 0 5 90 20") == "1: {no_digits}"
  expect complaint("tree N 5") == "1: expected location, zone, dark, skyline or satellite, not tree"
}

test "each number is accepted up to the ends of its range, and refused past them" {
  (line, low, high) = each(
    ("location ? 0", -90, 90),
    ("location 0 ?", -180, 180),
    ("dark ?", 0, 90),
    ("skyline ? 0", 0, 360),
    ("skyline 0 ?", 0, 90),
    (station.replace("=420", "=?"), 100, 1_500_000),
    (station.replace("=51.6", "=?"), 0, 180),
    (station.replace("=-3", "=?"), -360, 360),
    (station.replace("phase=4", "phase=?"), -360, 360),
  )

  // A good line leaves only the missing ones to complain of.
  expect complaint(line.replace("?", "{each(low, high)}")).starts_with("0: ")
  wrong = each("{F64(low) - 0.01}", "{F64(high) + 0.01}", "inf", "nan", "5°")
  expect complaint(line.replace("?", wrong)).ends_with("from {low} to {high}, not {wrong}")
}

test "an orbit has to be whole" {
  expect complaint("satellite altitude=420") == "1: expected the satellite's name"
  expect complaint("satellite A altitude=420") == "1: the satellite has no inclination"
  expect complaint("satellite A altitude=420 km") == "1: expected KEY=VALUE, not km"
  expect complaint("{station} tilt=3").ends_with("phase, epoch, not tilt")
  expect complaint(station.replace("420", "42"))
    == "1: altitude must be from 100 to 1500000, not 42"
  expect complaint(station.replace("Z", "")) == "1: expected an epoch such as 2027-01-01T00:00:00Z"
}

test "an epoch's fraction of a second and its offset from UTC aren't dropped" {
  start = at("2027-01-01T00:00:00Z")
  position = yard_of(place + station).satellites[0].orbit.position(start)
  late = yard_of(place + station.replace("00:00:00Z", "02:00:00.75+02:00")).satellites[0].orbit

  // It flies at 7.66 km a second.
  expect is_near((late.position(start) - position).length(), 0.75 * 7.66, 0.01)
}

test "nothing may be given twice" {
  expect complaint(place + place) == "3: location is given twice"
  expect complaint(place + "zone UTC") == "3: zone is given twice"
  expect complaint("dark 6\ndark 6") == "2: dark is given twice"
  expect complaint("{station} node=1") == "1: node is given twice"
  expect complaint("{station}\n{station}") == "2: Space Station is given twice"
}

test "a corner, a satellite or any other figure is refused in a skyline's name" with main {
  (first, last, text) = each(
    (20, 21, "skyline 232 24 262° 35° garage"),
    (20, 21, "skyline 232 24 garage W 35, ridge"),
    (25, 28, "skyline 320 28 house{backyard_file.lines()[27]}"),
    (18, 18, "skyline 152 7 oak 2"),
    (7, 7, "skyline N 5 20"),
    (7, 7, "skyline N 5 E 20"),
    (7, 7, "skyline N 5 house 90 20"),
    (7, 7, "skyline N 5 house skyline e 20 oak"),
  )
  expect refusal(with_lines(backyard_file, first, last, [text]))
    == "passes: line {first}: {no_digits}"
}

test "a note or a satellite may have digits, and a name may start like a corner" with main {
  name = each("oak # 2, 8 ft", "oak # 2", "oak ²", "E wing")
  file = with_lines(backyard_file, 18, 18, ["skyline 152 7 {name}"]).replace("ISS", "NOAA 19")
  expect one_night(file) == january_15.replace("ISS", "NOAA 19")
}

test "whatever runs on from a skyline line is refused, and never lost" (name: Text, glue: Text) {
  figure = each(0..10)
  next = each(
    "skyline W {figure}",
    "W {figure}, ridge",
    "{figure}° {figure}°",
    "dark {figure}",
    "satellite B catalog={figure}",
    station.replace("Space", "Other"),
  )

  // After either of these, it would be a line or a note of its own.
  line = "skyline S 8 {name}{glue}{next}".replace("\n", "\r").replace("#", "")
  expect complaint("{place}{station}\n{line}").starts_with("4: ")
}

test "a length is refused as a height" with main {
  length = each(
    "90 cm",
    "90 centimetres",
    "72 inches",
    "72 in",
    "3 yard",
    "8 yard",
    "8 yards",
    "8 m",
    "8 M",
    "8 meters",
    "8 metres",
    "8 m:",
    "8 [m]",
    "8 ft",
    "8 ft.",
    "8 ft-high",
    "8 foot",
    "8 Foot",
    "8 feet",
    "8 Feet,",
  )
  name = each("", " garage", " wall", " fence", " hedge")
  expect refusal(with_lines(backyard_file, 18, 18, ["skyline 152 {length}{name}"]))
    == "passes: line 18: expected a height in degrees above the horizon, not {length}"
}

test "a name may start like a unit, or have one later on" with main {
  name = each("mast", "inn", "footpath", "hill foot", "mélèze", "In\u{303}igo's")
  expect one_night(with_lines(backyard_file, 18, 18, ["skyline 152 7 {name}"])) == january_15
}

fn unit_spellings() -> List<Text> {
  var units: List<Text> = ["mm", "cm", "m", "in", "ft", "yd", "yds"]
  units.extend(["inch", "inches", "foot", "feet", "yard", "yards"])
  for prefix in ["milli", "centi", ""] {
    for ending in ["er", "re", "ers", "res"] { units.push("{prefix}met{ending}") }
  }

  units
}

test "a name is refused exactly if its first run of letters is a unit, however that's set off" {
  var rng = random.new(1)
  marks = " !\"$%&'()*+,-./:;<=>?@[\\]^_`\{|}~°–“”（）\u{a0}".char_list()
  for unit in unit_spellings() {
    for _ in 0..40 {
      var before = "", word = "", after = ""
      for _ in 0..rng.below(4) { before.push_char(marks[rng.below(marks.size)]) }
      for letter in unit.bytes {
        word.push_char(Char(if rng.below(2) == 0 { letter } else { letter.upper_ascii() }))
      }

      for _ in 0..rng.below(4) { after.push_char(marks[rng.below(marks.size)]) }
      if not after.is_empty() and rng.below(2) == 0 { after.add("high") }

      start = "{place}{station}\nskyline S 8 {before}"
      expect complaint("{start}{word}{after}").starts_with("4: expected a height in degrees")

      // A letter of any script makes it another word.
      letter = ["x", "é", "ß", "木"][rng.below(4)]
      for other in [word + letter, letter + word, "{letter} {word}"] {
        expect complaint("{start}{other}{after}") == "accepted"
      }
    }
  }
}

test "a stray line is accepted or blamed, and never panics" (keyword: u8, rest: Text) {
  keywords = ["location", "zone", "dark", "skyline", "satellite"]
  answer = complaint("{place}{station}\n{keywords[keyword % 5]} {rest.replace("\n", " ")}")
  expect answer == "accepted" or answer.starts_with("4: ")
}

test "followed satellites mix with hand-written ones, under their owner's names" {
  read = yard_of("{place}satellite My Envisat catalog=27386\n{station}\nsatellite A catalog=25544")
  expect read.satellites.map(one => (one.name, one.set?.line.number))
    == [("My Envisat", 7), ("Space Station", none), ("A", 2)]
}

test "a catalog number's leading zeros don't count, and it may start with a letter" {
  (followed, given) =
    each(("5", "00005"), ("0000005", "    5"), ("A0005", "A0005"), ("0a0005", "A0005"))
  sets = edited_set([(1, 3, given), (2, 3, given)])
  expect yard_of("{place}satellite A catalog={followed}", sets).satellites.size == 1
}

test "a satellite follows one number that a download has, and nothing else" {
  expect complaint("satellite A catalog=2554") == "1: no download has a set for 2554"
  expect complaint("satellite A catalog=25544\nsatellite B catalog=025544")
    == "2: 025544 is followed twice"
  expect complaint("satellite A catalog=25544\nsatellite A catalog=27386") == "2: A is given twice"
  expect complaint("satellite A catalog=25544 catalog=27386") == "1: catalog is given twice"
  expect complaint("satellite A catalog=25544 node=3") == "1: catalog can't be mixed with node"
  expect complaint("{station} catalog=25544") == "1: catalog can't be mixed with altitude"
  expect complaint("satellite A catalogue=25544").starts_with("1: expected catalog or one of")
  wrong = each("", "A", "ISS", "-5", "25544U", "é1")
  expect complaint("satellite A catalog={wrong}")
    == "1: expected a catalog number such as 25544 or A0001, not {wrong}"
}

test "a bad line is reported first, then the skyline's order, a missing line, and the clocks"
    with main {
  (zone_line, added, message) = each(
    ("#", "skyline 180 7\ndark 6", "line 32: dark is given twice"),
    ("#", "skyline 180 7", "line 31: this line goes past a full turn,"),
    ("#", "", "there's no zone line"),
    ("zone America/Denver", "", "line 2: the clocks in America/Denver are more than 4 hours"),
  )
  file = with_lines(backyard_file, 2, 3, ["location 40.015 105.270", zone_line])
  expect refusal("{file}\n{added}").starts_with("passes: {message}")
}

test "with no download, the yard's file is named just if the bad line asks for one" with main {
  (line, message) = each(
    ("satellite Hubble catalog=HST", "yard.txt: line 31: expected a catalog number"),
    ("satelite Hubble catalog=20580", "yard.txt: line 31: expected location, zone,"),
    ("skyline 180 7 catalog=", "line 31: this line goes past a full turn"),  // It was read.
    ("satellite Hubble # catalog=20580", "line 31: the satellite has no altitude"),
  )
  expect refusal(backyard_file + line).starts_with("passes: {message}")
}
