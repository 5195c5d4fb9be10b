import random
import ./helpers/samples { edited_set, yard_of }
import ./helpers/values { at, is_near }
import ./skyline { Skyline }

const place = "location 40 -105.5\nzone America/Denver\n"

const station =
  "satellite Space Station phase=4 altitude=420 inclination=51.6 node=-3 epoch=2027-01-01T00:00:00Z"

const no_digits = "a skyline's name can't have a digit in it, but a note can go after #"

fn complaint(text: Str) -> Text {
  _ = yard_of(text) catch Mistake(e) { return "{e.line else 0}: {e.message}" }
  "accepted"
}

test "every line of a file is read" {
  read = yard_of(
    "\u{feff}# Mine\r\n{place}\ndark 12 # deep\nskyline sw 30 old oak\nskyline 10 5\n{station}"
  )
  corners = [
    Corner { azimuth: 10.0, height: 5.0 },
    Corner { azimuth: 225.0, height: 30.0, label: "old oak" },
  ]
  expect read.sky == Sky { site: Site(40.0, -105.5), skyline: Skyline(corners), dark_depth: 12.0 }
  expect read.zone.name() == "America/Denver"

  epoch = F64(at("2027-01-01T00:00:00Z"))
  elements = Elements { altitude: 420.0, inclination: 51.6, node: -3.0, phase: 4.0, epoch }
  expect read.satellites == [Satellite { name: "Space Station", orbit: Orbit(elements) }]
}

test "only the skyline and the darkness may be left out" {
  expect yard_of(place + station).sky.dark_depth == 6.0
  expect complaint("") == "0: there's no location line"
  expect complaint("location 0 0") == "0: there's no zone line"
  expect complaint(place) == "0: there's no satellite line"
}

test "a mistake is reported with its line" {
  expect complaint("\nlocation 91 0") == "2: latitude must be from -90 to 90, not 91"
  expect complaint("location 0 nan") == "1: longitude must be from -180 to 180, not nan"
  expect complaint("location 40 N 105 W") == "1: expected location LATITUDE LONGITUDE"
  expect complaint("zone Mars") == "1: expected a time zone such as Europe/Oslo, not Mars"
  expect complaint("dark -6") == "1: dark must be from 0 to 90, not -6"
  expect complaint("skyline up 5") == "1: direction must be from 0 to 360, not up"
  expect complaint("skyline N 95") == "1: height must be from 0 to 90, not 95"
  expect complaint("skyline N") == "1: expected skyline DIRECTION HEIGHT"
  expect complaint("skyline 0 5 90 20") == "1: {no_digits}"
  expect complaint("tree N 5") == "1: expected location, zone, dark, skyline or satellite, not tree"
}

test "each number is accepted up to the ends of its range, and refused past them" {
  (line, low, high) = each(
    ("location ? 0", -90, 90),
    ("location 0 ?", -180, 180),
    ("dark ?", 0, 90),
    ("skyline ? 0", 0, 360),
    ("skyline 0 ?", 0, 90),
    (station.replace("=420", "=?"), 100, 1_500_000),
    (station.replace("=51.6", "=?"), 0, 180),
    (station.replace("=-3", "=?"), -360, 360),
    (station.replace("phase=4", "phase=?"), -360, 360),
  )

  // A good line leaves only the missing ones to complain of.
  expect complaint(line.replace("?", "{each(low, high)}")).starts_with("0: ")
  wrong = each("{F64(low) - 0.01}", "{F64(high) + 0.01}", "inf", "nan", "5°")
  expect complaint(line.replace("?", wrong)).ends_with("from {low} to {high}, not {wrong}")
}

test "an orbit has to be whole" {
  expect complaint("satellite altitude=420") == "1: expected the satellite's name"
  expect complaint("satellite A altitude=420") == "1: the satellite has no inclination"
  expect complaint("satellite A altitude=420 km") == "1: expected KEY=VALUE, not km"
  expect complaint("{station} tilt=3").ends_with("phase, epoch, not tilt")
  expect complaint(station.replace("420", "42"))
    == "1: altitude must be from 100 to 1500000, not 42"
  expect complaint(station.replace("Z", "")) == "1: expected an epoch such as 2027-01-01T00:00:00Z"
}

test "an epoch's fraction of a second and its offset from UTC aren't dropped" {
  start = at("2027-01-01T00:00:00Z")
  position = yard_of(place + station).satellites[0].orbit.position(start)
  late = yard_of(place + station.replace("00:00:00Z", "02:00:00.75+02:00")).satellites[0].orbit

  // It flies at 7.66 km a second.
  expect is_near((late.position(start) - position).length(), 0.75 * 7.66, 0.01)
}

test "nothing may be given twice" {
  expect complaint(place + place) == "3: location is given twice"
  expect complaint(place + "zone UTC") == "3: zone is given twice"
  expect complaint("dark 6\ndark 6") == "2: dark is given twice"
  expect complaint("{station} node=1") == "1: node is given twice"
  expect complaint("{station}\n{station}") == "2: Space Station is given twice"
}

test "a third height in one direction is refused, however the direction is written" {
  expect complaint("skyline 90 10\nskyline 90 50\nskyline 90 20")
    == "3: direction 90 already has two heights"
  expect complaint("skyline E 10\nskyline 90.0 50\nskyline S 5\nskyline e 20")
    == "4: direction 90 already has two heights"
  expect complaint("skyline N 10\nskyline 360 50\nskyline {each("0", "-0", "360")} 20")
    == "3: direction 0 already has two heights"
}

test "a second corner on a line isn't taken for a name" {
  expect complaint(
    "skyline N 5 {each("20", "E 20", "house 90 20", "house skyline e 20 oak", "oak 2")}"
  ) == "1: {no_digits}"
  expect complaint("{place}{station}\nskyline N 5 {each("oak # 2", "oak ²", "E wing")}")
    == "accepted"
}

test "whatever runs on from a skyline line is refused, and never lost" (name: Text, glue: Text) {
  figure = each(0..10)
  next = each(
    "skyline W {figure}",
    "W {figure}, ridge",
    "{figure}° {figure}°",
    "dark {figure}",
    "satellite B catalog={figure}",
    station.replace("Space", "Other"),
  )

  // After either of these, it would be a line or a note of its own.
  line = "skyline S 8 {name}{glue}{next}".replace("\n", "\r").replace("#", "")
  expect complaint("{place}{station}\n{line}").starts_with("4: ")
}

test "a height in meters or feet isn't taken for degrees" {
  unit = each("m", "M", "meters", "metres", "ft", "ft.", "feet", "Feet,", "yards", "yard", "foot")
  expect complaint("skyline S 8 {unit}{each("", " garage")}")
    == "1: expected a height in degrees above the horizon, not 8 {unit}"
  expect complaint("{place}{station}\nskyline S 8 {each("mast", "mélèze", "In\u{303}igo's")}")
    == "accepted"
}

fn unit_spellings() -> List<Text> {
  var units: List<Text> = ["mm", "cm", "m", "in", "ft", "yd", "yds"]
  units.extend(["inch", "inches", "foot", "feet", "yard", "yards"])
  for prefix in ["milli", "centi", ""] {
    for ending in ["er", "re", "ers", "res"] { units.push("{prefix}met{ending}") }
  }

  units
}

test "a name is refused exactly if its first run of letters is a unit, however that's set off" {
  var rng = random.new(1)
  marks = " !\"$%&'()*+,-./:;<=>?@[\\]^_`\{|}~°–“”（）\u{a0}".char_list()
  for unit in unit_spellings() {
    for _ in 0..40 {
      var before = "", word = "", after = ""
      for _ in 0..rng.below(4) { before.push_char(marks[rng.below(marks.size)]) }
      for letter in unit.bytes {
        word.push_char(Char(if rng.below(2) == 0 { letter } else { letter.upper_ascii() }))
      }

      for _ in 0..rng.below(4) { after.push_char(marks[rng.below(marks.size)]) }
      if not after.is_empty() and rng.below(2) == 0 { after.add("high") }

      start = "{place}{station}\nskyline S 8 {before}"
      expect complaint("{start}{word}{after}").starts_with("4: expected a height in degrees")

      // A letter of any script makes it another word.
      letter = ["x", "é", "ß", "木"][rng.below(4)]
      for other in [word + letter, letter + word, "{letter} {word}"] {
        expect complaint("{start}{other}{after}") == "accepted"
      }
    }
  }
}

// Each of these is a garage from south to west, whose walls would be built back to front.
test "a wall is refused if the order of the lines doesn't say which side is which" {
  (corners, problem) = each(
    // Counterclockwise.
    ("W 5,W 30,S 30,S 5,N 5", "8: this line goes past a full turn"),
    // Clockwise, from the top of one wall around to its foot.
    ("S 30,W 30,W 5,N 5,S 5", "8: the wall at 180 could face either way"),
  )
  lines = corners.split(',').map(corner => "\nskyline {corner}")
  expect complaint(place + station + lines.join("")).starts_with(problem)
}

test "whole things can't be listed in any order, if they have walls" {
  lines = "S 5,S 30,W 30,W 5,E 5,E 20,SE 20,SE 5,N 9".split(',').map(corner => "\nskyline {corner}")
  expect complaint(place + station + lines.join("")).starts_with("12: this line goes past a full")
}

test "360 ends a list that 0 begins, and their wall or a lone house needs no other order" {
  corners = each("0 30,E 30,E 5,W 5,360 5", "W 9,0 30,S 5,E 9,360 5", "200 0,200 60,160 60,160 0")
  lines = corners.split(',').map(corner => "\nskyline {corner}")
  expect complaint(place + station + lines.join("")) == "accepted"
}

// Returns a skyline in clockwise order. With under three directions, it could be read either way.
fn random_outline(edit rng: random.Rng) -> List<Corner> {
  var corners = List<Corner>()
  for degrees in 0..360 by [45, 90, 120][rng.below(3)] {
    for _ in 0..=rng.below(2) {
      corners.push(Corner { azimuth: F64(degrees), height: F64(10 * rng.below(4)) })
    }
  }

  corners
}

test "a skyline is read as it stands or is refused, from any start and going either way" {
  var rng = random.new(1)
  for _ in 0..500 {
    outline = random_outline(edit rng)
    (start, is_clockwise) = (rng.below(outline.size), rng.below(2) == 0)
    var written = outline[start..] + outline[..start]
    if not is_clockwise { written.reverse() }
    lines = written.map(corner => "\nskyline {corner.azimuth} {corner.height}")

    // Only a wall needs the lines to be in an order.
    walls = outline
      .chunks_by(corner => corner.azimuth)
      .filter(pair => pair.size == 2 and pair[0].height != pair[1].height)
    is_clear = if is_clockwise {
      not walls.any(wall => wall[1] == written[0])
    } else {
      walls.is_empty()
    }

    read = yard_of(place + station + lines.join("")) catch _ {
      expect not is_clear
      continue
    }

    for degrees in 1..360 by 5 {
      expect read.sky.skyline.height_at(F64(degrees)) == Skyline(outline).height_at(F64(degrees))
    }
  }
}

// A slow model, in which someone turns clockwise to face each line's direction and height in turn.
// Returns the number of the line that's at fault, or none if the skyline is good.
fn line_at_fault(lines: [(Int, Int)]) -> Int? {
  for at, (direction, _) in lines {
    if lines[..at].count(other => other.0 % 360 == direction % 360) == 2 { return at + 1 }
  }

  var has_wall = false, parted: Int? = none
  for at, (direction, height) in lines {
    if lines[..at].find_where(other => other.0 == direction and other.1 != height)
        is some(partner) {
      has_wall = true
      if partner != at - 1 { parted = parted else (at + 1) }
    }
  }

  if not has_wall { return none }
  var turned = 0
  for at, (direction, _) in lines {
    while (lines[0].0 + turned - direction) % 360 != 0 { turned += 90 }
    if turned > 360 { return at + 1 }
  }

  parted
}

test "every skyline of up to five lines is accepted or blamed as someone who turns would find" {
  choices = [0, 90, 180, 270, 360].flat_map(direction => [(direction, 10), (direction, 30)])
  size = each(1..=5)

  // Swapping the two heights changes nothing, so the first line always has the lower.
  for code in 0..choices.size.pow(size) by 2 {
    lines = List.filled_by(size, at => choices[code / choices.size.pow(at) % choices.size])
    file = lines.map(((direction, height)) => "skyline {direction} {height}\n").join("")

    // A good skyline leaves only the missing lines to complain of.
    _ = parse("yard.txt", file) catch Mistake(e) {
      expect (file, e.line) == (file, line_at_fault(lines))
      continue
    }

    panic("it has no location")
  }
}

type Quarter = Int where 0 <= it <= 4
type Quarters = List<Quarter> where it.size <= 8

test "a skyline is refused exactly if one of its lines would be ignored" (quarters: Quarters) {
  corners = List.filled_by(quarters.size, at => {
    Corner { azimuth: 90.0 * F64(quarters[at]), height: 10.0 }
  })

  // Each line is raised in turn, to see whether that shows between any two of the directions.
  has_effect = List.filled_by(corners.size, at => {
    var raised = copy corners
    raised[at].height = 50.0
    [45.0, 135.0, 225.0, 315.0].any(azimuth => Skyline(raised).height_at(azimuth) > 10.0)
  })

  lines = corners.map(corner => "\nskyline {corner.azimuth} {corner.height}")
  expect (complaint(place + station + lines.join("")) == "accepted") == not has_effect.has(false)
}

test "a stray line is accepted or blamed, and never panics" (keyword: u8, rest: Text) {
  keywords = ["location", "zone", "dark", "skyline", "satellite"]
  answer = complaint("{place}{station}\n{keywords[keyword % 5]} {rest.replace("\n", " ")}")
  expect answer == "accepted" or answer.starts_with("4: ")
}

test "followed satellites mix with hand-written ones, under their owner's names" {
  read = yard_of("{place}satellite My Envisat catalog=27386\n{station}\nsatellite A catalog=25544")
  expect read.satellites.map(one => (one.name, one.set?.line.number))
    == [("My Envisat", 7), ("Space Station", none), ("A", 2)]
}

test "a catalog number's leading zeros don't count, and it may start with a letter" {
  (followed, given) =
    each(("5", "00005"), ("0000005", "    5"), ("A0005", "A0005"), ("0a0005", "A0005"))
  sets = edited_set([(1, 3, given), (2, 3, given)])
  expect yard_of("{place}satellite A catalog={followed}", sets).satellites.size == 1
}

test "a satellite follows one number that a download has, and nothing else" {
  expect complaint("satellite A catalog=2554") == "1: no download has a set for 2554"
  expect complaint("satellite A catalog=25544\nsatellite B catalog=025544")
    == "2: 025544 is followed twice"
  expect complaint("satellite A catalog=25544\nsatellite A catalog=27386") == "2: A is given twice"
  expect complaint("satellite A catalog=25544 catalog=27386") == "1: catalog is given twice"
  expect complaint("satellite A catalog=25544 node=3") == "1: catalog can't be mixed with node"
  expect complaint("{station} catalog=25544") == "1: catalog can't be mixed with altitude"
  expect complaint("satellite A catalogue=25544").starts_with("1: expected catalog or one of")
  wrong = each("", "A", "ISS", "-5", "25544U", "é1")
  expect complaint("satellite A catalog={wrong}")
    == "1: expected a catalog number such as 25544 or A0001, not {wrong}"
}
