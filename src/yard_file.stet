// Reads the file in which the user describes her yard and her satellites.
import time
import tzdata
import unicode
import zone { Zone }
import ./catalog { Catalog, Chosen }
import ./compass
import ./download
import ./earth { Site }
import ./mistake { Mistake }
import ./orbit { Elements, Orbit }
import ./outline { Disorder, Outline, ThirdHeight }
import ./sky { Sky }
import ./skyline { Corner }
import ./yard { Location, Satellite, Yard }

// The end of civil twilight.
const usual_dark_depth = 6.0

type BadLine { message: Text }

table Quantity | low: F64           | high: F64 {
  latitude     | -90.0              | 90.0
  longitude    | -180.0             | 180.0
  dark         | 0.0                | 90.0
  direction    | 0.0                | 360.0
  height       | 0.0                | 90.0
  altitude     | orbit.min_altitude | orbit.max_altitude
  inclination  | 0.0                | 180.0
  node         | -360.0             | 360.0
  phase        | -360.0             | 360.0
}

const orbit_keys = ["altitude", "inclination", "node", "phase", "epoch"]

// After a skyline's height, these would pass for the start of its name.
const length_units = [
  "mm", "millimeter", "millimeters", "millimetre", "millimetres",
  "cm", "centimeter", "centimeters", "centimetre", "centimetres",
  "m", "meter", "meters", "metre", "metres",
  "in", "inch", "inches", "ft", "foot", "feet", "yd", "yds", "yard", "yards",
]

// What the lines so far have said.
type Draft {
  file: Text?,  // What a mistake calls the file, if it needs naming.
  location: Location? = none,
  zone: Zone? = none,
  dark_depth: F64? = none,
  outline: Outline = Outline(),
  satellites: List<Satellite> = [],
  followed: Set<Text> = Set(),  // Catalog numbers.
}

// A mistake names `file` only if a download could be meant instead: because there is one, or
// because the bad line asks for one.
pub fn parse(file: Str, text: Str, sets: Catalog = Catalog([])) -> Yard {
  var draft = Draft { file: if sets.is_empty() { none } else { file } }
  for index, line in text.trim_prefix("\u{feff}").lines() {
    (content, _comment) = line.cut('#')
    words = content.words().list()
    draft.read(words, index + 1, sets) catch BadLine(e) {
      named = if asks_for_download(words) { some("{file}") } else { draft.file }
      fail Mistake { file: named, line: index + 1, message: e.message }
    }
  }

  draft.finish()
}

// The line couldn't be read, so this can't rely on its keyword or on its keys being right.
fn asks_for_download(words: [Str]) -> Bool { words.any(word => word.contains("catalog=")) }

// Checks what no one line can show.
fn Draft.finish(take self) -> Yard {
  if @outline.find_disorder() is some(disorder) { fail @out_of_order(disorder) }
  location = @location else fail @missing("location")
  local_zone = @zone else fail @missing("zone")
  if @satellites.is_empty() { fail @missing("satellite") }
  Yard {
    sky: Sky {
      site: Site(location.latitude, location.longitude),
      skyline: @outline.skyline(),
      dark_depth: @dark_depth else usual_dark_depth,
    },
    location,
    zone: local_zone,
    satellites: @satellites,
  }
}

fn Draft.out_of_order(self, disorder: Disorder) -> Mistake {
  (entry, problem) = match disorder {
    :past_full_turn(entry) => (entry, "this line goes past a full turn")
    :parted_wall(entry) => (entry, "the wall at {entry.corner.azimuth} could face either way")
  }

  Mistake {
    file: @file,
    line: entry.line,
    message: "{problem}, so list the skyline clockwise, once around, with a wall's two lines together",
  }
}

fn Draft.missing(self, keyword: Str) -> Mistake {
  Mistake { file: @file, line: none, message: "there's no {keyword} line" }
}

fn Draft.read(edit self, words: [Str], line: Int, sets: Catalog) {
  keyword = words.first() else return
  rest = words[1..]
  match keyword {
    "location" => {
      [north, east] = rest else fail expected("location LATITUDE LONGITUDE")
      if @location is not none { fail repeated(keyword) }
      (latitude, longitude) = (number(:latitude, north), number(:longitude, east))
      @location = Location { latitude, longitude, file: @file, line }
    }
    "zone" => {
      [name] = rest else fail expected("zone NAME")
      if @zone is not none { fail repeated(keyword) }
      @zone = tzdata.load(name) else fail expected("a time zone such as Europe/Oslo, not {name}")
    }
    "dark" => {
      [depth] = rest else fail expected("dark DEGREES")
      if @dark_depth is not none { fail repeated(keyword) }
      @dark_depth = number(:dark, depth)
    }
    "skyline" => @outline.add(read_corner(rest), line) catch ThirdHeight(e) {
      fail BadLine { message: "direction {e.direction} already has two heights" }
    }
    "satellite" => {
      satellite = @read_satellite(rest, sets)
      if @satellites.any(other => other.name == satellite.name) { fail repeated(satellite.name) }
      @satellites.push(satellite)
    }
    else => fail expected("location, zone, dark, skyline or satellite, not {keyword}")
  }
}

fn read_corner(words: [Str]) -> Corner {
  [direction, height, ..] = words else fail expected("skyline DIRECTION HEIGHT")

  if find_unit(words[2..]) is some(unit) {
    fail expected("a height in degrees above the horizon, not {height} {unit}")
  }

  // Every corner and every satellite has a digit, so this keeps them from passing for a name.
  label = words[2..].join(" ")
  if label.bytes.any(u8.is_digit) {
    fail BadLine { message: "a skyline's name can't have a digit in it, but a note can go after #" }
  }

  Corner {
    azimuth: compass.from_name(direction) else number(:direction, direction),
    height: number(:height, height),
    label,
  }
}

// If the name's first run of letters is a unit, returns the word that it's in.
fn find_unit(name: [Str]) -> Str? {
  for word in name {
    composed = unicode.nfc(word)  // An accent that's typed apart mustn't end the run.
    runs = unicode.split_where(composed, char => not unicode.is_letter(char))
    if runs.first_where(run => not run.is_empty()) is some(first) {
      return if length_units.has(first.lower_ascii()) { word } else { none }
    }
  }

  none
}

fn Draft.read_satellite(edit self, words: [Str], sets: Catalog) -> Satellite {
  name_size = words.find_where(word => word.has('=')) else words.size
  if name_size == 0 { fail expected("the satellite's name") }

  var values = Map<Text, Text>()
  for word in words[name_size..] {
    (key, some(value)) = word.cut('=') else fail expected("KEY=VALUE, not {word}")
    if key != "catalog" and not orbit_keys.has(key) {
      // Once it has one of an orbit's keys, `catalog` would be a mistake too.
      choices = if values.is_empty() { "catalog or one of" } else { "one of" }
      fail expected("{choices} {orbit_keys.join(", ")}, not {key}")
    }

    if values.has(key) { fail repeated(key) }
    values[key] = value
  }

  name = words[..name_size].join(" ")
  catalog_number = values.get("catalog") else return Satellite { name, orbit: read_orbit(values) }
  if orbit_keys.first_where(key => values.has(key)) is some(other) {
    fail BadLine { message: "catalog can't be mixed with {other}" }
  }

  set = @follow(catalog_number, sets)
  Satellite { name, orbit: Orbit(set.figures.elements()), set }
}

fn Draft.follow(edit self, written: Str, sets: Catalog) -> Chosen {
  plain = download.plain_number(written)
  digits = if plain.get(0) is some(first) and first.is_letter() { plain[1..] } else { plain[..] }
  if digits.is_empty() or not digits.bytes.all(u8.is_digit) {
    fail expected("a catalog number such as 25544 or A0001, not {written}")
  }

  if not @followed.add(plain) { fail BadLine { message: "{written} is followed twice" } }
  hint = if sets.is_empty() { ", so name one with --elements" } else { "" }
  sets.choose(plain) else fail BadLine { message: "no download has a set for {written}{hint}" }
}

fn read_orbit(values: Map<Text, Text>) -> Orbit {
  if orbit_keys.first_where(key => not values.has(key)) is some(absent) {
    fail BadLine { message: "the satellite has no {absent}" }
  }

  epoch = time.parse(values["epoch"]) else fail expected("an epoch such as 2027-01-01T00:00:00Z")
  elements = Elements {
    altitude: number(:altitude, values["altitude"]),
    inclination: number(:inclination, values["inclination"]),
    node: number(:node, values["node"]),
    phase: number(:phase, values["phase"]),
    epoch: F64(epoch.micros()) / 1_000_000.0,
  }

  Orbit(elements)
}

fn number(quantity: Quantity, word: Str) -> F64 {
  if word.to_float() is some(value) and quantity.low <= value <= quantity.high { return value }
  fail BadLine {
    message: "{quantity.name} must be from {quantity.low} to {quantity.high}, not {word}",
  }
}

fn expected(what: Str) -> BadLine { BadLine { message: "expected {what}" } }

fn repeated(what: Str) -> BadLine { BadLine { message: "{what} is given twice" } }
