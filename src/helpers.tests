import colors { ColorSupport }
import random
import time
import extra/tui { Color, Run, Style }
import ./catalog { Catalog }
import ./clock { Span, day }
import ./download
import ./earth { Site }
import ./month { Month }
import ./orbit { Elements, Orbit }
import ./sky { Sight, Sky, Track }
import ./skyline { Corner, Skyline }
import ./yard { Yard }

// Returns the second that an RFC 3339 time names.
pub fn at(text: Str) -> Int {
  (time.parse(text) else panic("not a time: {text}")).seconds()
}

pub fn is_near(value: F64, expected: F64, tolerance: F64 = 0.000001) -> Bool {
  (value - expected).abs() <= tolerance
}

// A satellite that follows the equator, and is straight over a yard at 0° north, 0° east at `when`.
pub fn overhead_at(when: Str, fence: F64 = 0.0, altitude: F64 = 500.0) -> Track {
  epoch = at(when)
  node = earth.sidereal_angle(epoch).to_degrees()
  Track {
    sky: Sky {
      site: Site(0.0, 0.0),
      skyline: Skyline([Corner { azimuth: 0.0, height: fence }]),
      dark_depth: 6.0,
    },
    orbit: Orbit(Elements { altitude, inclination: 0.0, node, phase: 0.0, epoch: F64(epoch) }),
  }
}

// These are the ranges that a yard's file may give.
pub type Latitude = Int where -90 <= it <= 90
pub type Longitude = Int where -180 <= it <= 180
pub type Altitude = Int where 100 <= it <= 1_500_000
pub type HalfTurn = Int where 0 <= it <= 180
pub type Turn = Int where -360 <= it <= 360

// The figures that a set may give for drag, in units of their last digit.
pub type Drag = Int where -500_000 <= it <= 500_000

// The seconds from a set's epoch that a month's search can reach.
pub type WithinReach = Int where -33 * 86_400 <= it <= 64 * 86_400

// Any second in the years 0 to 9999.
const first_second = -62_167_219_200
const last_second = 253_402_300_799
pub type Second = Int where first_second <= it <= last_second

// Whole numbers from which a test can generate any satellite over any yard.
pub data AnyTrack {
  latitude: Latitude,
  longitude: Longitude,
  altitude: Altitude,
  inclination: HalfTurn,
  node: Turn,
  phase: Turn,
  epoch: Second,
}

// Generated values favor small numbers and the ends of ranges. These are spread evenly instead,
// with as many orbits below 1,000 km as above 150,000.
pub fn AnyTrack.random(edit rng: random.Rng) -> AnyTrack {
  AnyTrack {
    latitude: rng.below(181) - 90,
    longitude: rng.below(361) - 180,
    altitude: (100.0 * F64(15_000).pow(rng.float())).to_int() else panic("it's finite"),
    inclination: rng.below(181),
    node: rng.below(721) - 360,
    phase: rng.below(721) - 360,
    epoch: random_second(edit rng),
  }
}

pub fn random_second(edit rng: random.Rng) -> Second {
  first_second + rng.below(last_second - first_second)
}

pub fn AnyTrack.elements(self) -> Elements {
  Elements {
    altitude: F64(@altitude),
    inclination: F64(@inclination),
    node: F64(@node),
    phase: F64(@phase),
    epoch: F64(@epoch),
  }
}

pub fn AnyTrack.track(self, drag: F64 = 0.0) -> Track {
  slope = Skyline([Corner { azimuth: 0.0, height: 40.0 }, Corner { azimuth: 180.0, height: 0.0 }])
  Track {
    sky: Sky { site: Site(F64(@latitude), F64(@longitude)), skyline: slope, dark_depth: 6.0 },
    orbit: Orbit(Elements { ..@elements(), drag }),
  }
}

pub const backyard_file: Str = embed "../examples/backyard.txt"

pub const followed_file: Str = embed "../examples/followed.txt"
pub const sets_file: Str = embed "../examples/sets.txt"

// Returns a set's line with its last column put right.
pub fn with_checksum(line: Str) -> Text {
  start = line[..line.size - 1]
  var total = start.count("-")
  for digit in 1..=9 { total += digit * start.count("{digit}") }
  "{start}{total % 10}"
}

// Returns the example's first set, with each text written over it at a line and a column.
pub fn edited_set(edits: [(Int, Int, Str)]) -> Text {
  var lines = sets_file.lines()[1..3].map(line => "{line}")
  for (number, column, text) in edits {
    line = lines[number - 1]
    lines[number - 1] = "{line[..column - 1]}{text}{line[column - 1 + text.size..]}"
  }

  lines.map(line => with_checksum(line) + "\n").join("")
}

// A yard with a 20° fence, and a satellite that's overhead as 20 March 2027 ends.
pub const midnight_file = """
  location 0 0
  zone UTC
  skyline N 20 fence
  satellite Owl altitude=500 inclination=0 node=178.2883 phase=0 epoch=2027-03-21T00:00:00Z
  """

// The same yard, under a geostationary satellite.
pub const parked_file = midnight_file.replace("altitude=500", "altitude=35788")

// The example's yard, under a satellite whose passes last some 40 minutes.
pub const high_file = backyard_file.cut_text("satellite ISS").0
  + "satellite High altitude=3000 inclination=60 node=0 phase=0 epoch=2027-01-01T00:00:00Z"

// From passes of ten minutes to ones of several days.
pub fn crowded_yard(place: Str, zone_name: Str) -> Text {
  var file = "location {place}\nzone {zone_name}\nskyline N 20\nskyline S 5\n"
  for number, altitude in [700, 900, 1200, 1500, 2000, 3000, 3000, 5000, 8000, 20_200, 200_000] {
    file.add("satellite S{number} altitude={altitude} inclination={55 + 4 * number} ")
    file.add("node={number * 53 % 360} phase={number * 71 % 360} epoch=2027-01-01T00:00:00Z\n")
  }

  file
}

pub fn yard_of(file: Str, sets: Str = sets_file) -> Yard {
  yard.parse(file, Catalog(download.parse("sets.txt", sets)))
}

pub fn month_of(file: Str, first: Str, sets: Str = sets_file) -> Month {
  Month(yard_of(file, sets), time.Date.parse(first) else panic("not a date: {first}"))
}

// Returns the example's file, with its yard somewhere else.
pub fn moved(location: Str, zone_name: Str) -> Text {
  backyard_file.replace("40.015 -105.270", location).replace("America/Denver", zone_name)
}

// Returns the seconds that a mark such as -1h30m says to add. No mark says to add nothing.
pub fn read_amount(mark: Str) -> Int {
  var total = 0, number = 0
  for letter in mark.trim_chars(ascii_set("+-")).bytes {
    if letter.to_digit(10) is some(digit) {
      number = 10 * number + digit
    } else {
      unit = "hms".find(letter) else panic("{mark} isn't an amount")
      (total, number) = (total + number * [3600, 60, 1][unit], 0)
    }
  }

  expect number == 0 and (total == 0) == mark.is_empty()
  expect mark.is_empty() or mark[0] is '+' | '-'
  if mark.starts_with("-") { -total } else { total }
}

const weekdays = ["Mon", "Tue", "Wed", "Thu", "Fri", "Sat", "Sun"]

// A time as it's written. One that follows a dash is the end of a range.
pub data Written { weekday: Text?, time: Text, zone: Text?, is_end: Bool }

pub fn find_times(text: Str) -> List<Written> {
  words =
    text.replace("–", " – ").replace(",", " , ").replace("  ", " , ").words().map(word => "{word}")
  var found = List<Written>()
  for at, word in words {
    if word.size != 8 or word.count(":") != 2 { continue }
    has_weekday = words.get(at - 1).map(before => weekdays.has(before)) else false
    found.push(Written {
      weekday: if has_weekday { words[at - 1] } else { none },
      time: word,
      zone: if words.get(at + 1) is some(after) and after[0] is 'A'..='Z' | '+' | '-' {
        after
      } else {
        none
      },
      is_end: words.get(at - if has_weekday { 2 } else { 1 }) == "–",
    })
  }

  found
}

// Returns every second that it could stand for. With no weekday, that's one of `night`.
pub fn Written.meanings(self, home: Yard, night: Span) -> List<Int> {
  in_day = (time.parse("1970-01-01T{@time}Z") else panic("{@time} isn't a time")).seconds()
  var seconds = Set<Int>()
  offsets = [night.start - 2 * day, night.end + 2 * day].map(
    second => home.zone.offset_at(Moment.from_seconds(second)).seconds
  )
  midnight = night.start - night.start.floor_mod(day)
  for second in [-2, -1, 0, 1, 2, 3].flat_map(
    days => offsets.map(offset => midnight + days * day + in_day - offset)
  ) {
    is_right_day = if @weekday is some(name) {
      home.format("%a", second) == name
    } else {
      night.has(if @is_end { second - 1 } else { second })
    }

    if is_right_day and home.format("%T", second) == @time and @fits_zone(home, second) {
      _ = seconds.add(second)
    }
  }

  seconds.keys()
}

fn Written.fits_zone(self, home: Yard, second: Int) -> Bool {
  name = @zone else return true
  offset = home.zone.offset_at(Moment.from_seconds(second))
  if name.strip_prefix("UTC") is some(amount) {
    read_amount(amount) == offset.seconds
  } else {
    name == offset.name
  }
}

// Whether a terminal that has just these colors can tell the two apart.
pub fn look_different(one: Color, other: Color, support: ColorSupport) -> Bool {
  sent =
    [one, other].map(color => tui.format_runs([Run { text: "x", style: Style { color } }], support))
  sent[0] != sent[1]
}

// A pass as it's noted by someone who watches every second. `changes` runs from its rise to its
// set, and `sights` has its look from each of those to the next.
pub data Watched { satellite: Size, changes: List<Int> = [], sights: List<Sight> = [] }

pub fn Watched.is_up_during(self, hours: Span) -> Bool {
  @changes[0] < hours.end and hours.start < @changes[@sights.size]
}

// A slow model of the search, with no leaps. Returns the passes in the order that they rise.
pub fn watch(home: Yard, window: Span) -> List<Watched> {
  var watched = List<Watched>()
  for satellite in 0..home.satellites.size {
    track = home.track(satellite)
    var pass = Watched { satellite }, before: Sight? = none
    for second in window.start..=window.end {
      sight = if second < window.end { track.sight(second) } else { none }
      if sight == before { continue }
      before = sight
      pass.changes.push(second)
      if sight is some(look) {
        pass.sights.push(look)
      } else {
        watched.push(replace(edit pass, Watched { satellite }))
      }
    }
  }

  watched.sorted_by(pass => pass.changes[0])
}
