// Reads the orbit that an element set gives.
import time { Date }
import ./clock
import ./download { ElementSet, Line }
import ./mistake { Mistake }
import ./orbit { Elements }

const micros_a_day = 1_000_000 * clock.day

// Any orbit is flown as a circle, which only suits one that's nearly round.
const max_eccentricity = 0.01

// What a set says of its orbit. The angles are in degrees, and the mean motion is in turns a day.
pub data Figures {
  epoch: Moment,
  drag: F64,
  inclination: F64,
  node: F64,
  eccentricity: F64,
  perigee: F64,
  anomaly: F64,
  motion: F64,
}

table Field   | title: Str            | first: Int | last: Int | low: F64   | high: F64 {
  drag        | "drag figure"         | 34         | 43        | -0.005     | 0.005
  inclination | "inclination"         | 9          | 16        | 0.0        | 180.0
  node        | "node"                | 18         | 25        | 0.0        | 360.0
  perigee     | "argument of perigee" | 35         | 42        | 0.0        | 360.0
  anomaly     | "mean anomaly"        | 44         | 51        | 0.0        | 360.0
  motion      | "mean motion"         | 53         | 63        | 0.00000001 | 99.99999999
}

const decimal_marks = ascii_set("0123456789+-.")
const figure_marks = ascii_set("0123456789+-. ")

// Fails unless each field can be read and the orbit is one that can be followed.
pub fn Figures.new(set: ElementSet) -> Figures {
  claim if succeeds { epoch(set) == result.epoch and result.is_suitable() }

  figures = Figures {
    epoch: checked_epoch(set),
    drag: number(set.first, :drag),
    inclination: number(set.second, :inclination),
    node: number(set.second, :node),
    eccentricity: eccentricity(set.second),
    perigee: number(set.second, :perigee),
    anomaly: number(set.second, :anomaly),
    motion: number(set.second, :motion),
  }

  check_unused(set.first, 44)
  check_unused(set.second, 64)

  altitude = figures.elements().altitude
  if not (orbit.min_altitude <= altitude <= orbit.max_altitude) {
    fail set.second.mistake(
      "the altitude must be from {orbit.min_altitude} to {orbit.max_altitude}, not {altitude.to_fixed(3)}"
    )
  }

  figures
}

// The limits, in the owner's own numbers.
pub spec fn Figures.is_suitable(self) -> Bool {
  @eccentricity <= 0.01
    and -0.005 <= @drag <= 0.005
    and 0.0 <= @inclination <= 180.0
    and 100.0 <= @elements().altitude <= 1_500_000.0
}

pub fn Figures.elements(self) -> Elements {
  Elements {
    altitude: orbit.altitude_for(@motion, @inclination),
    inclination: @inclination,
    node: @node,
    phase: @perigee + @anomaly,
    epoch: F64(@epoch.micros()) / 1_000_000.0,
    drag: @drag,
  }
}

// Returns none if it can't be read. A day that isn't in its year is counted on into another.
pub fn epoch(set: ElementSet) -> Moment? {
  new_year = (try Date.of(try year(set.first), 1, 1)).start_of_day()
  day = try decimal(set.first.columns(21, 32).trim_start())
  micros = try ((day - 1.0) * F64(micros_a_day)).round().to_int()
  Moment.checked_from_micros(try new_year.micros().checked_add(micros))
}

fn year(line: Line) -> Int? {
  digits = try (try field(line, 19, 20)).parse_digits(10)
  digits + if digits >= 57 { 1900 } else { 2000 }
}

fn checked_epoch(set: ElementSet) -> Moment {
  moment = epoch(set) else fail unreadable_epoch(set)
  if time.date(moment).year != year(set.first) {
    fail set.first.mistake("the epoch's day, {shown(set.first, 21, 32)}, isn't in its year")
  }

  moment
}

pub fn unreadable_epoch(set: ElementSet) -> Mistake { unreadable(set.first, "epoch", 19, 32) }

fn number(line: Line, wanted: Field) -> F64 {
  (first, last) = (wanted.first, wanted.last)
  text = field(line, first, last) else fail unreadable(line, wanted.title, first, last)
  value = decimal(text) else fail unreadable(line, wanted.title, first, last)
  if wanted.low <= value <= wanted.high { return value }
  fail line.mistake(
    "the {wanted.title} must be from {wanted.low} to {wanted.high}, not {shown(line, first, last)}"
  )
}

// Its seven digits follow a decimal point that isn't written.
fn eccentricity(line: Line) -> F64 {
  digits = field(line, 27, 33)?.parse_digits(10) else fail unreadable(line, "eccentricity", 27, 33)
  value = F64(digits) / 10_000_000.0
  if value <= max_eccentricity { return value }
  fail line.mistake(
    "the eccentricity is {value}, and an orbit can't be followed if that's over {max_eccentricity}"
  )
}

// The figures from column `first` on aren't used. But a letter there is damage that a checksum can
// miss, and the rest of the set can't be trusted either.
fn check_unused(line: Line, first: Int) {
  if not line.columns(first, 68).all(byte => figure_marks.has(byte)) {
    fail unreadable(line, "figures", first, 68)
  }
}

// Returns none if the column before it isn't blank, since that may hold its sign or its first
// digit.
fn field(line: Line, first: Int, last: Int) -> [u8]? {
  if line.columns(first - 1, first - 1) != " " { return none }
  line.columns(first, last).trim_start()
}

// A set has no exponents, so an E is a mistake.
fn decimal(text: [u8]) -> F64? {
  if text.all(byte => decimal_marks.has(byte)) { text.to_float() } else { none }
}

fn unreadable(line: Line, title: Str, first: Int, last: Int) -> Mistake {
  line.mistake("can't read the {title} in columns {first}–{last}: {shown(line, first - 1, last)}")
}

fn shown(line: Line, first: Int, last: Int) -> Text {
  line.columns(first, last).trim().utf8_lossy()
}
