// Reads times as someone with the yard's clocks would, and shares no code with src/times.stet.
import time
import ../clock { Span, day }
import ../yard { Yard }

const weekdays = ["Mon", "Tue", "Wed", "Thu", "Fri", "Sat", "Sun"]

// A time as it's written. One that follows a dash is the end of a range.
pub data Written { weekday: Text?, time: Text, zone: Text?, is_end: Bool }

pub fn find_times(text: Str) -> List<Written> {
  words =
    text.replace("–", " – ").replace(",", " , ").replace("  ", " , ").words().map(word => "{word}")
  var found = List<Written>()
  for at, word in words {
    if word.size != 8 or word.count(":") != 2 { continue }
    has_weekday = words.get(at - 1).map(before => weekdays.has(before)) else false
    found.push(Written {
      weekday: if has_weekday { words[at - 1] } else { none },
      time: word,
      zone: if words.get(at + 1) is some(after) and after[0] is 'A'..='Z' | '+' | '-' {
        after
      } else {
        none
      },
      is_end: words.get(at - if has_weekday { 2 } else { 1 }) == "–",
    })
  }

  found
}

// Returns every second that it could stand for. With no weekday, that's one of `night`.
pub fn Written.meanings(self, home: Yard, night: Span) -> List<Int> {
  in_day = (time.parse("1970-01-01T{@time}Z") else panic("{@time} isn't a time")).seconds()
  var seconds = Set<Int>()
  offsets = [night.start - 2 * day, night.end + 2 * day].map(
    second => home.zone.offset_at(Moment.from_seconds(second)).seconds
  )
  midnight = night.start - night.start.floor_mod(day)
  for second in [-2, -1, 0, 1, 2, 3].flat_map(
    days => offsets.map(offset => midnight + days * day + in_day - offset)
  ) {
    is_right_day = if @weekday is some(name) {
      home.format("%a", second) == name
    } else {
      night.has(if @is_end { second - 1 } else { second })
    }

    if is_right_day and home.format("%T", second) == @time and @fits_zone(home, second) {
      _ = seconds.add(second)
    }
  }

  seconds.keys()
}

fn Written.fits_zone(self, home: Yard, second: Int) -> Bool {
  name = @zone else return true
  offset = home.zone.offset_at(Moment.from_seconds(second))
  if name.strip_prefix("UTC") is some(amount) {
    read_amount(amount) == offset.seconds
  } else {
    name == offset.name
  }
}

// Returns the seconds that a mark such as -1h30m says to add. No mark says to add nothing.
pub fn read_amount(mark: Str) -> Int {
  var total = 0, number = 0
  for letter in mark.trim_chars(ascii_set("+-")).bytes {
    if letter.to_digit(10) is some(digit) {
      number = 10 * number + digit
    } else {
      unit = "hms".find(letter) else panic("{mark} isn't an amount")
      (total, number) = (total + number * [3600, 60, 1][unit], 0)
    }
  }

  expect number == 0 and (total == 0) == mark.is_empty()
  expect mark.is_empty() or mark[0] is '+' | '-'
  if mark.starts_with("-") { -total } else { total }
}

// Returns the time that the yard's clocks show, in seconds from midnight.
pub fn on_clock(home: Yard, second: Int) -> Int {
  shown = home.zone.to_local(Moment.from_seconds(second)).time
  3600 * shown.hour + 60 * shown.minute + shown.second
}

// Denver's clocks are seven hours behind UTC in winter.
pub fn denver_time(second: Int) -> Text {
  local = second - 7 * 3600
  [local / 3600 % 24, local / 60 % 60, local % 60].map(part => part.zero_pad(2)).join(":")
}
