// Reads a pass's times back as someone with the yard's clocks would, around clock changes.
import time
import ./app { App }
import ./clock { day }
import ./helpers { month_of, read_amount }

const weekdays = ["Mon", "Tue", "Wed", "Thu", "Fri", "Sat", "Sun"]

// A time as it's written. One that follows a dash is the end of a range.
data Written { weekday: Text?, time: Text, zone: Text?, is_end: Bool }

fn find_times(text: Str) -> List<Written> {
  words =
    text.replace("–", " – ").replace(",", " , ").replace("  ", " , ").words().map(word => "{word}")
  var found = List<Written>()
  for at, word in words {
    if word.size != 8 or word.count(":") != 2 { continue }
    has_weekday = words.get(at - 1).map(before => weekdays.has(before)) else false
    found.push(Written {
      weekday: if has_weekday { words[at - 1] } else { none },
      time: word,
      zone: if words.get(at + 1) is some(after) and after[0] is 'A'..='Z' | '+' | '-' {
        after
      } else {
        none
      },
      is_end: words.get(at - if has_weekday { 2 } else { 1 }) == "–",
    })
  }

  found
}

// Returns every second that it could stand for. With no weekday, that's one of `night`.
fn Written.meanings(self, home: Yard, night: Span) -> List<Int> {
  in_day = (time.parse("1970-01-01T{@time}Z") else panic("{@time} isn't a time")).seconds()
  var seconds = Set<Int>()
  offsets = [night.start - 2 * day, night.end + 2 * day].map(
    second => home.zone.offset_at(Moment.from_seconds(second)).seconds
  )
  midnight = night.start - night.start.floor_mod(day)
  for second in [-2, -1, 0, 1, 2, 3].flat_map(
    days => offsets.map(offset => midnight + days * day + in_day - offset)
  ) {
    is_right_day = if @weekday is some(name) {
      home.format("%a", second) == name
    } else {
      night.has(if @is_end { second - 1 } else { second })
    }

    if is_right_day and home.format("%T", second) == @time and @fits_zone(home, second) {
      _ = seconds.add(second)
    }
  }

  seconds.keys()
}

fn Written.fits_zone(self, home: Yard, second: Int) -> Bool {
  name = @zone else return true
  offset = home.zone.offset_at(Moment.from_seconds(second))
  if name.strip_prefix("UTC") is some(amount) {
    read_amount(amount) == offset.seconds
  } else {
    name == offset.name
  }
}

// Returns whether the pass names its zones.
fn check_times(pass: Arc, home: Yard, night: Span) -> Bool {
  var seconds = pass.changes.map(change => change.second)
  var lines = pass.changes.map(change => change_line(change, pass, home))
  for seen in pass.visible_spans() { seconds.extend([seen.start, seen.end]) }
  lines.push(visibility(pass, home))

  written = find_times(lines.join(", "))
  expect written.map(one => one.meanings(home, night)) == seconds.map(second => [second].list())
  if pass.is_whole {
    expect find_times(overview(pass, home)).map(one => one.meanings(home, night))
      == [[pass.span.start], [pass.span.end]]
  }

  // It's all of them or none, and none unless there's a reason.
  has_zones = written.any(one => one.zone is not none)
  expect written.all(one => (one.zone is not none) == has_zones)
  is_doubtful = written.any(one => Written { ..one, zone: none }.meanings(home, night).size > 1)
  is_repeated = seconds.any(second => {
    home.zone.to_moment(home.zone.to_local(Moment.from_seconds(second))) is :ambiguous(_, _)
  })

  (first, last) = (pass.span.start, pass.span.end)
  clocks_change = home.format("%z", first) != home.format("%z", last)
  expect written.is_empty() or has_zones == (is_doubtful or is_repeated or clocks_change)
  has_zones
}

// From passes of ten minutes to ones of several days.
fn crowded_yard(place: Str, zone_name: Str) -> Text {
  var file = "location {place}\nzone {zone_name}\nskyline N 20\nskyline S 5\n"
  for number, altitude in [700, 900, 1200, 1500, 2000, 3000, 3000, 5000, 8000, 20_200, 200_000] {
    file.add("satellite S{number} altitude={altitude} inclination={55 + 4 * number} ")
    file.add("node={number * 53 % 360} phase={number * 71 % 360} epoch=2027-01-01T00:00:00Z\n")
  }

  file
}

test "each time given for a pass can mean only one second, however the clocks change" {
  set_time_limit(120s)
  (place, zone_name, first) = each(
    ("51.5 0", "Europe/London", "2027-10-29"),
    ("51.5 0", "Europe/London", "2027-03-26"),
    ("-31.55 159.08", "Australia/Lord_Howe", "2027-04-02"),
    ("55.8 37.6", "Europe/Moscow", "2014-10-24"),  // Both sides are called MSK.
    ("58.3 -134.4", "America/Juneau", "1867-10-17"),  // A whole day is repeated.
    ("-89 0", "Antarctica/Troll", "2027-03-26"),  // From noon to noon has two hours twice.
    ("85 180", "Europe/London", "2027-10-30"),  // They change just after a polar night begins.
    ("85 160", "Europe/London", "2027-10-30"),  // They change just before it ends.
  )
  var state = App(month_of(crowded_yard(place, zone_name), first)), answers = Set<Bool>()
  while state.night_index < 3 {
    pass = state.arc() else panic("every night has passes")
    _ = answers.add(check_times(pass, state.month.yard, state.night().span))
    state.move_pass(:later)
  }

  expect answers.size == 2
}
