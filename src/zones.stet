// What a time zone does to the clocks.
import zone { Zone }
import ./clock { Span, day, hour, minute }

// Returns how many seconds the clocks are ahead of UTC.
pub fn offset_at(clocks: Zone, second: Int) -> Int {
  clocks.offset_at(Moment.from_seconds(second)).seconds
}

// Returns the next second at which the clocks may change, or `end` if that's sooner.
pub fn steady_until(clocks: Zone, start: Int, end: Int) -> Int {
  claim min(start, end) <= result <= end
  claim every second in start..result { offset_at(clocks, second) == offset_at(clocks, start) }

  change = clocks.next_change(Moment.from_seconds(start)) else Moment.from_seconds(end)
  min(change.seconds(), end)
}

// Returns each second of `span` after its first at which the clocks go forward or back.
pub fn changes_during(clocks: Zone, span: Span) -> List<Int> {
  var changes = List<Int>(), second = steady_until(clocks, span.start, span.end)
  while second < span.end {
    if offset_at(clocks, second) != offset_at(clocks, second - 1) { changes.push(second) }
    second = steady_until(clocks, second, span.end)
  }

  changes
}

// Returns the offsets that the clocks have during `span`, in turn.
pub fn offsets_during(clocks: Zone, span: Span) -> List<Int> {
  [offset_at(clocks, span.start)]
    + changes_during(clocks, span).map(change => offset_at(clocks, change))
}

// Whether the clocks show the same date and time at another second too.
pub fn is_repeated(clocks: Zone, second: Int) -> Bool {
  clocks.to_moment(clocks.to_local(Moment.from_seconds(second))) is :ambiguous(_, _)
}

// Whether a clock change gives another second of `night` the same time of day. When the clocks go
// forward, the last hour before noon repeats the times of the first hour after the previous one.
pub fn is_repeated_in(clocks: Zone, second: Int, night: Span) -> Bool {
  own = offset_at(clocks, second)
  offsets_during(clocks, night).any(other => {
    twin = night.start + (second + own - other - night.start).floor_mod(day)
    other != own and offset_at(clocks, twin) == other
  })
}

// Whether each offset that the clocks have within a day of `span` has a name to itself. Moscow's
// were called MSK both before and after they went back in 2014.
pub fn has_distinct_names(clocks: Zone, span: Span) -> Bool {
  around = Span { start: span.start - day, end: span.end + day + 1 }
  offsets = ([around.start] + changes_during(clocks, around)).map(
    second => clocks.offset_at(Moment.from_seconds(second))
  )
  offsets.all(one => offsets.all(other => one.name != other.name or one.seconds == other.seconds))
}

// Writes a difference between clocks, such as +1h or -3h30m. With none, it writes nothing.
pub fn signed(seconds: Int) -> Text {
  if seconds == 0 { return "" }

  size = seconds.abs()
  var text = if seconds > 0 { "+" } else { "-" }
  for (count, unit) in [(size / hour, "h"), (size % hour / minute, "m"), (size % minute, "s")] {
    if count > 0 { text.add("{count}{unit}") }
  }

  text
}
