// What a time zone does to the clocks.
import zone { Zone }
import ./clock { Span }

// Returns how many seconds the clocks are ahead of UTC.
pub fn offset_at(clocks: Zone, second: Int) -> Int {
  clocks.offset_at(Moment.from_seconds(second)).seconds
}

// Returns the next second at which the clocks may change, or `end` if that's sooner.
pub fn steady_until(clocks: Zone, start: Int, end: Int) -> Int {
  claim min(start, end) <= result <= end
  claim every second in start..result { offset_at(clocks, second) == offset_at(clocks, start) }

  change = clocks.next_change(Moment.from_seconds(start)) else return end
  min(change.seconds(), end)
}

// Returns each second of `span` after its first at which the clocks go forward or back.
pub fn changes_during(clocks: Zone, span: Span) -> List<Int> {
  var changes = List<Int>(), second = steady_until(clocks, span.start, span.end)
  while second < span.end {
    if offset_at(clocks, second) != offset_at(clocks, second - 1) { changes.push(second) }
    second = steady_until(clocks, second, span.end)
  }

  changes
}

// Returns the offsets that the clocks have during `span`, in turn.
pub fn offsets_during(clocks: Zone, span: Span) -> List<Int> {
  [offset_at(clocks, span.start)]
    + changes_during(clocks, span).map(change => offset_at(clocks, change))
}
