// All times of passes are whole seconds since 1970 in UTC, so none is ever rounded.

pub const minute = 60
pub const hour = 60 * minute
pub const day = 24 * hour

// The seconds from `start` up to, but not including, `end`.
pub data Span { start: Int, end: Int }

pub fn Span.size(self) -> Int { @end - @start }

pub fn Span.has(self, second: Int) -> Bool { @start <= second < @end }

pub fn Span.overlaps(self, other: Span) -> Bool {
  claim result == any second: Int { @has(second) and other.has(second) }

  first = max(@start, other.start)
  @has(first) and other.has(first)
}

pub fn Span.shifted(self, seconds: Int) -> Span {
  Span { start: @start + seconds, end: @end + seconds }
}

pub fn Span.middle(self) -> Int { @start + @size() / 2 }

// Returns the seconds that are in both spans.
pub fn Span.cut_to(self, other: Span) -> Span {
  Span { start: max(@start, other.start), end: min(@end, other.end) }
}
