// The strip's rows line up by the Sun, so a clock change puts some of them off the ruler. A mark
// between a row's date and its strip says by how much.
import zone { Zone }
import ./clock { Span, day }
import ./zones

// `add` has the seconds to add to the ruler. With 0, the row has no mark.
pub type RowMark = add(Int) | varies

// Returns the mark of the row that's `days` after the one whose times the ruler gives.
pub fn find(clocks: Zone, ruler: Span, days: Int) -> RowMark {
  claim if result is :add(amount) {
    every second in ruler.start..ruler.end { reads_right(clocks, second, days, amount) }
  }

  // With a *, the amount that's right at the start is wrong somewhere.
  claim if result is :varies {
    reads_right(clocks, ruler.start, days, amount_at(clocks, ruler.start, days))
      and any second in ruler.start..ruler.end {
        not reads_right(clocks, second, days, amount_at(clocks, ruler.start, days))
      }
  }

  (first, later) = (amount_at(clocks, ruler.start, days), days * day)
  var second = ruler.start
  while second < ruler.end {
    if amount_at(clocks, second, days) != first { return :varies }

    // The amount can't change until the ruler's clocks do, or the row's.
    on_ruler = zones.steady_until(clocks, second, ruler.end)
    second = zones.steady_until(clocks, second + later, on_ruler + later) - later
  }

  :add(first)
}

// The ruler's time of day at `second`, plus `amount`, is the row's time of day in that place. Only
// the claims use this, to check the code's arithmetic.
fn reads_right(clocks: Zone, second: Int, days: Int, amount: Int) -> Bool {
  on_ruler = second + zones.offset_at(clocks, second)
  in_row = second + days * 86_400 + zones.offset_at(clocks, second + days * 86_400)
  (on_ruler + amount - in_row).floor_mod(86_400) == 0
}

fn amount_at(clocks: Zone, second: Int, days: Int) -> Int {
  within_half_a_day(zones.offset_at(clocks, second + days * day) - zones.offset_at(clocks, second))
}

// A zone that crosses the date line moves by a day or so, and a whole day doesn't show on a ruler.
fn within_half_a_day(seconds: Int) -> Int { (seconds + day / 2).floor_mod(day) - day / 2 }

pub fn RowMark.label(self) -> Text {
  match self {
    :add(amount) => zones.signed(amount)
    :varies => "*"
  }
}

// Returns the columns that any mark of a row within `span` fits in, with a space after it.
pub fn width(clocks: Zone, span: Span) -> Int {
  offsets = zones.offsets_during(clocks, span)
  var widest = 0
  for on_ruler in offsets {
    for in_row in offsets {
      widest = max(widest, zones.signed(within_half_a_day(in_row - on_ruler)).size)
    }
  }

  if widest == 0 { 0 } else { widest + 1 }
}

// Says what these marks mean. Returns none if no row has one.
pub fn legend(marks: [RowMark]) -> Text? {
  amounts =
    Set.of(marks.filter(mark => mark is :add(amount) and amount != 0).map(mark => mark.label()))
  var parts = List<Text>()
  if not amounts.is_empty() { parts.push("{amounts.keys().join(", ")}: add to the ruler") }
  if marks.has(:varies) { parts.push("*: off the ruler by an amount that changes") }
  if parts.is_empty() { none } else { parts.join("   ") }
}
