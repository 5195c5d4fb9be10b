// Lists what can be seen each night, as plain text to take outside.
import printf
import ./arc { Arc }
import ./clock { Span }
import ./month { Month, Night }
import ./strip_view
import ./summary
import ./yard { Yard }

pub type NightCount = Int where 1 <= it <= month.night_count

// A time in one night during which a satellite can be seen, and the line that says so.
data Part { satellite: Size, span: Span, line: Text }

// Returns the list for the month's first `count` nights.
pub fn lines(forecast: Month, count: NightCount) -> List<Text> {
  var found = List<Text>()
  for night_index in 0..count {
    found.push(strip_view.night_title(forecast.nights[night_index]))
    parts = night_parts(forecast, night_index)
    if parts.is_empty() { found.push("  Nothing visible") }
    for part in parts { found.push("  {part.line}") }
  }

  found
}

// Returns them in the order that they appear, and on a tie, in that of the yard's satellites.
fn night_parts(forecast: Month, night_index: Size) -> List<Part> {
  night = forecast.nights[night_index]
  var parts = List<Part>()
  for index in night.flyovers { parts.append(pass_parts(forecast, night, index)) }

  parts.sort_by(part => (part.span.start, part.satellite))
  parts
}

// A pass can be up in two nights, and each gets just its own seconds.
fn pass_parts(forecast: Month, night: Night, index: Size) -> List<Part> {
  satellite = forecast.flyovers[index].satellite
  pass = Arc(forecast, night, index)
  seen = pass.visible_spans().filter(span => span.overlaps(night.span))
  seen.map(whole => {
    span = whole.cut_to(night.span)
    Part { satellite, span, line: describe(span, pass, forecast.yard) }
  })
}

// Each of a rough pass's lines has the warning, since any of them may be read alone.
fn describe(span: Span, pass: Arc, home: Yard) -> Text {
  times = "{pass.time(home, span.start)}–{pass.time(home, span.end)}"
  places = "{summary.place(pass, span.start)} to {summary.place(pass, span.end)}"
  warning = if summary.warning(pass) is some(text) { "  {text}" } else { "" }
  "{times}  {places}  {printf.replace_control_chars(pass.name)}{warning}"
}
