// Lists what can be seen each night, as plain text to take outside.
import printf
import ./arc { Arc }
import ./clock { Span }
import ./month { Month, Night }
import ./passes
import ./search { Flyover }
import ./summary
import ./times
import ./yard { Yard }

pub type NightCount = Int where 1 <= it <= month.night_count

// A time in one night during which a satellite can be seen, and the line that says so.
data Part { satellite: Size, span: Span, line: Text }

// The satellite can be seen throughout, and all of it is in the night.
spec fn Part.is_true_to(self, home: Yard, night: Night) -> Bool {
  @satellite < home.satellites.size
    and night.span.start <= @span.start < @span.end <= night.span.end
    and every second in @span.start..@span.end { home.track(@satellite).can_be_seen(second) }
}

// Returns the list for the month's first `count` nights.
pub fn lines(forecast: Month, count: NightCount) -> List<Text> {
  var found = List<Text>()
  for night_index in 0..count {
    found.push(times.night_title(forecast.nights[night_index].date))
    parts = night_parts(forecast, night_index)
    if parts.is_empty() { found.push("  Nothing visible") }
    for part in parts { found.push("  {part.line}") }
  }

  found
}

// Returns them in the order that they appear, and on a tie, in that of the yard's satellites.
fn night_parts(forecast: Month, night_index: Size) -> List<Part> {
  require night_index < forecast.nights.size

  claim every part in result { part.is_true_to(forecast.yard, forecast.nights[night_index]) }
  claim misses_no_visible_second(result, forecast, forecast.nights[night_index])
  claim every i in 1..result.size {
    (result[i - 1].span.start, result[i - 1].satellite)
      <= (result[i].span.start, result[i].satellite)
  }

  night = forecast.nights[night_index]
  var parts = List<Part>()
  for index in night.flyovers { parts.append(pass_parts(forecast, night, index)) }

  prove misses_no_visible_second(parts, forecast, night) by {
    passes_suffice(parts, forecast, night_index)
  }

  parts.sort_by(part => (part.span.start, part.satellite))
  parts
}

// The parts have each second of the night's hours at which a satellite can be seen.
spec fn misses_no_visible_second(parts: [Part], forecast: Month, night: Night) -> Bool {
  hours = night.sun_down else return true
  every satellite in 0..forecast.yard.satellites.size {
    every second in hours.start..hours.end {
      if passes.can_leap(forecast.yard.track(satellite), forecast.searched)
          and forecast.yard.track(satellite).can_be_seen(second) {
        any part in parts { part.satellite == satellite and part.span.has(second) }
      }
    }
  }
}

// The parts have each second of the night at which this pass can be seen.
spec fn cover(parts: [Part], flyover: Flyover, home: Yard, night: Night) -> Bool {
  flyover.satellite < home.satellites.size and every second in night.span.start..night.span.end {
    if flyover.pass.span.has(second) and home.track(flyover.satellite).can_be_seen(second) {
      any part in parts {
        part.satellite == flyover.satellite and part.span.has(second)
      }
    }
  }
}

// Each visible second is in a pass that the night lists.
proof fn passes_suffice(parts: [Part], forecast: Month, night_index: Size) {
  require night_index < forecast.nights.size

  spec night = forecast.nights[night_index]

  require every index in night.flyovers {
    cover(parts, forecast.flyovers[index], forecast.yard, night)
  }

  claim misses_no_visible_second(parts, forecast, night)

  if night.sun_down is some(hours) {
    prove forecast.searched.start <= night.span.start <= hours.start
    prove hours.end <= night.span.end <= forecast.searched.end
    prove every flyover in forecast.flyovers {
      if flyover.pass.span.overlaps(hours) { cover(parts, flyover, forecast.yard, night) }
    }
  }
}

// A pass can be up in two nights, and each gets just its own seconds.
fn pass_parts(forecast: Month, night: Night, index: Size) -> List<Part> {
  claim every part in result { part.is_true_to(forecast.yard, night) }
  claim cover(result, forecast.flyovers[index], forecast.yard, night)

  satellite = forecast.flyovers[index].satellite
  pass = Arc(forecast, night, index)
  seen = pass.visible_spans().filter(span => span.overlaps(night.span))
  seen.map(whole => {
    span = whole.cut_to(night.span)
    Part { satellite, span, line: describe(span, pass, forecast.yard) }
  })
}

// Each of a rough pass's lines has the warning, since any of them may be read alone.
fn describe(span: Span, pass: Arc, home: Yard) -> Text {
  claim if span.size() != clock.day {
    result.starts_with(
      "{pass.notation.time(home, span.start)}–{pass.notation.time(home, span.end)}  "
    )
  }

  claim if span.size() == clock.day {
    result.starts_with(home.format("%a ", span.start))
      and result.contains("–{home.format("%a ", span.end)}")
  }

  claim result.ends_with(summary.warning(pass) else printf.replace_control_chars(pass.name))

  hours = pass.notation.lone_range(home, span)
  places = "{summary.place(pass, span.start)} to {summary.place(pass, span.end)}"
  warning = if summary.warning(pass) is some(text) { "  {text}" } else { "" }
  "{hours}  {places}  {printf.replace_control_chars(pass.name)}{warning}"
}
