// What the user is looking at. This module knows nothing about the screen.
import ./clock { Span }
import ./month { Month, Night }
import ./passes { Stretch }

pub type App { pub readonly month: Frozen<Month>, pub readonly night_index: Size = 0 }
  // Nothing that the user does changes a pass.
  claim every method { identical(@month, old @month) }

pub fn App.new(take forecast: Month) -> App { App { month: Frozen.of(forecast) } }

pub fn App.night(self) -> read Night { @month.nights[@night_index] }

// Returns the part of `night` that the strip shows.
pub fn App.shown_span(self, night: Night) -> Span { @month.night_hours().shifted(night.span.start) }

pub fn App.shown_stretches(self, night: Night) -> List<Stretch> {
  night.flyovers.flat_map(index => @month.flyovers[index].pass.stretches)
}

// Stops at either end of the month.
pub fn App.move_nights(edit self, count: Int) {
  @night_index = (@night_index + count).clamp(0, month.night_count - 1)
}
