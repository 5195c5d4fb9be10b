// Which passes the user has chosen to see.
import ./month { Month, Night }
import ./passes { Stretch }
import ./search { Flyover }
import ./sky { Sight }

pub data Filter {
  is_visible_only: Bool = false,
  only_satellite: Size? = none,  // A position in the yard's list.
}

pub spec fn Filter.lets_through(self, satellite: Size, sight: Sight) -> Bool {
  (@only_satellite is none or @only_satellite == satellite)
    and (sight == :visible or not @is_visible_only)
}

// Returns the stretches of a pass that the filter lets through.
pub fn Filter.stretches(self, flyover: Flyover) -> List<Stretch> {
  if @only_satellite is some(only) and flyover.satellite != only { return [] }
  flyover.pass.stretches.filter(stretch => stretch.sight == :visible or not @is_visible_only)
}

pub fn Filter.shows(self, flyover: Flyover, night: Night) -> Bool {
  @stretches(flyover).any(stretch => stretch.span.overlaps(night.span))
}

// Returns the positions in `forecast.flyovers` of the passes that can be selected in `night`.
pub fn Filter.selectable(self, forecast: Month, night: Night) -> List<Size> {
  claim every index in result { night.flyovers.has(index) }

  night.flyovers.filter(index => @shows(forecast.flyovers[index], night))
}
