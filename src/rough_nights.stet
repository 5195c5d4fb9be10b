// Finds the nights whose dates get a ~.
import ./arc
import ./filter { Filter }
import ./month { Month, Night }
import ./rough
import ./search { Flyover }
import ./yard { Yard }

// Whether any of the night's passes that the filter lets through is rough.
pub fn has_rough_pass(forecast: Month, shown: Filter, night_index: Size) -> Bool {
  require night_index < forecast.nights.size

  claim result == any index in forecast.nights[night_index].flyovers {
    shows_rough(forecast.yard, shown, forecast.flyovers[index], forecast.nights[night_index])
  }

  night = forecast.nights[night_index]
  night.flyovers.any(index => {
    flyover = forecast.flyovers[index]
    satellite = forecast.yard.satellites[flyover.satellite]
    rough.days(satellite, arc.span_for_night(flyover.pass, night)) is not none
      and shown.shows(flyover, night)
  })
}

spec fn shows_rough(home: Yard, shown: Filter, flyover: Flyover, night: Night) -> Bool {
  whole = flyover.pass.span
  judged = if whole.end - whole.start <= 86_400 { whole } else { whole.cut_to(night.span) }
  flyover.satellite < home.satellites.size
    and rough.is_rough(home.satellites[flyover.satellite], judged)
    and any stretch in flyover.pass.stretches {
      shown.lets_through(flyover.satellite, stretch.sight) and stretch.span.overlaps(night.span)
    }
}
