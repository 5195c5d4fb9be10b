// Colors the columns of a night's row, from the passes that the filter lets through.
import ./clock { Span }
import ./filter { Filter }
import ./month { Month }
import ./passes { Stretch }
import ./sky { Sight }
import ./strip { Axis }
import ./yard { Yard }

// Returns the color of each column.
pub fn row(forecast: Month, shown: Filter, night_index: Size, axis: Axis) -> List<Sight?> {
  require night_index < forecast.nights.size

  claim result.size == axis.columns

  // Nothing is made up, and no second of the night looks better than its column.
  claim every column, color in result {
    if axis.cell(column) returns cell {
      (if color is some(sight) { may_show(forecast.yard, shown, sight, cell) } else { true })
        and every sight: Sight {
          if must_show(forecast, shown, sight, cell, night_index) {
            strip.does_justice(color, sight)
          }
        }
    }
  }

  axis.paint(night_stretches(forecast, shown, night_index))
}

// Some satellite looks like `sight` during `cell`.
spec fn may_show(home: Yard, shown: Filter, sight: Sight, cell: Span) -> Bool {
  any satellite in 0..home.satellites.size {
    any second in cell.start..cell.end { shows(home, shown, satellite, second, sight) }
  }
}

// The same, at a second in the night's hours, and for a satellite whose leaps are safe.
spec fn must_show(
  forecast: Month,
  shown: Filter,
  sight: Sight,
  cell: Span,
  night_index: Size,
) -> Bool {
  hours = forecast.nights[night_index].sun_down else return false
  any satellite in 0..forecast.yard.satellites.size {
    passes.can_leap(forecast.yard.track(satellite), forecast.searched)
      and any second in cell.start..cell.end {
        hours.has(second) and shows(forecast.yard, shown, satellite, second, sight)
      }
  }
}

spec fn shows(home: Yard, shown: Filter, satellite: Size, second: Int, sight: Sight) -> Bool {
  shown.lets_through(satellite, sight) and home.track(satellite).sight(second) == sight
}

fn night_stretches(forecast: Month, shown: Filter, night_index: Size) -> List<Stretch> {
  require night_index < forecast.nights.size

  claim every stretch in result { is_real(stretch, forecast.yard, shown) }
  claim every cell: Span {
    every sight: Sight {
      if must_show(forecast, shown, sight, cell, night_index) {
        any stretch in result { stretch.sight == sight and stretch.span.overlaps(cell) }
      }
    }
  }

  listed = forecast.nights[night_index].flyovers
  var found = List<Stretch>()
  for done, index in listed {
    invariant every stretch in found { is_real(stretch, forecast.yard, shown) }
    invariant every earlier in listed[..done] {
      every stretch in forecast.flyovers[earlier].pass.stretches {
        if shown.lets_through(forecast.flyovers[earlier].satellite, stretch.sight) {
          found.has(stretch)
        }
      }
    }

    found.append(shown.stretches(forecast.flyovers[index]))
  }

  proof month.nights_have_every_sight(forecast, night_index)
  found
}

spec fn is_real(stretch: Stretch, home: Yard, shown: Filter) -> Bool {
  any satellite in 0..home.satellites.size {
    shown.lets_through(satellite, stretch.sight) and stretch.is_true_to(home.track(satellite))
  }
}
