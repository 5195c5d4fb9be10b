// Which part of each night is in view, at the zoom that the user has chosen.
import ./app { App, Zoom }
import ./clock { Span }
import ./month { Month, Night }
import ./strip { Axis }

// Returns the columns of a night's row. Zooming in centers them on the selected pass, or on the
// best of it to watch if it doesn't fit.
pub fn axis(state: App, night_index: Size, columns: Size) -> Axis {
  require night_index < state.month.nights.size, columns >= 1

  // Zoomed out, the row has all of its night.
  claim result.columns == columns
  claim if state.zoom is :whole_night and state.month.nights[night_index].sun_down is some(hours) {
    result.cell(0).start <= hours.start and hours.end <= result.cell(columns - 1).end
  }

  // If the selected pass can be seen in its night, some of that is in view at any zoom.
  claim if night_index == state.night_index
      and state.selected is some(index)
      and state.night().sun_down is some(hours)
      and any second in hours.start..hours.end { is_seen_at(state, index, second) } {
    any second in hours.start..hours.end {
      is_seen_at(state, index, second)
        and result.start <= second < result.start + columns * result.step
    }
  }

  Axis.covering(time_in_view(state, state.month.nights[night_index]), columns)
}

spec fn is_seen_at(state: App, flyover_index: Size, second: Int) -> Bool {
  flyover = state.month.flyovers[flyover_index]
  flyover.pass.span.has(second) and state.month.yard.track(flyover.satellite).can_be_seen(second)
}

fn time_in_view(state: App, night: Night) -> Span {
  whole = state.month.night_hours().shifted(night.span.start)
  seconds = state.zoom.seconds else return whole
  half = min(seconds, whole.size()) / 2
  center = if state.selected is some(index) {
    center_of(state, index, 2 * half)
  } else {
    state.time_of_night
  }

  Span { start: center - half, end: center + half }.shifted(night.span.start)
}

// Returns where a view of `width` seconds is centered, in seconds from the selected night's start.
fn center_of(state: App, flyover_index: Size, width: Int) -> Int {
  proved require flyover_index < state.month.flyovers.size

  claim if state.night().sun_down is some(hours)
      and width >= 2
      and width % 2 == 0
      and any second in hours.start..hours.end { is_seen_at(state, flyover_index, second) } {
    any second in hours.start..hours.end {
      is_seen_at(state, flyover_index, second)
        and -width / 2 <= second - state.night().span.start - result < width / 2
    }
  }

  (pass, night) = (state.month.flyovers[flyover_index].pass, state.night())
  if pass.span.size() > width
      and night.sun_down is some(hours)
      and pass.longest_visible(hours) is some(part) {
    prove is_seen_at(state, flyover_index, part.middle())
    return part.middle() - night.span.start
  }

  night.middle_of(pass)
}

// Returns a span that holds every row, whatever is selected and at any zoom. A view that's centered
// on an end of the night reaches past it by half its width, and by a little for whole columns.
pub fn reach(forecast: Month) -> Span {
  hours = forecast.night_hours()
  margin = Zoom.all.filter_map(zoom => zoom.seconds).max() else panic("some zooms have a width")
  Span {
    start: forecast.nights[0].span.start + hours.start - margin,
    end: forecast.nights[month.night_count - 1].span.start + hours.end + margin,
  }
}
