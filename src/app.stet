// What the user is looking at. This module knows nothing about the screen.
import ./arc { Arc }
import ./clock { Span }
import ./filter { Filter }
import ./month { Month, Night }
import ./passes
import ./strip { Axis }

pub table Direction | step: Int {
  earlier           | -1
  later             | 1
}

// How many seconds the strip shows, from the widest view to the closest.
pub table Zoom | seconds: Int? {
  whole_night  | none
  four_hours   | 4 * clock.hour
  one_hour     | clock.hour
  one_pass     | 20 * clock.minute
}

pub type App {
  pub readonly month: Frozen<Month>,
  pub readonly night_index: Size = 0,
  pub readonly zoom: Zoom = :whole_night,
  pub readonly is_arc_open: Bool = false,  // The selected pass is shown in place of the strip.
  pub readonly filter: Filter = Filter {},

  // A position in `month.flyovers`. It's none only if the night shows no pass.
  pub readonly selected: Size? = none,

  // Which of the selected pass's changes is marked on its arc.
  pub marked_change: Size = 0,

  // The time of night that's kept while moving between nights, in seconds from a night's start.
  time_of_night: Int,
}
  // Nothing that the user does changes a pass.
  claim every method { identical(@month, old @month) }

  claim @night_index < @month.nights.size
  claim if @selected is some(index) { @month.nights[@night_index].flyovers.has(index) }

pub fn App.new(take forecast: Month) -> App {
  var state = App { time_of_night: forecast.night_hours().start, month: Frozen.of(forecast) }
  state.select_nearest(0)
  state
}

pub fn App.night(self) -> read Night { @month.nights[@night_index] }

// Returns the selected pass, for its summary and its arc.
pub fn App.arc(self) -> Arc? {
  claim (result is none) == (@selected is none)
  claim if result is some(pass) and @selected is some(index) {
    pass.shows(@month.flyovers[index], @month.yard, @night())
  }

  // What's given as a rise or a set is never just an end of the month.
  claim if result is some(pass) and pass.is_whole {
    not pass.track.is_up(pass.span.end)
      and if passes.can_leap(pass.track, @month.searched) {
        not pass.track.is_up(pass.span.start - 1)
      }
  }

  Arc(@month, @night(), try @selected)
}

// Returns the columns of a night's row. Zooming in centers them on the selected pass, or on the
// best of it to watch if it doesn't fit.
pub fn App.axis(self, night_index: Size, columns: Size) -> Axis {
  require night_index < @month.nights.size, columns >= 1

  // Zoomed out, the row has all of its night.
  claim result.columns == columns
  claim if @zoom is :whole_night and @month.nights[night_index].sun_down is some(hours) {
    result.cell(0).start <= hours.start and hours.end <= result.cell(columns - 1).end
  }

  // If the selected pass can be seen in its night, some of that is in view at any zoom.
  claim if night_index == @night_index
      and @selected is some(index)
      and @night().sun_down is some(hours)
      and any second in hours.start..hours.end { @is_seen_at(index, second) } {
    any second in hours.start..hours.end {
      @is_seen_at(index, second) and result.start <= second < result.start + columns * result.step
    }
  }

  Axis.covering(@shown_span(@month.nights[night_index]), columns)
}

spec fn App.is_seen_at(self, index: Size, second: Int) -> Bool {
  flyover = @month.flyovers[index]
  flyover.pass.span.has(second) and @month.yard.track(flyover.satellite).can_be_seen(second)
}

fn App.shown_span(self, night: Night) -> Span {
  whole = @month.night_hours().shifted(night.span.start)
  seconds = @zoom.seconds else return whole
  reach = min(seconds, whole.size()) / 2
  center = if @selected is some(index) { @center_of(index, 2 * reach) } else { @time_of_night }
  Span { start: center - reach, end: center + reach }.shifted(night.span.start)
}

// Returns where a view of `width` seconds is centered, in seconds from the selected night's start.
fn App.center_of(self, flyover: Size, width: Int) -> Int {
  proved require flyover < @month.flyovers.size

  claim if @night().sun_down is some(hours)
      and width >= 2
      and width % 2 == 0
      and any second in hours.start..hours.end { @is_seen_at(flyover, second) } {
    any second in hours.start..hours.end {
      @is_seen_at(flyover, second)
        and -width / 2 <= second - @night().span.start - result < width / 2
    }
  }

  (pass, night) = (@month.flyovers[flyover].pass, @night())
  if pass.span.size() > width
      and night.sun_down is some(hours)
      and pass.longest_visible(hours) is some(part) {
    prove @is_seen_at(flyover, part.middle())
    return part.middle() - night.span.start
  }

  @time_of(flyover, night)
}

// Returns a span that holds every row, whatever is selected and at any zoom. A view that's centered
// on an end of the night reaches past it by half its width, and by a little for whole columns.
pub fn App.reach(self) -> Span {
  hours = @month.night_hours()
  margin = Zoom.all.filter_map(zoom => zoom.seconds).max() else panic("some zooms have a width")
  Span {
    start: @month.nights[0].span.start + hours.start - margin,
    end: @month.nights[month.night_count - 1].span.start + hours.end + margin,
  }
}

pub fn App.toggle_visible_only(edit self) {
  @filter.is_visible_only = not @filter.is_visible_only
  @reselect_if_hidden()
}

// Shows each satellite alone in turn, and then all again. They share a row on the strip, where one
// that's visible all night would cover the rest.
pub fn App.cycle_satellites(edit self) {
  next = if @filter.only_satellite is some(only) { only + 1 } else { 0 }
  @filter.only_satellite = if next < @month.yard.satellites.size { next } else { none }
  @reselect_if_hidden()
}

fn App.reselect_if_hidden(edit self) {
  if not @filter.selectable(@month, @night()).any(index => index == @selected) {
    @select_nearest(@night_index)
  }
}

pub fn App.open_arc(edit self) {
  claim identical(@arc(), (old self).arc())

  if @selected is not none { @is_arc_open = true }
}

pub fn App.close_arc(edit self) {
  claim identical(@arc(), (old self).arc())

  @is_arc_open = false
}

// The arc is one step past the strip's closest zoom.
pub fn App.zoom_in(edit self) {
  claim identical(@arc(), (old self).arc())

  if Zoom.all.get(Int(@zoom) + 1) is some(closer) { @zoom = closer } else { @open_arc() }
}

pub fn App.zoom_out(edit self) {
  claim identical(@arc(), (old self).arc())

  @zoom = Zoom.all.get(Int(@zoom) - 1) else return
}

// Stops at either end of the month.
pub fn App.move_nights(edit self, count: Int) {
  target = (@night_index + count).clamp(0, month.night_count - 1)
  if target != @night_index { @select_nearest(target) }
}

// Selects the neighboring pass, which may be in another night. Stays put if there's none.
pub fn App.move_pass(edit self, direction: Direction) {
  listed = @filter.selectable(@month, @night())
  position = listed.find_where(index => index == @selected)
  if position is some(at) and listed.get(at + direction.step) is some(neighbor) {
    return @select(@night_index, neighbor)
  }

  var night_index = @night_index + direction.step
  while @month.nights.get(night_index) is some(night) {
    others = @filter.selectable(@month, night)
    nearest = if direction is :later { others.first() } else { others.last() }
    if nearest is some(index) { return @select(night_index, index) }
    night_index += direction.step
  }
}

fn App.select(edit self, night_index: Size, flyover: Size) {
  proved require night_index < @month.nights.size, @month.nights[night_index].flyovers.has(flyover)

  @night_index = night_index
  @selected = flyover
  @marked_change = 0
  @time_of_night = @time_of(flyover, @night())
}

fn App.select_nearest(edit self, night_index: Size) {
  night = @month.nights[night_index]
  nearest = @filter.selectable(@month, night)
    .min_by(index => (@time_of(index, night) - @time_of_night).abs())
  @night_index = night_index
  @selected = nearest
  @marked_change = 0
}

// Returns the middle of a pass's time in `night`, in seconds from that night's start.
fn App.time_of(self, flyover: Size, night: Night) -> Int {
  hours = night.sun_down else panic("a night with a pass has a sunset")
  @month.flyovers[flyover].pass.span.cut_to(hours).middle() - night.span.start
}
