// What the user has selected and chosen, and how her keys change that. This module knows nothing
// about the screen.
import ./arc { Arc }
import ./clock
import ./filter { Filter }
import ./month { Month, Night }
import ./passes

pub table Direction | step: Int {
  earlier           | -1
  later             | 1
}

// How many seconds the strip shows, from the widest view to the closest.
pub table Zoom | seconds: Int? {
  whole_night  | none
  four_hours   | 4 * clock.hour
  one_hour     | clock.hour
  one_pass     | 20 * clock.minute
}

pub type App {
  pub readonly month: Frozen<Month>,
  pub readonly night_index: Size = 0,
  pub readonly zoom: Zoom = :whole_night,
  pub readonly is_arc_open: Bool = false,  // The selected pass is shown in place of the strip.
  pub readonly filter: Filter = Filter {},

  // A position in `month.flyovers`. It's none only if the night shows no pass.
  pub readonly selected: Size? = none,

  // Which of the selected pass's changes is marked on its arc.
  pub marked_change: Size = 0,

  // The time of night that's kept while moving between nights, in seconds from a night's start.
  pub readonly time_of_night: Int,
}
  // Nothing that the user does changes a pass.
  claim every method { identical(@month, old @month) }

  claim @night_index < @month.nights.size
  claim if @selected is some(index) { @month.nights[@night_index].flyovers.has(index) }

pub fn App.new(take forecast: Month) -> App {
  var state = App { time_of_night: forecast.night_hours().start, month: Frozen.of(forecast) }
  state.select_nearest(0)
  state
}

pub fn App.night(self) -> read Night { @month.nights[@night_index] }

// Returns the selected pass, for its summary and its arc.
pub fn App.arc(self) -> Arc? {
  claim (result is none) == (@selected is none)
  claim if result is some(pass) and @selected is some(index) {
    pass.shows(@month.flyovers[index], @month.yard, @night())
  }

  // What's given as a rise or a set is never just an end of the month.
  claim if result is some(pass) and pass.is_whole {
    not pass.track.is_up(pass.span.end)
      and if passes.can_leap(pass.track, @month.searched) {
        not pass.track.is_up(pass.span.start - 1)
      }
  }

  Arc(@month, @night(), try @selected)
}

pub fn App.toggle_visible_only(edit self) {
  @filter.is_visible_only = not @filter.is_visible_only
  @reselect_if_hidden()
}

// Shows each satellite alone in turn, and then all again. They share a row on the strip, where one
// that's visible all night would cover the rest.
pub fn App.cycle_satellites(edit self) {
  next = if @filter.only_satellite is some(only) { only + 1 } else { 0 }
  @filter.only_satellite = if next < @month.yard.satellites.size { next } else { none }
  @reselect_if_hidden()
}

fn App.reselect_if_hidden(edit self) {
  if not @filter.selectable(@month, @night()).any(index => index == @selected) {
    @select_nearest(@night_index)
  }
}

pub fn App.open_arc(edit self) {
  claim identical(@arc(), (old self).arc())

  if @selected is not none { @is_arc_open = true }
}

pub fn App.close_arc(edit self) {
  claim identical(@arc(), (old self).arc())

  @is_arc_open = false
}

// The arc is one step past the strip's closest zoom.
pub fn App.zoom_in(edit self) {
  claim identical(@arc(), (old self).arc())

  if Zoom.all.get(Int(@zoom) + 1) is some(closer) { @zoom = closer } else { @open_arc() }
}

pub fn App.zoom_out(edit self) {
  claim identical(@arc(), (old self).arc())

  @zoom = Zoom.all.get(Int(@zoom) - 1) else return
}

// Stops at either end of the month.
pub fn App.move_nights(edit self, count: Int) {
  target = (@night_index + count).clamp(0, month.night_count - 1)
  if target != @night_index { @select_nearest(target) }
}

// Selects the neighboring pass, which may be in another night. Stays put if there's none.
pub fn App.move_pass(edit self, direction: Direction) {
  listed = @filter.selectable(@month, @night())
  position = listed.find_where(index => index == @selected)
  if position is some(at) and listed.get(at + direction.step) is some(neighbor) {
    return @select(@night_index, neighbor)
  }

  var night_index = @night_index + direction.step
  while @month.nights.get(night_index) is some(night) {
    others = @filter.selectable(@month, night)
    nearest = if direction is :later { others.first() } else { others.last() }
    if nearest is some(index) { return @select(night_index, index) }
    night_index += direction.step
  }
}

fn App.select(edit self, night_index: Size, flyover_index: Size) {
  proved require night_index < @month.nights.size
  proved require @month.nights[night_index].flyovers.has(flyover_index)

  @night_index = night_index
  @selected = flyover_index
  @marked_change = 0
  @time_of_night = @night().middle_of(@month.flyovers[flyover_index].pass)
}

fn App.select_nearest(edit self, night_index: Size) {
  night = @month.nights[night_index]
  nearest = @filter.selectable(@month, night).min_by(index => {
    (night.middle_of(@month.flyovers[index].pass) - @time_of_night).abs()
  })

  @night_index = night_index
  @selected = nearest
  @marked_change = 0
}
