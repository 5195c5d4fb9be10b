// What the user is looking at. This module knows nothing about the screen.
import ./arc { Arc }
import ./clock { Span }
import ./month { Month, Night }
import ./passes { Stretch }
import ./rough
import ./search { Flyover }
import ./sky { Sight }
import ./strip { Axis }

pub table Direction | step: Int {
  earlier           | -1
  later             | 1
}

// How many seconds the strip shows, from the widest view to the closest.
pub table Zoom | seconds: Int? {
  whole_night  | none
  four_hours   | 4 * clock.hour
  one_hour     | clock.hour
  one_pass     | 20 * clock.minute
}

pub type App {
  pub readonly month: Frozen<Month>,
  pub readonly night_index: Size = 0,
  pub readonly zoom: Zoom = :whole_night,
  pub readonly is_arc_open: Bool = false,  // The selected pass is shown in place of the strip.
  pub readonly is_visible_only: Bool = false,
  pub readonly only_satellite: Size? = none,  // A position in the yard's list.

  // A position in `month.flyovers`. It's none only if the night shows no pass.
  pub readonly selected: Size? = none,

  // Which of the selected pass's changes is marked on its arc.
  pub marked_change: Size = 0,

  // The time of night that's kept while moving between nights, in seconds from a night's start.
  time_of_night: Int,
}
  // Nothing that the user does changes a pass.
  claim every method { identical(@month, old @month) }

  claim @night_index < @month.nights.size
  claim if @selected is some(index) { @month.nights[@night_index].flyovers.has(index) }

pub fn App.new(take forecast: Month) -> App {
  var state = App { time_of_night: forecast.night_hours().start, month: Frozen.of(forecast) }
  state.select_nearest(0)
  state
}

pub fn App.night(self) -> read Night { @month.nights[@night_index] }

// Returns the selected pass, for its summary and its arc.
pub fn App.arc(self) -> Arc? {
  claim (result is none) == (@selected is none)
  claim if result is some(pass) and @selected is some(index) {
    pass.shows(@month.flyovers[index], @month.yard, @night())
  }

  // What's given as a rise or a set is never just an end of the month.
  claim if result is some(pass) and pass.is_whole {
    not pass.track.is_up(pass.span.end)
      and if passes.can_leap(pass.track, @month.searched) {
        not pass.track.is_up(pass.span.start - 1)
      }
  }

  Arc(@month, @night(), try @selected)
}

// Returns the columns of a night's row. Zooming in centers them on the selected pass, or on the
// best of it to watch if it doesn't fit.
pub fn App.axis(self, night_index: Size, columns: Size) -> Axis {
  require night_index < @month.nights.size, columns >= 1

  // Zoomed out, the row has all of its night.
  claim result.columns == columns
  claim if @zoom is :whole_night and @month.nights[night_index].sun_down is some(hours) {
    result.cell(0).start <= hours.start and hours.end <= result.cell(columns - 1).end
  }

  // If the selected pass can be seen in its night, some of that is in view at any zoom.
  claim if night_index == @night_index
      and @selected is some(index)
      and @night().sun_down is some(hours)
      and any second in hours.start..hours.end { @is_seen_at(index, second) } {
    any second in hours.start..hours.end {
      @is_seen_at(index, second) and result.start <= second < result.start + columns * result.step
    }
  }

  Axis.covering(@shown_span(@month.nights[night_index]), columns)
}

spec fn App.is_seen_at(self, index: Size, second: Int) -> Bool {
  flyover = @month.flyovers[index]
  flyover.pass.span.has(second) and @month.yard.track(flyover.satellite).can_be_seen(second)
}

fn App.shown_span(self, night: Night) -> Span {
  whole = @month.night_hours().shifted(night.span.start)
  seconds = @zoom.seconds else return whole
  reach = min(seconds, whole.size()) / 2
  center = if @selected is some(index) { @center_of(index, 2 * reach) } else { @time_of_night }
  Span { start: center - reach, end: center + reach }.shifted(night.span.start)
}

// Returns where a view of `width` seconds is centered, in seconds from the selected night's start.
fn App.center_of(self, flyover: Size, width: Int) -> Int {
  proved require flyover < @month.flyovers.size

  claim if @night().sun_down is some(hours)
      and width >= 2
      and width % 2 == 0
      and any second in hours.start..hours.end { @is_seen_at(flyover, second) } {
    any second in hours.start..hours.end {
      @is_seen_at(flyover, second)
        and -width / 2 <= second - @night().span.start - result < width / 2
    }
  }

  (pass, night) = (@month.flyovers[flyover].pass, @night())
  if pass.span.size() > width
      and night.sun_down is some(hours)
      and pass.longest_visible(hours) is some(part) {
    prove @is_seen_at(flyover, part.middle())
    return part.middle() - night.span.start
  }

  @time_of(flyover, night)
}

// Returns a span that holds every row, whatever is selected and at any zoom. A view that's centered
// on an end of the night reaches past it by half its width, and by a little for whole columns.
pub fn App.reach(self) -> Span {
  hours = @month.night_hours()
  margin = Zoom.all.filter_map(zoom => zoom.seconds).max() else panic("some zooms have a width")
  Span {
    start: @month.nights[0].span.start + hours.start - margin,
    end: @month.nights[month.night_count - 1].span.start + hours.end + margin,
  }
}

// Returns the color of each column in a night's row.
pub fn App.colors(self, night_index: Size, axis: Axis) -> List<Sight?> {
  require night_index < @month.nights.size

  claim result.size == axis.columns

  // Nothing is made up, and no second of the night looks better than its column.
  claim every column, color in result {
    if axis.cell(column) returns cell {
      (if color is some(sight) { @may_show(sight, cell) } else { true }) and every sight: Sight {
        if @must_show(sight, cell, night_index) { strip.does_justice(color, sight) }
      }
    }
  }

  axis.paint(@shown_stretches(night_index))
}

// Some satellite looks like `sight` during `cell`.
pub spec fn App.may_show(self, sight: Sight, cell: Span) -> Bool {
  any satellite in 0..@month.yard.satellites.size {
    any second in cell.start..cell.end { @shows(satellite, second, sight) }
  }
}

// The same, at a second in the night's hours, and for a satellite whose leaps are safe.
pub spec fn App.must_show(self, sight: Sight, cell: Span, night_index: Size) -> Bool {
  hours = @month.nights[night_index].sun_down else return false
  any satellite in 0..@month.yard.satellites.size {
    passes.can_leap(@month.yard.track(satellite), @month.searched)
      and any second in cell.start..cell.end {
        hours.has(second) and @shows(satellite, second, sight)
      }
  }
}

spec fn App.shows(self, satellite: Size, second: Int, sight: Sight) -> Bool {
  @lets_through(satellite, sight) and @month.yard.track(satellite).sight(second) == sight
}

spec fn App.lets_through(self, satellite: Size, sight: Sight) -> Bool {
  (@only_satellite is none or @only_satellite == satellite)
    and (sight == :visible or not @is_visible_only)
}

fn App.shown_stretches(self, night_index: Size) -> List<Stretch> {
  require night_index < @month.nights.size

  claim every stretch in result { @is_real(stretch) }
  claim every cell: Span {
    every sight: Sight {
      if @must_show(sight, cell, night_index) {
        any stretch in result { stretch.sight == sight and stretch.span.overlaps(cell) }
      }
    }
  }

  listed = @month.nights[night_index].flyovers
  var shown = List<Stretch>()
  for done, index in listed {
    invariant every stretch in shown { @is_real(stretch) }
    invariant every earlier in listed[..done] {
      every stretch in @month.flyovers[earlier].pass.stretches {
        if @lets_through(@month.flyovers[earlier].satellite, stretch.sight) { shown.has(stretch) }
      }
    }

    shown.append(@shown_parts(index))
  }

  proof month.nights_have_every_sight(@month, night_index)
  shown
}

spec fn App.is_real(self, stretch: Stretch) -> Bool {
  any satellite in 0..@month.yard.satellites.size {
    @lets_through(satellite, stretch.sight) and stretch.is_true_to(@month.yard.track(satellite))
  }
}

fn App.shown_parts(self, index: Size) -> List<Stretch> {
  flyover = @month.flyovers[index]
  if @only_satellite is some(only) and flyover.satellite != only { return [] }
  flyover.pass.stretches.filter(stretch => stretch.sight == :visible or not @is_visible_only)
}

// Returns the passes that can be selected in `night`.
fn App.shown_flyovers(self, night: Night) -> List<Size> {
  claim every index in result { night.flyovers.has(index) }

  night.flyovers.filter(index => @is_shown(index, night))
}

fn App.is_shown(self, index: Size, night: Night) -> Bool {
  @shown_parts(index).any(part => part.span.overlaps(night.span))
}

// Whether any of the night's passes that the filters let through is rough.
pub fn App.has_rough_pass(self, night_index: Size) -> Bool {
  require night_index < @month.nights.size

  claim result == any index in @month.nights[night_index].flyovers {
    @shows_rough(@month.flyovers[index], @month.nights[night_index])
  }

  night = @month.nights[night_index]
  night.flyovers.any(index => {
    flyover = @month.flyovers[index]
    satellite = @month.yard.satellites[flyover.satellite]
    rough.days(satellite, arc.shown_span(flyover.pass, night)) is not none
      and @is_shown(index, night)
  })
}

spec fn App.shows_rough(self, flyover: Flyover, night: Night) -> Bool {
  whole = flyover.pass.span
  judged = if whole.end - whole.start <= 86_400 { whole } else { whole.cut_to(night.span) }
  flyover.satellite < @month.yard.satellites.size
    and rough.is_rough(@month.yard.satellites[flyover.satellite], judged)
    and any stretch in flyover.pass.stretches {
      @lets_through(flyover.satellite, stretch.sight) and stretch.span.overlaps(night.span)
    }
}

pub fn App.toggle_visible_only(edit self) {
  @is_visible_only = not @is_visible_only
  @reselect_if_hidden()
}

// Shows each satellite alone in turn, and then all again. They share a row on the strip, where one
// that's visible all night would cover the rest.
pub fn App.cycle_satellites(edit self) {
  next = if @only_satellite is some(only) { only + 1 } else { 0 }
  @only_satellite = if next < @month.yard.satellites.size { next } else { none }
  @reselect_if_hidden()
}

fn App.reselect_if_hidden(edit self) {
  if not @shown_flyovers(@night()).any(index => index == @selected) {
    @select_nearest(@night_index)
  }
}

pub fn App.open_arc(edit self) {
  claim identical(@arc(), (old self).arc())

  if @selected is not none { @is_arc_open = true }
}

pub fn App.close_arc(edit self) {
  claim identical(@arc(), (old self).arc())

  @is_arc_open = false
}

// The arc is one step past the strip's closest zoom.
pub fn App.zoom_in(edit self) {
  claim identical(@arc(), (old self).arc())

  if Zoom.all.get(Int(@zoom) + 1) is some(closer) { @zoom = closer } else { @open_arc() }
}

pub fn App.zoom_out(edit self) {
  claim identical(@arc(), (old self).arc())

  @zoom = Zoom.all.get(Int(@zoom) - 1) else return
}

// Stops at either end of the month.
pub fn App.move_nights(edit self, count: Int) {
  target = (@night_index + count).clamp(0, month.night_count - 1)
  if target != @night_index { @select_nearest(target) }
}

// Selects the neighboring pass, which may be in another night. Stays put if there's none.
pub fn App.move_pass(edit self, direction: Direction) {
  listed = @shown_flyovers(@night())
  position = listed.find_where(index => index == @selected)
  if position is some(at) and listed.get(at + direction.step) is some(neighbor) {
    return @select(@night_index, neighbor)
  }

  var night_index = @night_index + direction.step
  while @month.nights.get(night_index) is some(night) {
    others = @shown_flyovers(night)
    nearest = if direction is :later { others.first() } else { others.last() }
    if nearest is some(index) { return @select(night_index, index) }
    night_index += direction.step
  }
}

fn App.select(edit self, night_index: Size, flyover: Size) {
  proved require night_index < @month.nights.size, @month.nights[night_index].flyovers.has(flyover)

  @night_index = night_index
  @selected = flyover
  @marked_change = 0
  @time_of_night = @time_of(flyover, @night())
}

fn App.select_nearest(edit self, night_index: Size) {
  night = @month.nights[night_index]
  nearest = @shown_flyovers(night).min_by(index => (@time_of(index, night) - @time_of_night).abs())
  @night_index = night_index
  @selected = nearest
  @marked_change = 0
}

// Returns the middle of a pass's time in `night`, in seconds from that night's start.
fn App.time_of(self, flyover: Size, night: Night) -> Int {
  hours = night.sun_down else panic("a night with a pass has a sunset")
  @month.flyovers[flyover].pass.span.cut_to(hours).middle() - night.span.start
}
