// What can be seen from the yard at any one second.
import ./earth { Site, SkyPoint }
import ./orbit { Orbit }
import ./skyline { Skyline }
import ./sun

// How a satellite that's above the horizon looks, from the farthest from being seen to the nearest.
pub type Sight = blocked | shadowed | twilight | visible

// The sky is dark enough once the Sun is `dark_depth` degrees below the horizon.
pub data Sky { site: Site, skyline: Skyline, dark_depth: F64 }

pub fn Sky.sun_elevation(self, second: Int) -> F64 {
  @site.look_along(sun.direction(second)).elevation
}

pub fn Sky.is_dark(self, second: Int) -> Bool { @sun_elevation(second) <= -@dark_depth }

pub fn Sky.is_open_at(self, point: SkyPoint) -> Bool {
  point.elevation > @skyline.height_at(point.azimuth)
}

// One satellite, as seen from one yard.
pub data Track { sky: Sky, orbit: Orbit }

pub fn Track.point(self, second: Int) -> SkyPoint { @sky.site.look_at(@orbit.position(second)) }

fn Track.height(self, second: Int) -> F64 { @sky.site.height_of(@orbit.position(second)) }

pub fn Track.is_up(self, second: Int) -> Bool { @height(second) > 0.0 }

pub fn Track.is_sunlit(self, second: Int) -> Bool {
  sun.shines_on(@orbit.position(second), sun.direction(second))
}

// The spec's rule, in its own words. No skyline is lower than the horizon.
pub spec fn Track.can_be_seen(self, second: Int) -> Bool {
  @is_sunlit(second) and @is_up(second) and @sky.is_open_at(@point(second)) and @sky.is_dark(second)
}

// Returns none while the satellite is below the horizon.
pub fn Track.sight(self, second: Int) -> Sight? {
  claim (result == :visible) == @can_be_seen(second)
  claim (result is not none) == @is_up(second)

  // The reason that's given for not seeing it is a true one.
  claim if result == :blocked { not @sky.is_open_at(@point(second)) }
  claim if result == :shadowed { not @is_sunlit(second) }
  claim if result == :twilight { not @sky.is_dark(second) }

  // If several things hide it, the skyline counts first, and then the shadow.
  claim if result == :shadowed or result == :twilight { @sky.is_open_at(@point(second)) }
  claim if result == :twilight { @is_sunlit(second) }

  if not @is_up(second) { return none }
  if not @sky.is_open_at(@point(second)) { return :blocked }
  if not @is_sunlit(second) { return :shadowed }
  if @sky.is_dark(second) { :visible } else { :twilight }
}

// For a satellite that's down, returns a number of seconds that it's sure to stay down, counting
// this one. That's how long it would take to fly straight up to the horizon at full speed. The
// Earth's spin alone keeps that under eight hours, so the speed limit lasts long enough.
pub fn Track.seconds_down(self, second: Int) -> Int {
  claim result >= 1

  climb = (-@height(second) / @orbit.speed_limit(second)).to_int() else panic("an orbit is finite")
  max(climb, 1)
}
