// Circular orbits.
import math { tau }
import vectors { vec3 }
import ./clock
import ./earth { Vector }

// The Earth's gravity, in km³/s², and the part of it that comes from the equator's bulge.
const gravity = 398_600.4418
const j2 = 0.00108263

// Nothing orbits below 100 km, where the air ends, or beyond the reach of the Earth's gravity.
pub const min_altitude = 100.0
pub const max_altitude = 1_500_000.0

// Thousands of years from its epoch, rounding can lengthen a second's flight by a part in 10,000.
const rounding_margin = 1.001

// An orbit as its owner gives it. The angles are in degrees.
pub data Elements {
  altitude: F64,  // Kilometers above the equator.
  inclination: F64,
  node: F64,        // The right ascension at which it crosses the equator northward, at `epoch`.
  phase: F64,       // How far the satellite is past that crossing, at `epoch`.
  epoch: F64,       // Seconds since 1970. Published epochs have a fraction.
  drag: F64 = 0.0,  // At d days from `epoch`, the phase is ahead by drag × d² whole turns.
}

// The rates are in radians a second. Drag adds `rate_gain` to the phase's rate with each second.
pub type Orbit { elements: Elements, radius: F64, phase_rate: F64, node_rate: F64, rate_gain: F64 }

// The bulge swings a low orbit around by up to 9° a day, so a month's forecast can't leave it out.
pub fn Orbit.new(elements: Elements) -> Orbit {
  radius = earth.radius + elements.altitude
  mean_motion = (gravity / radius.powi(3)).sqrt()
  bulge = 1.5 * j2 * (earth.radius / radius).powi(2)
  cosine = elements.inclination.to_radians().cos()
  Orbit {
    elements,
    radius,
    phase_rate: mean_motion * (1.0 + bulge * (4.0 * cosine * cosine - 1.0)),
    node_rate: -mean_motion * bulge * cosine,
    rate_gain: 2.0 * elements.drag * tau / F64(clock.day).powi(2),
  }
}

// Returns the altitude at which the mean anomaly, which the bulge speeds or slows, turns this
// often.
pub fn altitude_for(turns_a_day: F64, inclination: F64) -> F64 {
  rate = turns_a_day * tau / F64(clock.day)
  cosine = inclination.to_radians().cos()
  var radius = (gravity / rate.powi(2)).cbrt()

  // Above the ground, each round adds more than two correct digits.
  for _ in 0..8 {
    speedup = 1.0 + 0.75 * j2 * (earth.radius / radius).powi(2) * (3.0 * cosine * cosine - 1.0)
    radius = (gravity / (rate / speedup).powi(2)).cbrt()
  }

  radius - earth.radius
}

pub fn Orbit.position(self, second: Int) -> Vector {
  elapsed = F64(second) - @elements.epoch
  phase = @elements.phase.to_radians() + (@phase_rate + @rate_gain * elapsed / 2.0) * elapsed
  node = @elements.node.to_radians() + @node_rate * elapsed
  tilt = @elements.inclination.to_radians()
  from_node = vec3(phase.cos(), phase.sin() * tilt.cos(), phase.sin() * tilt.sin())
  earth.turn_east(from_node.scale(@radius), node - earth.sidereal_angle(second))
}

// For a day from `second`, no one on the ground sees the satellite move faster than this many
// kilometers a second. Drag counts whatever its sign, since it can turn a slow satellite around.
pub fn Orbit.speed_limit(self, second: Int) -> F64 {
  from_drag = @rate_gain.abs() * ((F64(second) - @elements.epoch).abs() + F64(clock.day))
  rounding_margin * @radius * (@phase_rate + from_drag + (@node_rate - earth.spin_rate).abs())
}
