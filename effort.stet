// A force on the boat, and a moment about its reference point.

import math { pi, tau }
import vectors { Vec2, vec2 }

pub type Vector = Vec2<F64>

pub data Effort {
  // Newtons ahead.
  surge: F64 = 0.0,
  // Newtons to starboard.
  sway: F64 = 0.0,
  // Newton-meters that turn the bow to starboard.
  moment: F64 = 0.0,
}

pub fn Effort.of_force(position: Vector, force: Vector) -> Effort {
  Effort { surge: force.x, sway: force.y, moment: position.x * force.y - position.y * force.x }
}

pub fn Effort.plus(self, other: Effort) -> Effort {
  Effort { surge: @surge + other.surge, sway: @sway + other.sway, moment: @moment + other.moment }
}

pub fn Effort.minus(self, other: Effort) -> Effort {
  Effort { surge: @surge - other.surge, sway: @sway - other.sway, moment: @moment - other.moment }
}

pub fn Effort.times(self, factor: F64) -> Effort {
  Effort { surge: @surge * factor, sway: @sway * factor, moment: @moment * factor }
}

// The size of the force.
pub fn Effort.push(self) -> F64 { @surge.hypot(@sway) }

// How much of the force is in the direction of another's. That's none if the other has no force.
pub fn Effort.push_along(self, other: Effort) -> F64 {
  size = other.push()
  if size > 0.0 { @surge * (other.surge / size) + @sway * (other.sway / size) } else { 0.0 }
}

pub fn direction_of(angle: F64) -> Vector { vec2(angle.cos(), angle.sin()) }

// The swing from one angle to another, whichever turns they're in.
pub fn shorter_way(from: F64, to: F64) -> F64 { (to - from + pi).floor_mod(tau) - pi }

// What the working thrusters have to give, which small amounts are measured against.
pub data Scale {
  // Newtons, from all of them together.
  capacity: F64,
  // Newton-meters, if each pushes at right angles to its lever.
  moment: F64,
}

// Thrusters that are all at the reference point have no lever, and this stands in for one.
pub const least_lever = 1e-6

// A typical distance to a thruster, in meters. It's divided by, so it's never zero, even when the
// moment is so small that it has rounded to nothing. With no capacity, any length will do.
pub fn Scale.lever(self) -> F64 {
  claim result > 0.0

  lever = if @capacity > 0.0 { @moment / @capacity } else { 1.0 }
  if lever > least_lever { lever } else { least_lever }
}

pub fn Scale.push_share(self, share: F64) -> F64 { share * @capacity }

pub fn Scale.moment_share(self, share: F64) -> F64 { share * @moment }

// The size of a whole effort, as a share of the capacity. The capacity mustn't be zero.
pub fn Scale.share_of(self, effort: Effort) -> F64 {
  effort.push().hypot(effort.moment / @lever()) / @capacity
}
