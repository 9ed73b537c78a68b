// Decides where the thrusters should point. It plans as if they could swing and ramp at once, so
// that one which faces the wrong way is turned round even though its first few degrees gain
// nothing.
//
// The best plan can change abruptly, since the smallest nudge can reverse a load that's near zero.
// So each thruster is kept on a short leash around a home angle, and the others make up for it.
// Homes move only in proportion to the stick's travel, and wobbling it doesn't count as travel.

import math { pi, tau }
import ./effort { Effort, Scale, Vector, direction_of }
import ./ready
import ./solver { Part, Ray }
import ./thruster { Envelope }

// The play in the stick, as a share of the thrusters' capacity. It's also the most push that's
// given up for the sake of the leashes.
const nudge = 0.02

// The most moment that's given up for them, which is too little to be reported.
const spare_moment = 0.002

const leash = 10.0.to_radians()

// How far a home may move for each nudge that the stick travels.
const swing_per_nudge = 20.0.to_radians()

pub type Steering {
  // This trails the request by up to a nudge.
  anchor: Effort = Effort {},
  pub readonly aims: List<Aim>,
}

pub type Aim { is_working: Bool = false, home: F64 = 0.0, angle: F64 = 0.0 }

pub fn Steering.new(count: Size) -> Steering { Steering { aims: List.filled(count, Aim {}) } }

pub fn Aim.swing_from(self, angle: F64) -> F64 { shorter_way(angle, @angle) }

// Aims each thruster, and returns what they'll give once they've swung and ramped.
pub fn Steering.aim(
  edit self,
  edit parts: [Part],
  envelopes: [Envelope],
  request: Effort,
  scale: Scale,
) -> Effort {
  require parts.size == @aims.size, envelopes.size == @aims.size

  has_lost_one = @note_health(envelopes)
  if scale.capacity == 0.0 { return Effort {} }

  best = plan_freely(edit parts, envelopes, request, scale)
  travel = @drag_anchor(request, scale)
  @move_homes(parts, if has_lost_one { pi } else { travel / nudge * swing_per_nudge })

  // Making up for a leashed thruster may take another to the end of its leash.
  var planned = best
  for _ in 0..parts.size {
    if not @follow_loads(edit parts) { break }
    planned = solver.solve(edit parts, request, scale.lever())
  }

  if can_spare(best.minus(planned), scale) { return planned }

  _ = plan_freely(edit parts, envelopes, request, scale)
  @anchor = request
  @move_homes(parts, pi)
  _ = @follow_loads(edit parts)
  best
}

fn can_spare(loss: Effort, scale: Scale) -> Bool {
  loss.push() <= scale.push_share(nudge) and loss.moment.abs() <= scale.moment_share(spare_moment)
}

// A thruster that's out of use, or has just come into use, is at home wherever it points. Returns
// whether one has dropped out since the last tick.
fn Steering.note_health(edit self, envelopes: [Envelope]) -> Bool {
  require envelopes.size == @aims.size

  var has_lost_one = false
  for i, edit aim in @aims {
    (angle, is_working) = (envelopes[i].angle, envelopes[i].capacity > 0.0)
    if aim.is_working and not is_working { has_lost_one = true }
    if not (aim.is_working and is_working) { aim = Aim { is_working, home: angle, angle } }
  }

  has_lost_one
}

// Returns how far the anchor had to move, as a share of the capacity.
fn Steering.drag_anchor(edit self, request: Effort, scale: Scale) -> F64 {
  trail = @anchor.minus(request)
  distance = scale.share_of(trail)
  if distance <= nudge { return 0.0 }

  @anchor = request.plus(trail.times(nudge / distance))
  distance - nudge
}

fn Steering.move_homes(edit self, parts: [Part], most: F64) {
  require parts.size == @aims.size

  for i, edit aim in @aims {
    if aim.is_working { aim.home += aim.swing_to(parts[i].load).clamp(-most, most) }
  }
}

// Aims each thruster whose direction is still open along its load. If its leash won't reach, its
// direction is fixed where the leash ends. Returns whether that happened to any.
fn Steering.follow_loads(edit self, edit parts: [Part]) -> Bool {
  require parts.size == @aims.size

  var has_fixed_one = false
  for i, edit aim in @aims {
    if not aim.is_working or parts[i].reach is :along(_) { continue }

    swing = aim.swing_to(parts[i].load)
    aim.angle = aim.home + swing.clamp(-leash, leash)
    if swing.abs() > leash {
      parts[i].reach = :along(Ray { direction: direction_of(aim.angle) })
      has_fixed_one = true
    }
  }

  has_fixed_one
}

// A load this small is only the solver's rounding, and has no direction to follow.
const least_load = 1e-6

fn Aim.swing_to(self, load: Vector) -> F64 {
  if load.length() < least_load { 0.0 } else { shorter_way(@home, load.y.atan2(load.x)) }
}

fn plan_freely(edit parts: [Part], envelopes: [Envelope], request: Effort, scale: Scale) -> Effort {
  require envelopes.size == parts.size

  for i, edit part in parts {
    part = Part { position: part.position, capacity: envelopes[i].capacity }
  }

  ready.prefer_pattern(edit parts)
  solver.solve(edit parts, request, scale.lever())
}

fn shorter_way(from: F64, to: F64) -> F64 { (to - from + pi).floor_mod(tau) - pi }
