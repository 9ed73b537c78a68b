// Decides where the thrusters should point. It plans as if they could swing and ramp at once, so
// that one which faces the wrong way is turned round even though its first few degrees gain
// nothing.
//
// The best plan can change abruptly, since the smallest nudge can reverse a load that's near zero.
// So each thruster is kept on a short leash around a home angle, and the others make up for it.
// Homes move only in proportion to the stick's travel, and wobbling it doesn't count as travel.
// When that costs too much, the leashes are let out, but only as far as they have to be.

import math { pi }
import ./effort { Effort, Scale, Vector, shorter_way }
import ./goal { Plan }
import ./ration
import ./ready
import ./solver { Arc, Part }
import ./thruster { Envelope }

// The play in the stick, as a share of the thrusters' capacity. It's also the most push that's
// given up for the sake of the leashes.
pub const nudge = 0.02

// Whole steps, or a round request, can come to exactly a nudge. This has that count as within one,
// however its sum rounds.
const nudge_with_margin = nudge + 1e-12

// The ready pattern spends power too, and the best plan may already have lost this much push to it.
const pattern_cost = 0.0005

// However coarse the drives' steps are, this much push may still be given up for the leashes.
const least_spare_push = nudge / 10.0

// The most moment that's given up for the leashes, which is too little to be reported.
const spare_moment = 0.002

const leash = 10.0.to_radians()

// How far a home may move for each nudge that the stick travels.
const swing_per_nudge = 20.0.to_radians()

// The most that a nudge swings a thruster: across its leash, and as far again as its home moves.
pub const nudge_degrees = 40.0

// The swings that are tried when the leashes cost too much, in degrees, up to the widest that an
// Arc can be. They begin well short of what a nudge is allowed, since one that's spread over many
// ticks may take several.
const long_leashes = [20.0, 30.0, 40.0, 50.0, 60.0, 70.0, 80.0, 90.0]

pub type Steering {
  // This trails the request by up to a nudge.
  anchor: Effort = Effort {},
  // Whether the stick has been more than a nudge from its center since setup.
  is_under_way: Bool = false,
  pub readonly aims: List<Aim>,
}

pub type Aim {
  is_working: Bool = false,
  home: F64 = 0.0,
  angle: F64 = 0.0,
  pub readonly thrust: F64 = 0.0,
}

pub fn Steering.new(count: Size) -> Steering { Steering { aims: List.filled(count, Aim {}) } }

pub fn Aim.swing_from(self, angle: F64) -> F64 { shorter_way(angle, @angle) }

// Aims each thruster, and returns the plan. The parts come fresh from `power.supply`. Of the nudge
// of push that may be given up, `reserve` newtons are kept back for rounding.
pub fn Steering.aim(
  edit self,
  edit parts: [Part],
  envelopes: [Envelope],
  request: Effort,
  scale: Scale,
  reserve: F64,
) -> Plan {
  require parts.size == @aims.size, envelopes.size == @aims.size

  has_lost_one = @note_health(envelopes)
  if parts.all(part => part.capacity == 0.0) { return Plan { goal: request, effort: Effort {} } }

  best = plan_freely(edit parts, request, scale)
  travel = @drag_anchor(request, scale)
  is_first_move = @note_first_move(request, scale)
  home_swing = if has_lost_one or is_first_move { pi } else { travel / nudge * swing_per_nudge }
  @move_homes(parts, home_swing)

  var planned = best.effort
  if @strains_a_leash(parts) { planned = @plan_within(edit parts, leash, best.goal, scale) }
  spare = spare_push(parts, reserve / scale.capacity)
  if not can_spare(best.effort.minus(planned), spare, scale) {
    @anchor = request
    planned = @let_out_leashes(edit parts, home_swing, best, spare, scale)
  }

  @follow_loads(parts)
  Plan { ..best, effort: planned }
}

// Finds the shortest swing that brings the plan near enough to the `best` one, and moves the homes
// to suit. It's measured from where each thruster was aimed, and it's longer than the
// `home_swing` that the stick's travel allows anyway.
fn Steering.let_out_leashes(
  edit self,
  edit parts: [Part],
  home_swing: F64,
  best: Plan,
  most_spare: F64,
  scale: Scale,
) -> Effort {
  require parts.size == @aims.size

  for edit aim in @aims { aim.home = aim.angle }

  for degrees in long_leashes {
    length = degrees.to_radians()
    if length <= home_swing { continue }

    // A short swing has to win back much of the push. Otherwise a slow nudge could walk one
    // thruster right round, a step at a time, when a single swing of the others would have done.
    spare = if degrees < nudge_degrees { min(nudge / 2.0, most_spare) } else { most_spare }
    planned = @plan_within(edit parts, length, best.goal, scale)
    if can_spare(best.effort.minus(planned), spare, scale) {
      // The usual leash then ends where this one did, so the next tick can't swing any further.
      @move_homes(parts, length - leash)
      return planned
    }
  }

  for edit part in parts { part.reach = :any_direction }
  _ = solver.solve(edit parts, best.goal, scale.lever())
  @move_homes(parts, pi)
  best.effort
}

fn spare_push(parts: [Part], reserve: F64) -> F64 {
  whole = if ration.is_rationed(parts) { nudge - pattern_cost } else { nudge }
  max(whole - reserve, least_spare_push)
}

pub fn is_within_a_nudge(answer: Effort, request: Effort, scale: Scale) -> Bool {
  request.minus(answer).push() <= scale.push_share(nudge_with_margin)
}

fn can_spare(loss: Effort, push: F64, scale: Scale) -> Bool {
  loss.push() <= scale.push_share(push) and loss.moment.abs() <= scale.moment_share(spare_moment)
}

// A thruster that's out of use, or has just come into use, is at home wherever it points. Returns
// whether one has dropped out since the last tick.
fn Steering.note_health(edit self, envelopes: [Envelope]) -> Bool {
  require envelopes.size == @aims.size

  var has_lost_one = false
  for i, edit aim in @aims {
    (angle, is_working) = (envelopes[i].angle, envelopes[i].capacity > 0.0)
    if aim.is_working and not is_working { has_lost_one = true }
    if not (aim.is_working and is_working) { aim = Aim { is_working, home: angle, angle } }
  }

  has_lost_one
}

// Returns whether the stick is more than a nudge from its center for the first time. Until then the
// thrusters point wherever they were left, which may be any distance from the ready pattern.
fn Steering.note_first_move(edit self, request: Effort, scale: Scale) -> Bool {
  if @is_under_way or scale.share_of(request) <= nudge_with_margin { return false }

  @is_under_way = true
  true
}

// Returns how far the anchor had to move, as a share of the capacity.
fn Steering.drag_anchor(edit self, request: Effort, scale: Scale) -> F64 {
  trail = @anchor.minus(request)
  distance = scale.share_of(trail)
  if distance <= nudge { return 0.0 }

  @anchor = request.plus(trail.times(nudge / distance))
  distance - nudge
}

fn Steering.move_homes(edit self, parts: [Part], most: F64) {
  require parts.size == @aims.size

  for i, edit aim in @aims {
    if aim.is_working { aim.home += aim.swing_to(parts[i].load).clamp(-most, most) }
  }
}

fn Steering.strains_a_leash(self, parts: [Part]) -> Bool {
  require parts.size == @aims.size

  for i, aim in @aims {
    if aim.is_working and aim.swing_to(parts[i].load).abs() > leash { return true }
  }

  false
}

// Plans again, with each thruster held to within `length` of its home.
fn Steering.plan_within(
  self,
  edit parts: [Part],
  length: F64,
  wanted: Effort,
  scale: Scale,
) -> Effort {
  require parts.size == @aims.size

  for i, edit part in parts { part.reach = :within(Arc.around(@aims[i].home, length)) }
  solver.solve(edit parts, wanted, scale.lever())
}

fn Steering.follow_loads(edit self, parts: [Part]) {
  require parts.size == @aims.size

  for i, edit aim in @aims {
    if aim.is_working {
      aim.angle = aim.home + aim.swing_to(parts[i].load).clamp(-leash, leash)
      aim.thrust = parts[i].thrust()
    }
  }
}

// A load this small is only the solver's rounding, and has no direction to follow.
const least_load = 1e-6

fn Aim.swing_to(self, load: Vector) -> F64 {
  if load.length() < least_load { 0.0 } else { shorter_way(@home, load.y.atan2(load.x)) }
}

fn plan_freely(edit parts: [Part], request: Effort, scale: Scale) -> Plan {
  ready.prefer_pattern(edit parts)
  goal.pursue(edit parts, request, scale)
}
