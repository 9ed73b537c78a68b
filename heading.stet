// Keeps a swing from costing the boat her heading.
//
// On its way to a new angle, a thruster can lose its leverage faster than the others can ramp up to
// make up for it. Such a swing is slowed, but it mustn't wait for a moment that will never come.
// - It waits for no more than the plan's moment. Over the shorter way round, a thruster's leverage
//   never falls and then rises again, and at the end there's enough for the plan.
// - It waits for no more than the solver would give if it didn't swing. The solver won't spoil the
//   push to ramp up a thruster that has next to no leverage.

import ./effort { Scale, Vector, direction_of }
import ./goal { Plan }
import ./solver { Part, Ray }
import ./thruster { Envelope }

// Finds a swing's speed to one part in a million.
const halvings = 20

// Cuts each swing down to what its thruster should do in this tick. It works in `parts`, and
// changes their reach and their loads.
pub fn pace_swings(
  edit swings: [F64],
  edit parts: [Part],
  envelopes: [Envelope],
  plan: Plan,
  scale: Scale,
) {
  require swings.size == parts.size, envelopes.size == parts.size

  for i, edit swing in swings {
    swing = swing.clamp(-envelopes[i].max_swing, envelopes[i].max_swing)
  }

  for side in [1.0, -1.0] {
    at_full_pace = moment_at_pace(swings, edit parts, envelopes, side, 1.0)
    if at_full_pace >= side * plan.effort.moment { continue }

    swing_at_pace(swings, edit parts, envelopes, side, 0.0)
    if_stopped = solver.solve(edit parts, plan.goal, scale.lever())
    needed = min(side * plan.effort.moment, side * if_stopped.moment)
    if at_full_pace >= needed { return }

    var slow = 0.0, fast = 1.0
    for _ in 0..halvings {
      pace = (slow + fast) / 2.0
      is_enough = moment_at_pace(swings, edit parts, envelopes, side, pace) >= needed
      if is_enough { slow = pace } else { fast = pace }
    }

    for i, edit swing in swings { swing = paced(parts[i], envelopes[i], swing, side, slow) }

    // The range of moments can't end below the plan's and also begin above it.
    return
  }
}

// Returns the greatest moment to one side, if the swings that lose some are slowed to `pace`.
fn moment_at_pace(
  swings: [F64],
  edit parts: [Part],
  envelopes: [Envelope],
  side: F64,
  pace: F64,
) -> F64 {
  require swings.size == parts.size, envelopes.size == parts.size

  swing_at_pace(swings, edit parts, envelopes, side, pace)
  solver.greatest_moment(parts, side)
}

fn swing_at_pace(swings: [F64], edit parts: [Part], envelopes: [Envelope], side: F64, pace: F64) {
  require swings.size == parts.size, envelopes.size == parts.size

  for i, edit part in parts {
    part = after_swing(part, envelopes[i], paced(part, envelopes[i], swings[i], side, pace))
  }
}

fn paced(part: Part, envelope: Envelope, swing: F64, side: F64, pace: F64) -> F64 {
  before = after_swing(part, envelope, 0.0).greatest_moment(side)
  after = after_swing(part, envelope, swing).greatest_moment(side)
  if after < before { swing * pace } else { swing }
}

// Returns the part that a thruster can play in this tick, once it has swung as far as it can.
pub fn after_swing(part: Part, envelope: Envelope, swing: F64) -> Part {
  if part.capacity == 0.0 { return Part { position: part.position } }

  ray = Ray {
    direction: direction_of(envelope.command(swing, 0.0).angle),
    low: min(envelope.low_thrust / part.capacity, 1.0),
    high: min(envelope.high_thrust / part.capacity, 1.0),
  }

  Part { ..part, reach: :along(ray), preferred: Vector.zero() }
}
