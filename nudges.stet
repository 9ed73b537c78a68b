// Keeps the push up while the thrusters take up a nudge.
//
// Near their limits, a nudge can swing them all, and on the way their pushes don't quite add up.
// The solver would ramp them all down to keep the push's direction, and they'd be slow to come
// back. So when the plan is near, they swing in step, and the push's size counts as much as its
// direction.

import ./effort { Effort, Scale }
import ./goal { Plan }
import ./solver { Part }
import ./steering { Aim, nudge, nudge_degrees }
import ./thruster { Envelope, Memory }

// A nudge may begin a little way from the last plan, and stray further before it's taken up.
const near_enough = 4.0 * nudge

// The solver's usual answer stands if it loses no more than this, as it does once they've settled.
const least_loss = nudge / 20.0

// An idle thruster counts as having this load, so that its swing is neither instant nor endless.
const idle_load = 0.02

// `present` is what the thrusters would give if they were left as they are.
pub fn is_near(present: Effort, plan: Plan, scale: Scale) -> Bool {
  scale.capacity > 0.0 and scale.share_of(plan.effort.minus(present)) <= near_enough
}

// Slows the swings so that each thruster's push is the same share of the way from its present one
// to its aim. Any such mix of two plans gives a mix of their efforts. The slowest keeps its full
// speed, and none waits for a swing that's longer than a nudge calls for.
pub fn swing_in_step(edit swings: [F64], envelopes: [Envelope], memories: [Memory], aims: [Aim]) {
  require envelopes.size == swings.size, memories.size == swings.size, aims.size == swings.size

  if swings.any(swing => swing.abs() > nudge_degrees.to_radians()) { return }

  var share = 1.0
  for i, swing in swings {
    if swing.abs() <= envelopes[i].max_swing { continue }

    gain = gain_of(envelopes[i], memories[i], aims[i])
    share = min(share, weighted(envelopes[i].max_swing / swing.abs(), 1.0 / gain))
  }

  for i, edit swing in swings {
    swing *= weighted(share, gain_of(envelopes[i], memories[i], aims[i]))
  }
}

// How many times harder a thruster is going to push.
fn gain_of(envelope: Envelope, last: Memory, aim: Aim) -> F64 {
  if envelope.capacity == 0.0 { return 1.0 }

  present = envelope.holding(last)
  (aim.thrust / envelope.capacity + idle_load) / (present.thrust / envelope.capacity + idle_load)
}

// How far a push has turned when it's some share of the way to one that's `gain` times as large.
fn weighted(share: F64, gain: F64) -> F64 { share * gain / (1.0 - share + share * gain) }

// Gives the parts their loads for this tick.
pub fn share_out(edit parts: [Part], plan: Plan, is_taking_up_nudge: Bool, scale: Scale) {
  loss = plan.effort.minus(solver.solve(edit parts, plan.goal, scale.lever()))
  if is_taking_up_nudge and loss.push_along(plan.goal) > scale.push_share(least_loss) {
    _ = solver.solve(edit parts, plan.effort, scale.lever(), :nearest)
  }
}
