// Takes each thrust to a whole number of its drive's steps. A thruster's limit, its ramp and its
// budget come first, so the step isn't always the nearest. If none fits all three, the ramp gives
// way. `round_thrusts` gives the answer, and nothing after it rounds again.

import ./power { Watts }
import ./rules
import ./solver { Part, Ray }
import ./thruster { Envelope, Thruster, any_step_beside_will_do, step_with_slack }

// Each draws no more than the one before. `down` goes up if the step below is past the ramp, and
// `past_ramp` takes it anyway.
type Rounding = nearest | down | past_ramp

pub fn are_used(thrusters: [Thruster]) -> Bool { thrusters.any(each => each.thrust_step > 0.0) }

// The most push that rounding can cost, in newtons.
pub fn greatest_cost(thrusters: [Thruster], envelopes: [Envelope]) -> F64 {
  require envelopes.size == thrusters.size

  var cost = 0.0
  for i, thruster in thrusters { cost += min(thruster.thrust_step, envelopes[i].capacity) }
  cost
}

// Rounds each switchboard's thrusts to their nearest steps if its budget covers those, and
// otherwise down. Where its cutback takes them past their ramps, it spares each thruster that it
// can.
pub fn round_thrusts(
  edit thrusts: [F64],
  thrusters: [Thruster],
  envelopes: [Envelope],
  budgets: Watts,
) {
  require thrusters.size == thrusts.size, envelopes.size == thrusts.size
  proved require every thruster in thrusters { rules.is_valid(thruster) }
  proved require every i, envelope in envelopes {
    envelope.fits(thrusters[i]) and envelope.allows_thrust(thrusts[i])
  }

  claim every i, thrust in thrusts {
    is_rounded(thrust, (old thrusts)[i], thrusters[i], envelopes[i])
  }

  at_nearest = rounded_draws(thrusts, thrusters, envelopes, :nearest)
  var past_ramps = rounded_draws(thrusts, thrusters, envelopes, :past_ramp)
  for i, edit thrust in thrusts {
    (thruster, envelope, board) = (thrusters[i], envelopes[i], thrusters[i].switchboard)
    var rounding: Rounding = if at_nearest[board] <= budgets[board] { :nearest } else { :down }
    if envelope.cutback is :to_step_below {
      sparing = thruster.draw(stepped(thrust, thruster, envelope, :down))
        - thruster.draw(stepped(thrust, thruster, envelope, :past_ramp))
      is_spared = past_ramps[board] + sparing <= budgets[board]
      if is_spared { past_ramps[board] += sparing } else { rounding = :past_ramp }
    }

    thrust = stepped(thrust, thruster, envelope, rounding)
  }
}

// A thruster that's ramping down may have to be rounded up, and the others may have spent the power
// that this takes. This returns whether they have.
pub fn lack_room(
  thrusts: [F64],
  thrusters: [Thruster],
  envelopes: [Envelope],
  budgets: Watts,
) -> Bool {
  require thrusters.size == thrusts.size, envelopes.size == thrusts.size
  proved require every thruster in thrusters { rules.is_valid(thruster) }

  are_used(thrusters)
    and not power.covers(budgets, rounded_draws(thrusts, thrusters, envelopes, :down))
}

// Holds the parts to their lowest steps, wherever the budget covers those, so that sharing the
// request out again leaves the power for them.
pub fn make_room(edit parts: [Part], thrusters: [Thruster], envelopes: [Envelope]) {
  require thrusters.size == parts.size, envelopes.size == parts.size

  for i, edit part in parts {
    if envelopes[i].cutback is not :to_step_below and part.reach is :along(ray) {
      lowest = stepped(envelopes[i].low_thrust, thrusters[i], envelopes[i], :down)
      part.reach = :along(Ray { ..ray, low: min(lowest / part.capacity, ray.high) })
    }
  }
}

fn rounded_draws(
  thrusts: [F64],
  thrusters: [Thruster],
  envelopes: [Envelope],
  rounding: Rounding,
) -> Watts {
  require thrusters.size == thrusts.size, envelopes.size == thrusts.size
  proved require every thruster in thrusters { rules.is_valid(thruster) }

  power.draws_at(thrusters, i => stepped(thrusts[i], thrusters[i], envelopes[i], rounding))
}

fn stepped(thrust: F64, thruster: Thruster, envelope: Envelope, rounding: Rounding) -> F64 {
  claim if rules.is_valid(thruster) and envelope.fits(thruster) and envelope.allows_thrust(thrust) {
    is_rounded(result, thrust, thruster, envelope)
  } by {
    any_step_beside_will_do(envelope, thruster, thrust)
  }

  claim if thruster.thrust_step == 0.0 { identical(result, thrust) }

  if thruster.thrust_step == 0.0 { return thrust }

  // There's no power to be saved on a thruster that draws none.
  way: Rounding = if thruster.rated_power > 0.0 { rounding } else { :nearest }
  (below, above) = (thruster.step_below(thrust), thruster.step_above(thrust))
  is_above_nearer = (above - thrust).abs() < (thrust - below).abs()
  step = if way is :nearest and is_above_nearer { above } else { below }
  is_held_up = way is not :past_ramp and step < envelope.lowest_step(thruster)
  envelope.in_steps(thruster)
    .nearest_thrust(if is_held_up { envelope.lowest_step(thruster) } else { step })
}

// Rounding gives a whole step that may be commanded. It never moves a thrust by more than a step,
// apart from the slack, and a drive that takes any thrust keeps the one that it has.
pub spec fn is_rounded(thrust: F64, before: F64, thruster: Thruster, envelope: Envelope) -> Bool {
  envelope.allows_step(thruster, thrust)
    and (thrust - before).abs() <= step_with_slack * thruster.thrust_step
    and (if thruster.thrust_step == 0.0 { identical(thrust, before) })
}
