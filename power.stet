// Keeps what the thrusters draw within their switchboards' budgets. The solver shares each budget
// out, and the rounding keeps to it. Neither is proved to, so `keep_within` guards their answer.

part proofs/power

import ./effort { Effort, Scale }
import ./goal
import ./report
import ./rules
import ./solver { Part }
import ./thruster {
  Cutback, Envelope, Thruster, ends_are_whole, least_slack, narrowed_a_little, switchboard_count,
}

// Watts, for each switchboard.
pub type Watts = [F64; switchboard_count]

pub const unlimited: Watts = [F64.infinity(); switchboard_count]

// The solver is given a little less than each budget, which leaves room for its rounding.
const planned_share = 1.0 - 1e-9

// Tells each part the most thrust that it could have, and how much of its budget that would take.
pub fn supply(edit parts: [Part], thrusters: [Thruster], envelopes: [Envelope], budgets: Watts) {
  require thrusters.size == parts.size, envelopes.size == parts.size

  full_draws = draws_at(thrusters, i => envelopes[i].capacity)
  for i, edit part in parts {
    (thruster, capacity) = (thrusters[i], envelopes[i].capacity)
    switchboard = thruster.switchboard
    part = Part { position: part.position, capacity, switchboard }
    if full_draws[switchboard] <= budgets[switchboard] { continue }

    (draw, budget) = (thruster.draw(capacity), planned_share * budgets[switchboard])
    if draw > budget { part.capacity *= (budget / draw).cbrt().powi(2) }
    if draw > 0.0 and part.capacity > 0.0 { part.appetite = min(draw / budget, 1.0) }
  }
}

// Returns whether more power would give a better answer, if the thrusters had swung and ramped. It
// works in `parts`, and keeps only their positions.
pub fn is_short(
  edit parts: [Part],
  thrusters: [Thruster],
  envelopes: [Envelope],
  budgets: Watts,
  request: Effort,
  scale: Scale,
) -> Bool {
  require thrusters.size == parts.size, envelopes.size == parts.size
  proved require every thruster in thrusters { rules.is_valid(thruster) }

  if covers(budgets, draws_at(thrusters, i => envelopes[i].capacity)) { return false }

  supply(edit parts, thrusters, envelopes, unlimited)
  ideal = goal.pursue(edit parts, request, scale).effort
  if covers(budgets, draws_at(thrusters, i => parts[i].thrust())) { return false }

  supply(edit parts, thrusters, envelopes, budgets)
  report.is_worse(goal.pursue(edit parts, request, scale).effort, ideal, request, scale)
}

pub fn covers(budgets: Watts, draws: Watts) -> Bool {
  for board, draw in draws {
    if draw > budgets[board] { return false }
  }

  true
}

// Decides how far each switchboard's thrusts may fall, and tells their envelopes. It's always far
// enough for the budget to cover their fallbacks.
pub fn decide_cutbacks(edit envelopes: [Envelope], thrusters: [Thruster], budgets: Watts) {
  require thrusters.size == envelopes.size
  proved require every thruster in thrusters { rules.is_valid(thruster) }
  proved require every i, envelope in envelopes { envelope.fits(thrusters[i]) }
  proved require every budget in budgets { budget >= 0.0 }

  claim are_cut_back(envelopes, old envelopes, thrusters, budgets)
  claim every board in 0..switchboard_count {
    rules.covers(budgets, thrusters, fallbacks_of(envelopes, thrusters), board)
  } by {
    fallbacks_are_covered(envelopes, old envelopes, thrusters, budgets, board)
  }

  at_ramp_floors = draws_at(thrusters, i => envelopes[i].low_thrust)
  at_lowest_steps = draws_at(thrusters, i => envelopes[i].lowest_step(thrusters[i]))
  for i, edit envelope in envelopes {
    board = thrusters[i].switchboard
    cutback: Cutback = if not at_ramp_floors[board] <= budgets[board] {
      :any_distance
    } else if not at_lowest_steps[board] <= budgets[board] {
      :to_step_below
    } else {
      :within_ramp
    }

    envelope = envelope.with_cutback(cutback)
  }
}

// Whether the envelopes are those from `before`, with the cutbacks that the rules call for.
pub spec fn are_cut_back(
  envelopes: [Envelope],
  before: [Envelope],
  thrusters: [Thruster],
  budgets: Watts,
) -> Bool {
  (ramp_floors, lowest_steps) = (ramp_floors_of(before), lowest_steps_of(before, thrusters))
  envelopes.size == thrusters.size
    and before.size == thrusters.size
    and every i, each in thrusters {
      cutback = rules.cutback_on(each.switchboard, budgets, thrusters, ramp_floors, lowest_steps)
      identical(envelopes[i], before[i].with_cutback(cutback))
    }
}

pub spec fn ramp_floors_of(envelopes: [Envelope]) -> [F64] {
  envelopes.map(each => each.low_thrust)
}

pub spec fn lowest_steps_of(envelopes: [Envelope], thrusters: [Thruster]) -> [F64] {
  if envelopes.size != thrusters.size { return [] }
  range_list(0, thrusters.size).map(i => envelopes[i].lowest_step(thrusters[i]))
}

// A thruster's fallback is the least thrust that it may be commanded.
pub spec fn fallbacks_of(envelopes: [Envelope], thrusters: [Thruster]) -> [F64] {
  if envelopes.size != thrusters.size { return [] }
  range_list(0, thrusters.size).map(i => envelopes[i].in_steps(thrusters[i]).low_thrust)
}

// Returns the draws. It changes no thrust unless a switchboard would be over its budget, and that
// one's thrusters then get their fallbacks.
pub fn keep_within(
  edit thrusts: [F64],
  thrusters: [Thruster],
  envelopes: [Envelope],
  budgets: Watts,
) -> Watts {
  require thrusters.size == thrusts.size, envelopes.size == thrusts.size
  proved require every thruster in thrusters { rules.is_valid(thruster) }
  proved require every i, envelope in envelopes {
    envelope.fits(thrusters[i]) and envelope.allows_step(thrusters[i], thrusts[i])
  }

  spec fallbacks = fallbacks_of(envelopes, thrusters)
  proved require every board in 0..switchboard_count {
    rules.covers(budgets, thrusters, fallbacks, board)
  }

  claim every i, thrust in thrusts {
    identical(thrust, (old thrusts)[i]) or identical(thrust, fallbacks[i])
  }

  claim every i, thrust in thrusts { envelopes[i].allows_step(thrusters[i], thrust) } by {
    ends_are_whole(envelopes[i], thrusters[i])
  }

  claim every board, draw in result {
    identical(draw, rules.draw_of(thrusters, thrusts, board)) and draw <= budgets[board]
  }

  proposed = draws_at(thrusters, i => thrusts[i])
  for i, edit thrust in thrusts {
    board = thrusters[i].switchboard
    if not proposed[board] <= budgets[board] {
      thrust = envelopes[i].in_steps(thrusters[i]).low_thrust
    }
  }

  prove every board, budget in budgets { rules.draw_of(thrusters, thrusts, board) <= budget } by {
    kept = if proposed[board] <= budget { old thrusts } else { fallbacks }
    same_draw(thrusters, thrusts, kept, board, thrusters.size)
  }

  draws_at(thrusters, i => thrusts[i])
}

// What each switchboard would draw, given each thruster's thrust by its index.
pub inline fn draws_at(thrusters: [Thruster], thrust_of: pure fn(Size) -> F64) -> Watts {
  spec thrusts = range_list(0, thrusters.size).map(i => thrust_of(i))
  claim every board, draw in result { identical(draw, rules.draw_of(thrusters, thrusts, board)) }

  var draws: Watts = [0.0; switchboard_count]
  for i, thruster in thrusters {
    invariant every board, draw in draws {
      identical(draw, rules.draw_of_first(thrusters, thrusts, board, i))
    }

    draws[thruster.switchboard] += thruster.draw(thrust_of(i))
  }

  draws
}
