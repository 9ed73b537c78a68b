// Keeps what the thrusters draw within their switchboards' budgets. The solver proposes how to
// share a budget, and whatever it proposes, `keep_within` has the last word.

import ./effort { Effort, Scale }
import ./report
import ./solver { Part }
import ./thruster { Command, Envelope, Thruster, switchboard_count }

// Watts, for each switchboard.
pub type Watts = [F64; switchboard_count]

pub const unlimited: Watts = [F64.infinity(); switchboard_count]

// The solver is given a little less than each budget, which leaves room for its rounding.
const planned_share = 1.0 - 1e-9

// Tells each part the most thrust that it could have, and how much of its budget that would take.
pub fn supply(edit parts: [Part], thrusters: [Thruster], envelopes: [Envelope], budgets: Watts) {
  require thrusters.size == parts.size, envelopes.size == parts.size

  full_draws = draws_at(thrusters, i => envelopes[i].capacity)
  for i, edit part in parts {
    (thruster, capacity) = (thrusters[i], envelopes[i].capacity)
    switchboard = thruster.switchboard
    part = Part { position: part.position, capacity, switchboard }
    if full_draws[switchboard] <= budgets[switchboard] { continue }

    (draw, budget) = (thruster.draw(capacity), planned_share * budgets[switchboard])
    if draw > budget { part.capacity *= (budget / draw).cbrt().powi(2) }
    if draw > 0.0 and part.capacity > 0.0 { part.appetite = min(draw / budget, 1.0) }
  }
}

// Returns whether more power would give a better answer, if the thrusters had swung and ramped. It
// works in `parts`, and keeps only their positions.
pub fn is_short(
  edit parts: [Part],
  thrusters: [Thruster],
  envelopes: [Envelope],
  budgets: Watts,
  request: Effort,
  scale: Scale,
) -> Bool {
  require thrusters.size == parts.size, envelopes.size == parts.size

  if covers(budgets, draws_at(thrusters, i => envelopes[i].capacity)) { return false }

  supply(edit parts, thrusters, envelopes, unlimited)
  ideal = solver.solve(edit parts, request, scale.lever())
  if covers(budgets, draws_at(thrusters, i => parts[i].thrust())) { return false }

  supply(edit parts, thrusters, envelopes, budgets)
  report.is_worse(solver.solve(edit parts, request, scale.lever()), ideal, request, scale)
}

fn covers(budgets: Watts, draws: Watts) -> Bool {
  for board, draw in draws {
    if draw > budgets[board] { return false }
  }

  true
}

// Where one tick's ramp down can't bring a switchboard within its budget, this lets its thrusters
// be cut back as far as they need to be.
pub fn allow_cuts(edit envelopes: [Envelope], thrusters: [Thruster], budgets: Watts) {
  require thrusters.size == envelopes.size

  least_draws = draws_at(thrusters, i => envelopes[i].low_thrust)
  for i, edit envelope in envelopes {
    board = thrusters[i].switchboard
    if least_draws[board] > budgets[board] { envelope.low_thrust = 0.0 }
  }
}

// Gives the least thrust that they may have to the thrusters of any switchboard that's over its
// budget. Returns the draws.
pub fn keep_within(
  edit commands: [Command],
  thrusters: [Thruster],
  envelopes: [Envelope],
  budgets: Watts,
) -> Watts {
  require thrusters.size == commands.size, envelopes.size == commands.size

  proposed = draws_at(thrusters, i => commands[i].thrust)
  for i, edit command in commands {
    board = thrusters[i].switchboard
    if not proposed[board] <= budgets[board] { command.thrust = envelopes[i].low_thrust }
  }

  draws_at(thrusters, i => commands[i].thrust)
}

fn draws_at(thrusters: [Thruster], thrust_of: fn(Size) -> F64) -> Watts {
  var draws: Watts = [0.0; switchboard_count]
  for i, thruster in thrusters { draws[thruster.switchboard] += thruster.draw(thrust_of(i)) }
  draws
}
