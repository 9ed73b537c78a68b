// Takes each thrust to a whole number of its drive's steps. A thruster's limit, its ramp and its
// budget come first, so the step isn't always the nearest, and now and then there's none to be had.

import ./power { Watts }
import ./rules
import ./solver { Part, Ray }
import ./thruster { Command, Envelope, Thruster, switchboard_count }

// A thrust counts as on a step that it misses by this share of its capacity. Otherwise floating
// point could keep a step out of reach, when a ramp or a limit is a whole number of them.
const slack = 1e-12

// Each draws no more than the one before. `down` goes up if the step below is past the ramp, and
// `never_up` stays between steps instead.
type Rounding = nearest | down | never_up

pub fn are_used(thrusters: [Thruster]) -> Bool { thrusters.any(each => each.thrust_step > 0.0) }

// The most push that rounding can cost, in newtons.
pub fn greatest_cost(thrusters: [Thruster], envelopes: [Envelope]) -> F64 {
  require envelopes.size == thrusters.size

  var cost = 0.0
  for i, thruster in thrusters { cost += min(thruster.thrust_step, envelopes[i].capacity) }
  cost
}

// Rounds each switchboard's thrusts in the first way that its budget allows.
pub fn round_thrusts(
  edit commands: [Command],
  thrusters: [Thruster],
  envelopes: [Envelope],
  budgets: Watts,
) {
  require thrusters.size == commands.size, envelopes.size == commands.size
  proved require every i, command in commands { envelopes[i].allows(command) }

  claim every i, command in commands { envelopes[i].allows(command) }

  // No angle is stepped, and nor is the thrust of a drive that takes any.
  claim every i, command in commands {
    before = (old commands)[i]
    identical(command.angle, before.angle)
      and (if thrusters[i].thrust_step == 0.0 { identical(command, before) })
  }

  at_nearest = rounded_draws(thrusters, envelopes, :nearest, i => commands[i].thrust)
  rounded_down = rounded_draws(thrusters, envelopes, :down, i => commands[i].thrust)
  for i, edit command in commands {
    board = thrusters[i].switchboard
    rounding: Rounding = if at_nearest[board] <= budgets[board] {
      :nearest
    } else if rounded_down[board] <= budgets[board] {
      :down
    } else {
      :never_up
    }

    command.thrust = stepped(command.thrust, thrusters[i], envelopes[i], rounding)
  }
}

// A thruster that's ramping down may have to be rounded up, and the others may have spent the power
// that this takes. If so, this holds the parts to their lowest steps, wherever the budget covers
// those, and returns true. The request then has to be shared out again.
pub fn make_room(
  edit parts: [Part],
  commands: [Command],
  thrusters: [Thruster],
  envelopes: [Envelope],
  budgets: Watts,
) -> Bool {
  require thrusters.size == parts.size, envelopes.size == parts.size, commands.size == parts.size

  rounded_down = rounded_draws(thrusters, envelopes, :down, i => commands[i].thrust)
  if power.covers(budgets, rounded_down) { return false }

  at_lowest = rounded_draws(thrusters, envelopes, :down, i => envelopes[i].low_thrust)
  for i, edit part in parts {
    board = thrusters[i].switchboard
    if at_lowest[board] <= budgets[board] and part.reach is :along(ray) {
      lowest = stepped(envelopes[i].low_thrust, thrusters[i], envelopes[i], :down)
      part.reach = :along(Ray { ..ray, low: min(lowest / part.capacity, ray.high) })
    }
  }

  true
}

fn rounded_draws(
  thrusters: [Thruster],
  envelopes: [Envelope],
  rounding: Rounding,
  thrust_of: fn(Size) -> F64,
) -> Watts {
  require envelopes.size == thrusters.size

  var draws: Watts = [0.0; switchboard_count]
  for i, thruster in thrusters {
    thrust = stepped(thrust_of(i), thruster, envelopes[i], rounding)
    draws[thruster.switchboard] += thruster.draw(thrust)
  }

  draws
}

// `thrust` is within the envelope, so if any step is, one of the two beside it is. If neither is,
// the thrust is left as it is.
fn stepped(thrust: F64, thruster: Thruster, envelope: Envelope, rounding: Rounding) -> F64 {
  // Rounding never moves a thrust by more than a step, apart from the slack.
  claim if rules.is_valid(thruster)
      and 0.0 <= thrust <= thruster.max_thrust
      and 0.0 <= envelope.capacity <= thruster.max_thrust {
    (result - thrust).abs() <= 1.00001 * thruster.thrust_step
  }

  step = thruster.thrust_step
  if step == 0.0 { return thrust }

  count = (thrust / step * (1.0 + slack)).floor()
  (below, above) = (count * step, (count + 1.0) * step)

  // There's no power to be saved on a thruster that draws none.
  (first, second) = match if thruster.rated_power > 0.0 { rounding } else { Rounding.nearest } {
    :nearest if above - thrust < thrust - below => (above, below)
    :nearest | :down => (below, above)
    :never_up => (below, thrust)
  }

  within(first, envelope) else within(second, envelope) else thrust
}

fn within(thrust: F64, envelope: Envelope) -> F64? {
  allowed = envelope.nearest_thrust(thrust)
  if (allowed - thrust).abs() <= slack * envelope.capacity { allowed } else { none }
}
