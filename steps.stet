// Takes each thrust to a whole number of its drive's steps. A thruster's limit, its ramp and its
// budget come first, so the step isn't always the nearest. If none fits all three, the ramp gives
// way. Whatever the rounding proposes, `keep_whole` has the last word.

import ./power { Watts }
import ./rules
import ./solver { Part, Ray }
import ./thruster {
  Command, Envelope, Thruster, steps_are_beside, switchboard_count, whole_within_envelope,
}

// Each draws no more than the one before. `down` goes up if the step below is past the ramp, and
// `past_ramp` takes it anyway.
type Rounding = nearest | down | past_ramp

pub fn are_used(thrusters: [Thruster]) -> Bool { thrusters.any(each => each.thrust_step > 0.0) }

// The most push that rounding can cost, in newtons.
pub fn greatest_cost(thrusters: [Thruster], envelopes: [Envelope]) -> F64 {
  require envelopes.size == thrusters.size

  var cost = 0.0
  for i, thruster in thrusters { cost += min(thruster.thrust_step, envelopes[i].capacity) }
  cost
}

// Rounds each switchboard's thrusts to their nearest steps if its budget covers those, and
// otherwise down. Where its cutback takes them past their ramps, it spares each thruster that it
// can.
pub fn round_thrusts(
  edit commands: [Command],
  thrusters: [Thruster],
  envelopes: [Envelope],
  budgets: Watts,
) {
  require thrusters.size == commands.size, envelopes.size == commands.size

  // No angle is stepped, and nor is the thrust of a drive that takes any.
  claim every i, command in commands {
    before = (old commands)[i]
    identical(command.angle, before.angle)
      and (if thrusters[i].thrust_step == 0.0 { identical(command, before) })
  }

  at_nearest = rounded_draws(thrusters, envelopes, :nearest, i => commands[i].thrust)
  var past_ramps = rounded_draws(thrusters, envelopes, :past_ramp, i => commands[i].thrust)
  for i, edit command in commands {
    (thruster, board) = (thrusters[i], thrusters[i].switchboard)
    var rounding: Rounding = if at_nearest[board] <= budgets[board] { :nearest } else { :down }
    if envelopes[i].cutback is :to_step_below {
      sparing = thruster.draw(stepped(command.thrust, thruster, envelopes[i], :down))
        - thruster.draw(stepped(command.thrust, thruster, envelopes[i], :past_ramp))
      is_spared = past_ramps[board] + sparing <= budgets[board]
      if is_spared { past_ramps[board] += sparing } else { rounding = :past_ramp }
    }

    command.thrust = stepped(command.thrust, thruster, envelopes[i], rounding)
  }
}

// A thruster that's ramping down may have to be rounded up, and the others may have spent the power
// that this takes. If so, this holds the parts to their lowest steps, wherever the budget covers
// those, and returns true. The request then has to be shared out again.
pub fn make_room(
  edit parts: [Part],
  commands: [Command],
  thrusters: [Thruster],
  envelopes: [Envelope],
  budgets: Watts,
) -> Bool {
  require thrusters.size == parts.size, envelopes.size == parts.size, commands.size == parts.size

  rounded_down = rounded_draws(thrusters, envelopes, :down, i => commands[i].thrust)
  if power.covers(budgets, rounded_down) { return false }

  for i, edit part in parts {
    if envelopes[i].cutback is not :to_step_below and part.reach is :along(ray) {
      lowest = stepped(envelopes[i].low_thrust, thrusters[i], envelopes[i], :down)
      part.reach = :along(Ray { ..ray, low: min(lowest / part.capacity, ray.high) })
    }
  }

  true
}

fn rounded_draws(
  thrusters: [Thruster],
  envelopes: [Envelope],
  rounding: Rounding,
  thrust_of: pure fn(Size) -> F64,
) -> Watts {
  require envelopes.size == thrusters.size

  power.draws_at(thrusters, i => stepped(thrust_of(i), thrusters[i], envelopes[i], rounding))
}

fn stepped(thrust: F64, thruster: Thruster, envelope: Envelope, rounding: Rounding) -> F64 {
  // Rounding never moves a thrust by more than a step, apart from the slack.
  claim if rules.is_valid(thruster)
      and 0.0 <= envelope.low_thrust <= thrust <= envelope.high_thrust <= thruster.max_thrust {
    (result - thrust).abs() <= 1.00001 * thruster.thrust_step
  }

  claim if thruster.thrust_step == 0.0 { identical(result, thrust) }

  if thruster.thrust_step == 0.0 { return thrust }

  prove if rules.is_valid(thruster)
      and 0.0 <= envelope.low_thrust <= thrust <= envelope.high_thrust <= thruster.max_thrust {
    (thruster.step_below(thrust) - thrust).abs() <= 1.00001 * thruster.thrust_step
      and (thruster.step_above(thrust) - thrust).abs() <= 1.00001 * thruster.thrust_step
      and thruster.step_above(envelope.low_thrust) - thrust <= 1.00001 * thruster.thrust_step
      and thrust - thruster.step_below(envelope.high_thrust) <= 1.00001 * thruster.thrust_step
  } by {
    steps_are_beside(thruster, thrust)
    steps_are_beside(thruster, envelope.low_thrust)
    steps_are_beside(thruster, envelope.high_thrust)
  }

  // There's no power to be saved on a thruster that draws none.
  way: Rounding = if thruster.rated_power > 0.0 { rounding } else { :nearest }
  (below, above) = (thruster.step_below(thrust), thruster.step_above(thrust))
  step = if way is :nearest and above - thrust < thrust - below { above } else { below }
  envelope.in_steps(thruster).nearest_thrust(
    if way is :past_ramp { step } else { max(step, envelope.lowest_step(thruster)) }
  )
}

// Holds the commands to whole steps within their envelopes and their budgets, and returns the
// draws.
pub fn keep_whole(
  edit commands: [Command],
  envelopes: [Envelope],
  thrusters: [Thruster],
  swings: [F64],
  budgets: Watts,
) -> Watts {
  require thrusters.size == commands.size, envelopes.size == commands.size
  require swings.size == commands.size
  proved require every thruster in thrusters { rules.is_valid(thruster) }
  proved require every i, envelope in envelopes { envelope.is_in_range(thrusters[i]) }
  proved require every board in 0..switchboard_count {
    rules.covers(budgets, thrusters, power.fallbacks_of(envelopes, thrusters), board)
  }

  claim every i, command in commands { envelopes[i].in_steps(thrusters[i]).allows(command) }
  claim every i, command in commands { rules.is_whole_steps(thrusters[i], command.thrust) } by {
    whole_within_envelope(envelopes[i], thrusters[i], (old commands)[i].thrust)
  }

  claim every board, draw in result {
    identical(draw, rules.draw_of(thrusters, rules.thrusts_of(commands), board))
      and draw <= budgets[board]
  }

  for i, edit command in commands {
    whole = envelopes[i].in_steps(thrusters[i])
    command =
      whole.command(swings[i], thrusters[i].step_below(whole.nearest_thrust(command.thrust)))
  }

  power.keep_within(edit commands, thrusters, envelopes, budgets)
}
