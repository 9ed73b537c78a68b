// Why a command that's within its envelope keeps the rules.

part of thruster

// Floating point can stretch or shrink the slack a little, and these bound it either way. The
// greater has to stay under the `whole_step_error` of rules.stet.
const most_slack = 1.2 * slack
pub const least_slack = 0.8 * slack

proof fn steps_are_beside(thruster: Thruster, thrust: F64) {
  require rules.is_valid(thruster), thruster.thrust_step != 0.0
  require 0.0 <= thrust <= thruster.max_thrust

  spec (below, above) = (thruster.step_below(thrust), thruster.step_above(thrust))
  spec (step, most) = (thruster.thrust_step, thruster.max_thrust)
  claim below >= 0.0
  claim thrust - step < below
  claim below - thrust <= most_slack * most
  claim thrust - above <= most_slack * most
  claim above - thrust <= step_with_slack * step
}

// A thrust that's next to a multiple of the step counts as whole steps.
proof fn multiple_is_whole(thruster: Thruster, steps: F64, is_up: Bool, thrust: F64) {
  require rules.is_valid(thruster), thruster.thrust_step != 0.0, -2.0 <= steps <= 2e6

  spec count = if is_up { steps.ceil() } else { steps.floor() }

  require (thrust - count * thruster.thrust_step).abs() <= most_slack * thruster.max_thrust

  claim rules.is_whole_steps(thruster, thrust)

  step = thruster.thrust_step
  prove (thrust - count * step).abs() <= 1e-6 * step
  prove (thrust / step - count).abs() <= 0.001
  rounds_back(steps, is_up, thrust / step)
  prove (thrust / step).round() * step == count * step
  prove thrust - (thrust / step).round() * step == thrust - count * step
}

proof fn rounds_back(steps: F64, is_up: Bool, near: F64) {
  spec count = if is_up { steps.ceil() } else { steps.floor() }

  require -2.0 <= steps <= 2e6, (near - count).abs() <= 0.001

  claim near.round() == count
}

proof fn steps_are_whole(thruster: Thruster, thrust: F64, near: F64) {
  require rules.is_valid(thruster), thruster.thrust_step != 0.0
  require 0.0 <= thrust <= thruster.max_thrust
  require (near - thruster.step_below(thrust)).abs() <= most_slack * thruster.max_thrust
    or (near - thruster.step_above(thrust)).abs() <= most_slack * thruster.max_thrust
  claim rules.is_whole_steps(thruster, near)

  (step, most) = (thruster.thrust_step, thruster.max_thrust)
  if (near - thruster.step_below(thrust)).abs() <= most_slack * most {
    multiple_is_whole(thruster, (thrust + slack * most) / step, false, near)
  } else {
    multiple_is_whole(thruster, (thrust - slack * most) / step, true, near)
  }
}

pub proof fn narrowed_a_little(envelope: Envelope, thruster: Thruster) {
  require rules.is_valid(thruster), envelope.fits(thruster)

  spec narrowed = envelope.in_steps(thruster)
  spec (low, high, step) = (envelope.low_thrust, envelope.high_thrust, thruster.thrust_step)
  claim 0.0 <= narrowed.low_thrust <= narrowed.high_thrust <= high
  claim if step == 0.0 { narrowed.low_thrust == low } else { narrowed.low_thrust > low - step }
  claim if low == 0.0 { narrowed.low_thrust == 0.0 }
  claim if envelope.cutback is :to_step_below {
    power.is_same_or_less(thruster, narrowed.low_thrust, low)
  }

  if step != 0.0 {
    steps_are_beside(thruster, low)
    steps_are_beside(thruster, high)
  }
}

proof fn neighbors_are_whole(thruster: Thruster, thrust: F64) {
  require rules.is_valid(thruster), thruster.thrust_step != 0.0
  require 0.0 <= thrust <= thruster.max_thrust

  spec (below, above) = (thruster.step_below(thrust), thruster.step_above(thrust))
  claim rules.is_whole_steps(thruster, below) and rules.is_whole_steps(thruster, above)
  claim (below - thrust).abs() <= step_with_slack * thruster.thrust_step
  claim (above - thrust).abs() <= step_with_slack * thruster.thrust_step

  steps_are_beside(thruster, thrust)
  steps_are_whole(thruster, thrust, below)
  steps_are_whole(thruster, thrust, above)
}

pub proof fn ends_are_whole(envelope: Envelope, thruster: Thruster) {
  require rules.is_valid(thruster), envelope.fits(thruster)

  spec narrowed = envelope.in_steps(thruster)
  claim narrowed.low_thrust <= narrowed.high_thrust
  claim rules.is_whole_steps(thruster, envelope.lowest_step(thruster))
  claim rules.is_whole_steps(thruster, narrowed.low_thrust)
  claim rules.is_whole_steps(thruster, narrowed.high_thrust)

  narrowed_a_little(envelope, thruster)
  if thruster.thrust_step != 0.0 {
    (low, high) = (envelope.low_thrust, envelope.high_thrust)
    steps_are_beside(thruster, low)
    steps_are_beside(thruster, high)
    steps_are_whole(thruster, low, at_least(thruster.step_above(low), low))
    steps_are_whole(thruster, low, envelope.step_below_ramp(thruster))
    steps_are_whole(thruster, high, at_most(thruster.step_below(high), high))
  }
}

// Neither end pulls a thrust by more than a step.
proof fn ends_are_near(envelope: Envelope, thruster: Thruster, thrust: F64) {
  require rules.is_valid(thruster), thruster.thrust_step != 0.0
  require envelope.fits(thruster), envelope.allows_thrust(thrust)

  spec (narrowed, most) = (envelope.in_steps(thruster), step_with_slack * thruster.thrust_step)
  claim envelope.lowest_step(thruster) - thrust <= most
  claim narrowed.low_thrust - thrust <= most
  claim narrowed.high_thrust - thrust >= -most

  (low, high) = (envelope.low_thrust, envelope.high_thrust)
  steps_are_beside(thruster, low)
  steps_are_beside(thruster, high)
  prove at_least(thruster.step_above(low), low) - thrust <= most
  prove envelope.step_below_ramp(thruster) - thrust <= most
  prove at_most(thruster.step_below(high), high) - thrust >= -most
}

// Whichever of these steps a rounding picks, the envelope leaves it whole and near the thrust.
pub proof fn any_step_beside_will_do(envelope: Envelope, thruster: Thruster, thrust: F64) {
  require rules.is_valid(thruster), envelope.fits(thruster), envelope.allows_thrust(thrust)

  spec (below, above) = (thruster.step_below(thrust), thruster.step_above(thrust))
  spec lowest = envelope.lowest_step(thruster)
  claim will_do(envelope, thruster, thrust, below)
  claim will_do(envelope, thruster, thrust, above)
  claim if below < lowest or above < lowest { will_do(envelope, thruster, thrust, lowest) }

  ends_are_whole(envelope, thruster)
  if thruster.thrust_step != 0.0 {
    neighbors_are_whole(thruster, thrust)
    ends_are_near(envelope, thruster, thrust)
    near_step_will_do(envelope, thruster, thrust, below)
    near_step_will_do(envelope, thruster, thrust, above)
    if below < lowest or above < lowest {
      less_difference(if below < lowest { below } else { above }, lowest, thrust)
      near_step_will_do(envelope, thruster, thrust, lowest)
    }
  }
}

proof fn near_step_will_do(envelope: Envelope, thruster: Thruster, thrust: F64, step: F64) {
  spec (narrowed, most) = (envelope.in_steps(thruster), step_with_slack * thruster.thrust_step)

  require narrowed.low_thrust <= narrowed.high_thrust
  require rules.is_whole_steps(thruster, narrowed.low_thrust)
  require rules.is_whole_steps(thruster, narrowed.high_thrust)
  require rules.is_whole_steps(thruster, step)
  require narrowed.low_thrust - thrust <= most, narrowed.high_thrust - thrust >= -most
  require 0.0 <= thrust <= 1e9, 0.0 <= most <= 1e9, (step - thrust).abs() <= most

  claim will_do(envelope, thruster, thrust, step)

  limited_stays_near(step, narrowed.low_thrust, narrowed.high_thrust, thrust, most)
}

proof fn limited_stays_near(value: F64, low: F64, high: F64, thrust: F64, most: F64) {
  require low <= high, 0.0 <= thrust <= 1e9, 0.0 <= most <= 1e9, (value - thrust).abs() <= most
  require low - thrust <= most, high - thrust >= -most
  claim (limited(value, low, high) - thrust).abs() <= most

  if value > high { less_difference(high, value, thrust) }
  if value < low { less_difference(value, low, thrust) }
}

proof fn less_difference(a: F64, b: F64, thrust: F64) {
  require a <= b, 0.0 <= thrust <= 1e9
  claim a - thrust <= b - thrust
}

pub spec fn will_do(envelope: Envelope, thruster: Thruster, thrust: F64, step: F64) -> Bool {
  nearest = envelope.in_steps(thruster).nearest_thrust(step)
  envelope.allows_step(thruster, nearest)
    and (nearest - thrust).abs() <= step_with_slack * thruster.thrust_step
}

pub proof fn envelope_fits(thruster: Thruster, reading: Reading, last: Memory, seconds: F64) {
  require rules.is_valid(thruster), rules.is_valid_memory(last), 0.0 < seconds <= 3600.0

  spec envelope = thruster.envelope(reading, last, seconds)
  claim 0.0
    <= envelope.low_thrust
    <= envelope.high_thrust
    <= envelope.capacity
    <= thruster.max_thrust

  if reading.health is :weakened(share) and 0.0 <= share <= 1.0 {
    prove 0.0 <= share * thruster.max_thrust
    prove share * thruster.max_thrust <= thruster.max_thrust
  }

  prove 0.0 <= thruster.ramp_speed * seconds <= 1e16
}

pub proof fn safe_within_envelope(
  thruster: Thruster,
  reading: Reading,
  last: Memory,
  command: Command,
  seconds: F64,
  cutback: Cutback,
) {
  require rules.is_valid(thruster), rules.is_valid_memory(last), 0.0 < seconds <= 3600.0
  require thruster.envelope(reading, last, seconds)
    .with_cutback(cutback)
    .in_steps(thruster)
    .allows(command)
  claim rules.is_safe(thruster, reading, last, command, seconds, cutback)

  envelope = thruster.envelope(reading, last, seconds)
  envelope_fits(thruster, reading, last, seconds)
  envelope_matches_the_rules(thruster, reading, last, seconds)
  narrowed_a_little(envelope.with_cutback(cutback), thruster)

  prove 0.0 <= thruster.ramp_speed * seconds <= 1e16
  prove 0.0 <= thruster.swivel_speed * seconds <= 1e16
  prove 0.0 <= command.thrust <= envelope.high_thrust
  prove envelope.angle.abs() <= 2e9
  prove 0.0 <= envelope.max_swing <= 1e16
  prove envelope.angle - envelope.max_swing <= envelope.angle + envelope.max_swing
  prove cutback is :any_distance
    or envelope.low_thrust <= command.thrust
    or (thruster.thrust_step > 0.0
      and (cutback is :to_step_below
        or rules.rounded_up(thruster, envelope.low_thrust) > envelope.high_thrust)
      and command.thrust > envelope.low_thrust - thruster.thrust_step)

  if command.status is :working {
    (angle, thrust) = thruster.starting_point(reading, last.command)
    prove reading.angle - thruster.angle_error <= angle <= reading.angle + thruster.angle_error
    prove angle.abs() <= 2e9
    prove angle == rules.starting_angle(thruster, reading, last.command)
    prove thrust == rules.starting_thrust(thruster, reading, last.command)
    prove 0.0 <= thrust <= max(reading.thrust, 0.0) + thruster.thrust_error
    prove angle - envelope.max_swing <= command.angle <= angle + envelope.max_swing
    (ramp, swing) = (thruster.ramp_speed * seconds, thruster.swivel_speed * seconds)
    prove command.thrust <= thrust + ramp
    prove thrust + ramp <= max(reading.thrust, 0.0) + thruster.thrust_error + ramp
    prove reading.angle - thruster.angle_error - swing <= angle - swing
    prove angle + swing <= reading.angle + thruster.angle_error + swing
    if last.command.status is :working {
      prove thrust <= last.command.thrust
      prove thrust + ramp <= last.command.thrust + ramp
    }
  }
}

pub proof fn envelope_matches_the_rules(
  thruster: Thruster,
  reading: Reading,
  last: Memory,
  seconds: F64,
) {
  claim identical(
    thruster.envelope(reading, last, seconds).low_thrust,
    rules.ramp_floor(thruster, reading, last, seconds),
  )

  claim identical(
    thruster.envelope(reading, last, seconds).high_thrust,
    rules.ramp_ceiling(thruster, reading, last, seconds),
  )

  claim identical(
    thruster.envelope(reading, last, seconds).lowest_step(thruster),
    rules.lowest_step(
      thruster,
      rules.ramp_floor(thruster, reading, last, seconds),
      rules.ramp_ceiling(thruster, reading, last, seconds),
    ),
  )
}
