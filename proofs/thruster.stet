// Why a command that's within its envelope keeps the rules.

part of thruster

pub proof fn steps_are_beside(thruster: Thruster, thrust: F64) {
  require rules.is_valid(thruster), thruster.thrust_step != 0.0
  require 0.0 <= thrust <= thruster.max_thrust

  spec (below, above) = (thruster.step_below(thrust), thruster.step_above(thrust))
  spec (step, most) = (thruster.thrust_step, thruster.max_thrust)
  claim below >= 0.0
  claim thrust - step < below
  claim below - thrust <= 6e-13 * most
  claim thrust - above <= 6e-13 * most
  claim above - thrust <= 1.00001 * step
}

// A thrust that's next to a multiple of the step counts as whole steps.
proof fn multiple_is_whole(thruster: Thruster, steps: F64, is_up: Bool, thrust: F64) {
  require rules.is_valid(thruster), thruster.thrust_step != 0.0, -2.0 <= steps <= 2e6

  spec count = if is_up { steps.ceil() } else { steps.floor() }

  require (thrust - count * thruster.thrust_step).abs() <= 6e-13 * thruster.max_thrust

  claim rules.is_whole_steps(thruster, thrust)

  step = thruster.thrust_step
  prove (thrust - count * step).abs() <= 1e-6 * step
  prove (thrust / step - count).abs() <= 0.001
  rounds_back(steps, is_up, thrust / step)
  prove (thrust / step).round() * step == count * step
  prove thrust - (thrust / step).round() * step == thrust - count * step
}

proof fn rounds_back(steps: F64, is_up: Bool, near: F64) {
  spec count = if is_up { steps.ceil() } else { steps.floor() }

  require -2.0 <= steps <= 2e6, (near - count).abs() <= 0.001

  claim near.round() == count
}

proof fn steps_are_whole(thruster: Thruster, thrust: F64, near: F64) {
  require rules.is_valid(thruster), thruster.thrust_step != 0.0
  require 0.0 <= thrust <= thruster.max_thrust
  require (near - thruster.step_below(thrust)).abs() <= 6e-13 * thruster.max_thrust
    or (near - thruster.step_above(thrust)).abs() <= 6e-13 * thruster.max_thrust
  claim rules.is_whole_steps(thruster, near)

  (step, most) = (thruster.thrust_step, thruster.max_thrust)
  if (near - thruster.step_below(thrust)).abs() <= 6e-13 * most {
    multiple_is_whole(thruster, (thrust + slack * most) / step, false, near)
  } else {
    multiple_is_whole(thruster, (thrust - slack * most) / step, true, near)
  }
}

pub proof fn narrowed_a_little(envelope: Envelope, thruster: Thruster) {
  require rules.is_valid(thruster), envelope.is_in_range(thruster)

  spec narrowed = envelope.in_steps(thruster)
  spec (low, high, step) = (envelope.low_thrust, envelope.high_thrust, thruster.thrust_step)
  claim 0.0 <= narrowed.low_thrust <= narrowed.high_thrust <= high
  claim if step == 0.0 { narrowed.low_thrust == low } else { narrowed.low_thrust > low - step }
  claim if low == 0.0 { narrowed.low_thrust == 0.0 }
  claim if envelope.cutback is :to_step_below {
    power.is_same_or_less(thruster, narrowed.low_thrust, low)
  }

  if step != 0.0 {
    steps_are_beside(thruster, low)
    steps_are_beside(thruster, high)
  }
}

pub proof fn whole_within_envelope(envelope: Envelope, thruster: Thruster, thrust: F64) {
  require rules.is_valid(thruster), envelope.is_in_range(thruster)

  spec narrowed = envelope.in_steps(thruster)
  claim rules.is_whole_steps(thruster, narrowed.low_thrust)
  claim rules.is_whole_steps(
    thruster,
    narrowed.nearest_thrust(thruster.step_below(narrowed.nearest_thrust(thrust))),
  )

  if thruster.thrust_step != 0.0 {
    (low, high) = (envelope.low_thrust, envelope.high_thrust)
    narrowed_a_little(envelope, thruster)
    steps_are_beside(thruster, low)
    steps_are_beside(thruster, high)
    steps_are_whole(thruster, low, narrowed.low_thrust)
    if narrowed.high_thrust != narrowed.low_thrust {
      steps_are_whole(thruster, high, narrowed.high_thrust)
    }

    inside = narrowed.nearest_thrust(thrust)
    steps_are_whole(thruster, inside, thruster.step_below(inside))
  }
}

pub proof fn envelope_is_in_range(
  thruster: Thruster,
  reading: Reading,
  last: Memory,
  seconds: F64,
) {
  require rules.is_valid(thruster), rules.is_in_range(last), 0.0 < seconds <= 3600.0

  spec envelope = thruster.envelope(reading, last, seconds)
  claim 0.0
    <= envelope.low_thrust
    <= envelope.high_thrust
    <= envelope.capacity
    <= thruster.max_thrust

  if reading.health is :weakened(share) and 0.0 <= share <= 1.0 {
    prove 0.0 <= share * thruster.max_thrust
    prove share * thruster.max_thrust <= thruster.max_thrust
  }

  prove 0.0 <= thruster.ramp_speed * seconds <= 1e16
}

pub proof fn safe_within_envelope(
  thruster: Thruster,
  reading: Reading,
  last: Memory,
  command: Command,
  seconds: F64,
  cutback: Cutback,
) {
  require rules.is_valid(thruster), rules.is_in_range(last), 0.0 < seconds <= 3600.0
  require thruster.envelope(reading, last, seconds)
    .with_cutback(cutback)
    .in_steps(thruster)
    .allows(command)
  claim rules.is_safe(thruster, reading, last, command, seconds, cutback)

  envelope = thruster.envelope(reading, last, seconds)
  envelope_is_in_range(thruster, reading, last, seconds)
  ends_are_ramped(thruster, reading, last, seconds)
  narrowed_a_little(envelope.with_cutback(cutback), thruster)

  prove 0.0 <= thruster.ramp_speed * seconds <= 1e16
  prove 0.0 <= thruster.swivel_speed * seconds <= 1e16
  prove 0.0 <= command.thrust <= envelope.high_thrust
  prove cutback is :any_distance
    or envelope.low_thrust <= command.thrust
    or (thruster.thrust_step > 0.0
      and (cutback is :to_step_below
        or rules.rounded_up(thruster, envelope.low_thrust) > envelope.high_thrust)
      and command.thrust > envelope.low_thrust - thruster.thrust_step)

  if command.status is :working {
    (angle, thrust) = thruster.starting_point(reading, last.command)
    prove reading.angle - thruster.angle_error <= angle <= reading.angle + thruster.angle_error
    prove angle.abs() <= 2e9
    prove angle == rules.starting_angle(thruster, reading, last.command)
    prove thrust == rules.starting_thrust(thruster, reading, last.command)
    prove 0.0 <= thrust <= max(reading.thrust, 0.0) + thruster.thrust_error
    prove angle - envelope.max_swing <= command.angle <= angle + envelope.max_swing
    (ramp, swing) = (thruster.ramp_speed * seconds, thruster.swivel_speed * seconds)
    prove command.thrust <= thrust + ramp
    prove thrust + ramp <= max(reading.thrust, 0.0) + thruster.thrust_error + ramp
    prove reading.angle - thruster.angle_error - swing <= angle - swing
    prove angle + swing <= reading.angle + thruster.angle_error + swing
    if last.command.status is :working {
      prove thrust <= last.command.thrust
      prove thrust + ramp <= last.command.thrust + ramp
    }
  }
}

pub proof fn ends_are_ramped(thruster: Thruster, reading: Reading, last: Memory, seconds: F64) {
  claim identical(
    thruster.envelope(reading, last, seconds).low_thrust,
    rules.ramped_down(thruster, reading, last, seconds),
  )

  claim identical(
    thruster.envelope(reading, last, seconds).high_thrust,
    rules.ramped_up(thruster, reading, last, seconds),
  )

  claim identical(
    thruster.envelope(reading, last, seconds).lowest_step(thruster),
    rules.lowest_step(
      thruster,
      rules.ramped_down(thruster, reading, last, seconds),
      rules.ramped_up(thruster, reading, last, seconds),
    ),
  )
}
