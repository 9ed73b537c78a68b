import math { tau }

const pod = Thruster { x: 0.0, y: 0.0, max_thrust: 100.0, ramp_speed: 20.0, swivel_speed: 0.5 }

const was_dropped = Memory { read_angle: 3.0 }

// Runs a tick of half a second, in which `pod` can swing by 0.25 and ramp by 10.
fn command_for(thrust_now: F64, health: Health, swing: F64, thrust: F64) -> Command {
  pod.envelope(Reading { angle: 1.0, thrust: thrust_now, health }, was_dropped, 0.5)
    .command(swing, thrust)
}

fn working(angle: F64, thrust: F64) -> Command { Command { angle, thrust, status: :working } }

test "a command within reach is left as it is" {
  expect command_for(50.0, :healthy, 0.125, 55.0) == working(1.125, 55.0)
}

test "a swing and a change of thrust are held to what one tick allows" {
  expect command_for(50.0, :healthy, 2.0, 100.0) == working(1.25, 60.0)
  expect command_for(50.0, :healthy, -2.0, 0.0) == working(0.75, 40.0)
}

test "thrust stays between nothing and the limit" {
  expect command_for(95.0, :healthy, 0.0, 500.0).thrust == 100.0
  expect command_for(5.0, :healthy, 0.0, -500.0).thrust == 0.0
}

test "a propeller that reads backward can still start" {
  expect command_for(-30.0, :healthy, 0.0, 50.0).thrust == 10.0
}

test "a weakened thruster is cut back at once" {
  expect command_for(90.0, :weakened(0.25), 0.0, 90.0).thrust == 25.0
}

test "a failed thruster is stopped where it points" {
  expect command_for(90.0, :failed, 1.0, 90.0)
    == Command { angle: 1.0, thrust: 0.0, status: :failed }
}

test "a thruster whose reading makes no sense is dropped" {
  dropped = Command { angle: 1.0, thrust: 0.0, status: :unreadable }
  expect command_for(each(F64.nan(), F64.infinity()), :healthy, 1.0, 90.0) == dropped
  expect command_for(50.0, :weakened(each(F64.nan(), -0.1, 1.1)), 1.0, 90.0) == dropped
}

test "a thruster whose angle can't be read is left at its last one" {
  reading = Reading { angle: each(F64.nan(), F64.infinity(), 1e300), thrust: 9.0, health: :healthy }
  expect pod.envelope(reading, was_dropped, 0.5).command(1.0, 90.0)
    == Command { angle: 3.0, thrust: 0.0, status: :unreadable }
}

test "any reading and any proposal give a command within the limits" (
  reading: Reading,
  swing: F64,
  thrust: F64,
) {
  command = pod.envelope(reading, was_dropped, 0.5).command(swing, thrust)
  expect 0.0 <= command.thrust <= 100.0 and command.angle.is_finite()
  if command.status is :working {
    expect reading.angle - 0.25 <= command.angle <= reading.angle + 0.25
  }
}

const rough_pod = Thruster { ..pod, thrust_error: 5.0, angle_error: 0.125 }

// Returns the least and the greatest thrust that can follow a command of 50.
fn thrusts_after_50(thrust: F64, health: Health) -> (F64, F64) {
  last = Memory { command: working(1.0, 50.0) }
  envelope = rough_pod.envelope(Reading { angle: 1.0, thrust, health }, last, 0.5)
  (envelope.low_thrust, envelope.high_thrust)
}

test "a ramp starts from the last command, unless the reading is lower by more than its error" {
  expect thrusts_after_50(each(45.0, 55.0, 1e300), :healthy) == (40.0, 60.0)
  expect thrusts_after_50(30.0, :healthy) == (25.0, 45.0)
  expect thrusts_after_50(-30.0, :healthy) == (0.0, 15.0)
}

test "the last command doesn't delay cutting back or dropping" {
  expect thrusts_after_50(50.0, :weakened(0.25)) == (25.0, 25.0)
  expect thrusts_after_50(50.0, :failed) == (0.0, 0.0)
}

test "a swing starts as near to the last command as the reading allows, in the reading's turn" {
  (commanded, start) = each((1.1, 1.1), (0.9, 0.9), (2.0, 1.125), (0.0, 0.875), (5.0, 0.875))
  (command_turns, read_turns) = (each(0.0, -3.0) * tau, each(0.0, 1.0) * tau)
  last = Memory { command: working(commanded + command_turns, 0.0) }
  reading = Reading { angle: 1.0 + read_turns, thrust: 0.0, health: :healthy }
  expect rough_pod.envelope(reading, last, 0.5).angle.is_near(start + read_turns, 1e-12)
}

test "a thruster that wasn't working starts from its reading" {
  last = Memory { command: Command { angle: 3.0, thrust: 0.0, status: each(:failed, :unreadable) } }
  envelope = rough_pod.envelope(Reading { angle: 1.0, thrust: 50.0, health: :healthy }, last, 0.5)
  expect (envelope.angle, envelope.low_thrust, envelope.high_thrust) == (1.0, 40.0, 60.0)
}

test "a dropped thruster is left at the angle that was read, and not its last command" {
  last = Memory { read_angle: 0.9, command: working(1.1, 50.0) }
  (angle, expected) = each((1.0, 1.0), (F64.nan(), 0.9))
  reading = Reading { angle, thrust: 50.0, health: :failed }
  expect rough_pod.envelope(reading, last, 0.5).command(1.0, 50.0).angle == expected
}
