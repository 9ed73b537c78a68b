// A test bench whose thrusters do just what they're told. It checks the rules about limits,
// failures and the report on every tick of every test, with arithmetic of its own.

import math { tau }
import random
import ./effort { Effort }
import ./report { Report }
import ./thrust { Propulsion }
import ./thruster { Command, Reading, Thruster }

pub const tick_seconds = 0.1

// It takes 4 seconds to reach full thrust, and 12 to turn round.
pub fn pod(x: F64, y: F64) -> Thruster {
  Thruster { x, y, max_thrust: 100e3, ramp_speed: 25e3, swivel_speed: tau / 24.0 }
}

// Two thrusters at the bow, and then two at the stern.
pub fn ferry() -> List<Thruster> {
  [pod(30.0, -5.0), pod(30.0, 5.0), pod(-30.0, -5.0), pod(-30.0, 5.0)]
}

pub data Rig { thrusters: List<Thruster>, propulsion: Propulsion, readings: List<Reading> }

// The thrusters begin at rest, pointing ahead.
pub fn Rig.new(thrusters: [Thruster]) -> Rig {
  Rig {
    thrusters,
    propulsion: Propulsion.new(thrusters, tick_seconds),
    readings: thrusters.map(_ => Reading { angle: 0.0, thrust: 0.0, health: :healthy }),
  }
}

pub fn blank_commands(count: Size) -> List<Command> {
  List.filled(count, Command { angle: 0.0, thrust: 0.0, status: :failed })
}

pub fn Rig.capacity_of(self, i: Size) -> F64 {
  match @readings[i].health {
    :failed => 0.0
    :weakened(share) => share * @thrusters[i].max_thrust
    :healthy => @thrusters[i].max_thrust
  }
}

pub fn Rig.capacity(self) -> F64 {
  var total = 0.0
  for i in 0..@thrusters.size { total += @capacity_of(i) }
  total
}

// Each thruster turns the boat hardest by pushing at right angles to its lever.
pub fn Rig.greatest_moment(self) -> F64 {
  var total = 0.0
  for i, thruster in @thrusters { total += @capacity_of(i) * thruster.x.hypot(thruster.y) }
  total
}

pub fn Rig.tick(edit self, request: Effort) -> Report {
  var commands = blank_commands(@thrusters.size), surge = 0.0, sway = 0.0, moment = 0.0
  report = @propulsion.tick(request, @readings, edit commands)

  for i, command in commands {
    (thruster, before, capacity) = (@thrusters[i], @readings[i], @capacity_of(i))
    ramp = thruster.ramp_speed * tick_seconds + 1e-6
    expect command.angle.is_near(before.angle, thruster.swivel_speed * tick_seconds + 1e-12)
    expect 0.0 <= command.thrust <= capacity
    expect command.thrust.is_near(before.thrust, ramp) or command.thrust == capacity < before.thrust

    surge += command.thrust * command.angle.cos()
    sway += command.thrust * command.angle.sin()
    moment += command.thrust * (thruster.x * command.angle.sin() - thruster.y * command.angle.cos())
    @readings[i] = Reading { ..before, angle: command.angle, thrust: command.thrust }
  }

  expect is_close(report.delivered, Effort { surge, sway, moment }, 1e-6)
  expect is_close(report.delivered.plus(report.shortfall), request, 1e-6 + 1e-12 * request.push())

  // An alarm is raised just when more than half a percent of what they can give is missing.
  expect (report.push == :met) == (report.shortfall.push() <= 0.005 * @capacity())
  if @greatest_moment() > 1.0 {
    expect (report.turn == :met) == (report.shortfall.moment.abs() <= 0.005 * @greatest_moment())
  }

  report
}

// Holds the stick still, and returns the last report.
pub fn Rig.hold(edit self, request: Effort, seconds: Int = 30) -> Report {
  for _ in 1..seconds * 10 { _ = @tick(request) }
  @tick(request)
}

// A moment is compared as a force at 30 meters.
pub fn is_close(a: Effort, b: Effort, newtons: F64) -> Bool {
  a.minus(b).push() <= newtons and a.moment.is_near(b.moment, 30.0 * newtons)
}

pub fn spread(edit rng: random.Rng, size: F64) -> F64 { (2.0 * rng.float() - 1.0) * size }

// `size` is the most that's asked along each axis, in newtons.
pub fn random_request(edit rng: random.Rng, size: F64) -> Effort {
  Effort {
    surge: spread(edit rng, size),
    sway: spread(edit rng, size),
    moment: spread(edit rng, 30.0 * size),
  }
}
