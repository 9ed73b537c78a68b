// Tries the rules on vessels and failures that nobody chose.

import math { tau }
import random
import ./effort { Effort }
import ./rig { Rig, blank_commands, random_request, spread }
import ./thruster { Reading, Thruster }

// Up to eight unequal thrusters, which are sometimes all on the centerline. Some are unhealthy.
fn random_rig(edit rng: random.Rng) -> Rig {
  width = if rng.chance(0.25) { 0.0 } else { 10.0 }
  thrusters = List.filled_by(rng.between(1, 8), _ => {
    max_thrust = 20e3 + 180e3 * rng.float()
    Thruster {
      x: spread(edit rng, 50.0),
      y: spread(edit rng, width),
      max_thrust,
      ramp_speed: max_thrust * (0.15 + rng.float()),
      swivel_speed: 0.2 + rng.float(),
    }
  })

  var rig = Rig.new(thrusters)
  for edit reading in rig.readings { reading.angle = spread(edit rng, tau) }
  damage(edit rig, edit rng)
  rig
}

fn damage(edit rig: Rig, edit rng: random.Rng) {
  for edit reading in rig.readings {
    reading.health = match rng.below(6) {
      0 => :failed
      1 => :weakened(rng.float())
      else => :healthy
    }
  }
}

fn random_possible_request(rig: Rig, edit rng: random.Rng) -> Effort {
  var total = Effort {}
  (main_angle, scatter) = (rng.float() * tau, rng.float() * tau / 2.0)
  for i, thruster in rig.thrusters {
    angle = main_angle + spread(edit rng, scatter)
    thrust = rig.capacity_of(i) * min(1.5 * rng.float(), 1.0)
    (surge, sway) = (thrust * angle.cos(), thrust * angle.sin())
    total = total.plus(Effort { surge, sway, moment: thruster.x * sway - thruster.y * surge })
  }

  total
}

test "a request that some commands could meet is met, to within a nudge" {
  set_time_limit(120s)
  var rng = random.new(1), exact_count = 0
  for _ in 0..300 {
    var rig = random_rig(edit rng)
    _ = rig.hold(random_request(edit rng, rig.capacity()), seconds: 5)
    request = random_possible_request(rig, edit rng)
    report = rig.hold(request, seconds: 40)

    expect report.turn == :met and report.shortfall.push() <= 0.025 * rig.capacity()
    if report.push == :met { exact_count += 1 }
  }

  expect exact_count >= 297
}

test "whatever the push, the moment settles as near as the thrusters allow" {
  set_time_limit(120s)
  var rng = random.new(2)
  for _ in 0..300 {
    var rig = random_rig(edit rng)
    request = random_request(edit rng, 1.5 * rng.float() * rig.capacity())
    _ = rig.hold(request, seconds: 5)
    damage(edit rig, edit rng)
    report = rig.hold(request, seconds: 40)

    most = rig.greatest_moment()
    expect report.delivered.moment.is_near(request.moment.clamp(-most, most), 0.005 * most)
    expect report.push != :catching_up and report.turn != :catching_up
  }
}

// Finds the least value of a convex function.
fn least_of(limit: F64, f: fn(F64) -> F64) -> F64 {
  var low = -limit, high = limit
  for _ in 0..50 {
    third = (high - low) / 3.0
    if f(low + third) < f(high - third) { high -= third } else { low += third }
  }

  f(low)
}

// Returns the greatest pure push to starboard. If the boat moves to starboard at 1 m/s while she
// drifts and turns, that push's power can't exceed each thruster's capacity times its speed. The
// least such bound is exact.
fn greatest_sway(rig: Rig) -> F64 {
  least_of(1000.0, drift => least_of(100.0, turn => {
    var power = 0.0
    for i, thruster in rig.thrusters {
      power += rig.capacity_of(i) * (drift - turn * thruster.y).hypot(1.0 + turn * thruster.x)
    }

    power
  }))
}

test "of a push that's too much, no more is given up than has to be" {
  set_time_limit(120s)
  var rng = random.new(5)
  for _ in 0..100 {
    var rig = random_rig(edit rng)
    delivered = rig.hold(Effort { sway: 1.5 * rig.capacity() }, seconds: 40).delivered
    expect delivered.sway >= greatest_sway(rig) - 0.005 * rig.capacity()
    expect delivered.surge.abs() <= 0.05 * rig.capacity()
  }
}

// The moments that a tick could give with no swing at all run from the first number to the second.
fn moments_without_swinging(rig: Rig) -> (F64, F64) {
  var low = 0.0, high = 0.0
  for i, thruster in rig.thrusters {
    Reading { angle, thrust, .. } = rig.readings[i]
    arm = thruster.x * angle.sin() - thruster.y * angle.cos()
    less = arm * (thrust - 0.1 * thruster.ramp_speed).clamp(0.0, rig.capacity_of(i))
    more = arm * (thrust + 0.1 * thruster.ramp_speed).clamp(0.0, rig.capacity_of(i))
    (low, high) = (low + min(less, more), high + max(less, more))
  }

  (low, high)
}

test "on no tick is the moment worse than it could be without swinging" {
  set_time_limit(120s)
  var rng = random.new(3)
  for _ in 0..200 {
    var rig = random_rig(edit rng), request = Effort {}
    for _ in 0..500 {
      if rng.chance(0.03) {
        request = random_request(edit rng, rng.float() * rig.capacity())
      }

      if rng.chance(0.01) { damage(edit rig, edit rng) }

      (low, high) = moments_without_swinging(rig)
      least_miss = (request.moment - request.moment.clamp(low, high)).abs()
      expect rig.tick(request).shortfall.moment.abs() <= least_miss + 0.005 * rig.greatest_moment()
    }
  }
}

const odd_numbers = [0.0, -0.0, 5e-324, 1e-300, 1e-9, 0.5, 1.0, -1.0, 1e9, -1e18, 1e18, 1e308]

fn odd_number(edit rng: random.Rng) -> F64 { odd_numbers[rng.below(odd_numbers.size)] }

test "extreme numbers give finite answers, and don't spoil later ticks" {
  set_time_limit(120s)
  var rng = random.new(4)
  for _ in 0..100 {
    var rig = random_rig(edit rng), commands = blank_commands(rig.thrusters.size)
    for _ in 0..100 {
      request = Effort {
        surge: min(odd_number(edit rng), 1e18),
        sway: min(odd_number(edit rng), 1e18),
        moment: min(odd_number(edit rng), 1e18),
      }

      readings = rig.readings.map(_ => Reading {
        angle: odd_number(edit rng),
        thrust: odd_number(edit rng),
        health: :weakened(odd_number(edit rng)),
      })

      report = rig.propulsion.tick(request, readings, edit commands)
      expect report.shortfall.push().is_finite() and report.shortfall.moment.is_finite()
      expect commands.all(command => command.angle.is_finite() and command.thrust.is_finite())
    }

    request = random_possible_request(rig, edit rng)
    report = rig.hold(request, seconds: 40)
    expect report.turn == :met and report.shortfall.push() <= 0.025 * rig.capacity()
  }
}
