// Tries the rules on vessels and failures that nobody chose.

import random
import ./bounds { greatest_sway }
import ./effort { Effort }
import ./report { Report }
import ./requests { random_possible_request, random_request }
import ./rig { Drive, Rig, blank_commands, spread }
import ./thruster { Reading, Thruster }
import ./vessels { damage_at_random, random_drive, random_rig }

// Each of these tests runs with drives that do as they're told ten times a second, and again with
// other ticks, sluggish drives and noisy sensors.
type Drives = ideal | real

fn Drives.rig(self, edit rng: random.Rng) -> Rig {
  drive = match self {
    :ideal => Drive {}
    :real => Drive { ..random_drive(edit rng), noise: 0.1 * F64(rng.below(2)) }
  }

  random_rig(edit rng, drive)
}

// The slowest thruster turns round in 16 seconds, and a swing may be slowed for the heading.
fn settle(edit rig: Rig, request: Effort) -> Report {
  rig.hold(request, seconds: if rig.drive == Drive {} { 40 } else { 120 })
}

test "a request that some commands could meet is met, to within a nudge" {
  set_time_limit(120s)
  drives = each(Drives.all)
  var rng = random.new(1), exact_count = 0
  for _ in 0..300 {
    var rig = drives.rig(edit rng)
    _ = rig.hold(random_request(edit rng, rig.capacity()), seconds: 5)
    request = random_possible_request(rig, edit rng)
    report = settle(edit rig, request)

    expect report.turn == :met and report.shortfall.push() <= 0.025 * rig.capacity()
    if report.push == :met { exact_count += 1 }
  }

  expect exact_count >= 297
}

test "whatever the push, the moment settles as near as the thrusters allow" {
  set_time_limit(120s)
  drives = each(Drives.all)
  var rng = random.new(2)
  for _ in 0..300 {
    var rig = drives.rig(edit rng)
    request = random_request(edit rng, 1.5 * rng.float() * rig.capacity())
    _ = rig.hold(request, seconds: 5)
    damage_at_random(edit rig, edit rng)
    report = settle(edit rig, request)

    most = rig.greatest_moment()
    expect report.delivered.moment.is_near(request.moment.clamp(-most, most), 0.005 * most)
    expect report.push != :catching_up and report.turn != :catching_up
  }
}

test "of a push that's too much, no more is given up than has to be" {
  set_time_limit(120s)
  drives = each(Drives.all)
  var rng = random.new(5)
  for _ in 0..100 {
    var rig = drives.rig(edit rng)
    delivered = settle(edit rig, Effort { sway: 1.5 * rig.capacity() }).delivered
    expect delivered.sway >= greatest_sway(rig) - 0.005 * rig.capacity()
    expect delivered.surge.abs() <= 0.05 * rig.capacity()
  }
}

// The moments that a tick could give with no swing at all run from the first number to the second.
fn moments_without_swinging(rig: Rig) -> (F64, F64) {
  var low = 0.0, high = 0.0
  for i, thruster in rig.thrusters {
    angle = rig.starting_angle(i)
    arm = thruster.x * angle.sin() - thruster.y * angle.cos()
    (now, ramp) = (rig.starting_thrust(i), thruster.ramp_speed * rig.drive.tick_seconds)
    less = arm * (now - ramp).clamp(0.0, rig.capacity_of(i))
    more = arm * (now + ramp).clamp(0.0, rig.capacity_of(i))
    (low, high) = (low + min(less, more), high + max(less, more))
  }

  (low, high)
}

test "on no tick is the moment worse than it could be without swinging" {
  set_time_limit(120s)
  drives = each(Drives.all)
  var rng = random.new(3)
  for _ in 0..200 {
    var rig = drives.rig(edit rng), request = Effort {}
    for _ in 0..500 {
      if rng.chance(0.03) {
        request = random_request(edit rng, rng.float() * rig.capacity())
      }

      if rng.chance(0.01) { damage_at_random(edit rig, edit rng) }

      (low, high) = moments_without_swinging(rig)
      least_miss = (request.moment - request.moment.clamp(low, high)).abs()
      expect rig.tick(request).shortfall.moment.abs() <= least_miss + 0.005 * rig.greatest_moment()
    }
  }
}

const odd_numbers = [0.0, -0.0, 5e-324, 1e-300, 1e-9, 0.5, 1.0, -1.0, 1e9, -1e18, 1e18, 1e308]

fn odd_number(edit rng: random.Rng) -> F64 { odd_numbers[rng.below(odd_numbers.size)] }

test "extreme numbers give finite answers, and don't spoil later ticks" {
  set_time_limit(120s)
  var rng = random.new(4)
  for _ in 0..100 {
    var rig = random_rig(edit rng)
    for _ in 0..100 {
      request = Effort {
        surge: min(odd_number(edit rng), 1e18),
        sway: min(odd_number(edit rng), 1e18),
        moment: min(odd_number(edit rng), 1e18),
      }

      readings = rig.readings.map(_ => Reading {
        angle: odd_number(edit rng),
        thrust: odd_number(edit rng),
        health: :weakened(odd_number(edit rng)),
      })

      report = rig.propulsion.tick(request, readings, edit rig.commands)
      expect report.shortfall.push().is_finite() and report.shortfall.moment.is_finite()
      expect rig.commands.all(command => command.angle.is_finite() and command.thrust.is_finite())
    }

    request = random_possible_request(rig, edit rng)
    report = rig.hold(request, seconds: 40)
    expect report.turn == :met and report.shortfall.push() <= 0.025 * rig.capacity()
  }
}

// Spoils one or more of a request's parts.
fn garbled(request: Effort, edit rng: random.Rng) -> Effort {
  numbers = [F64.nan(), F64.infinity(), 1e308, 1.000001e18]
  var parts = [request.surge, request.sway, request.moment]
  for _ in 0..rng.between(1, 3) {
    parts[rng.below(3)] = numbers[rng.below(4)] * (if rng.chance(0.5) { 1.0 } else { -1.0 })
  }

  Effort { surge: parts[0], sway: parts[1], moment: parts[2] }
}

test "on any vessel, a garbled request does what a centered stick does, then and later" {
  set_time_limit(120s)
  drives = each(Drives.all)
  var rng = random.new(7)
  for _ in 0..50 {
    var rig = drives.rig(edit rng), request = Effort {}
    var twin = copy rig
    for _ in 0..100 {
      if rng.chance(0.05) {
        request = random_request(edit rng, rng.float() * rig.capacity())
      }

      if rng.chance(0.05) {
        damage_at_random(edit rig, edit rng)
        twin.readings = rig.readings
      }

      is_garbled = rng.chance(0.2)
      report = rig.tick(if is_garbled { garbled(request, edit rng) } else { request })
      expected = twin.tick(if is_garbled { Effort {} } else { request })
      expect report == Report { ..expected, is_request_unreadable: is_garbled }
      expect rig.commands == twin.commands
    }
  }
}

// Thrusters from both ends of the ranges that setup accepts.
fn odd_thrusters(edit rng: random.Rng) -> List<Thruster> {
  (distances, thrusts) = ([0.0, 1e-9, 1e-3, 1e4], [1e-3, 0.4, 1e5, 1e9])
  List.filled_by(rng.between(1, 3), _ => {
    (distance, max_thrust) = (distances[rng.below(4)], thrusts[rng.below(4)])
    Thruster {
      x: spread(edit rng, distance),
      y: spread(edit rng, distance),
      max_thrust,
      ramp_speed: max_thrust / 4.0,
      swivel_speed: 0.5,
    }
  })
}

const odd_shares = [0.0, 5e-324, 1e-320, 1e-310, 1e-300, 1e-160, 1e-9, 1.0]

test "on any setup, thrusters that were weakened however far come back and do what's asked" {
  set_time_limit(120s)
  var rng = random.new(6)
  for _ in 0..500 {
    var rig = Rig.new(odd_thrusters(edit rng)), commands = blank_commands(rig.thrusters.size)
    for _ in 0..10 {
      readings = rig.readings.map(reading => Reading {
        ..reading,
        health: :weakened(odd_shares[rng.below(odd_shares.size)]),
      })

      request = random_possible_request(rig, edit rng).times(F64(rng.below(2)))
      report = rig.propulsion.tick(request, readings, edit commands)
      expect report.shortfall.push().is_finite() and report.shortfall.moment.is_finite()
    }

    request = random_possible_request(rig, edit rng)

    // The bench checks sums to a micronewton, which is less than the rounding on the largest
    // setups.
    for _ in 0..rig.ticks_in(40) {
      _ = rig.propulsion.tick(request, rig.readings, edit commands)
      for i, edit reading in rig.readings {
        (reading.angle, reading.thrust) = (commands[i].angle, commands[i].thrust)
      }
    }

    report = rig.propulsion.tick(request, rig.readings, edit commands)
    expect report.turn == :met and report.shortfall.push() <= 0.025 * rig.capacity()
  }
}
