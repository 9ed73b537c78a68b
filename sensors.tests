// Tries sensors that don't tell the truth.

import math { tau }
import random
import ./effort { Effort }
import ./requests { random_request }
import ./rig { Drive, Rig, spread, wrapped }
import ./thruster { Command, Reading, Thruster }
import ./vessels { Ferry, damage_at_random, ferry, lone_pod, random_drive, random_rig, refitted }

test "with the stick centered, thrust sensors that read high leave her lying still" {
  var rig = ferry.rig()
  for tick in 1..=rig.ticks_in(60) {
    for edit reading in rig.readings { reading.thrust += 3e3 }
    _ = rig.tick(Effort {})
    most = if tick == 1 { 501.0 } else { 1.0 }
    expect rig.commands.all(command => command.thrust <= most)
  }
}

test "one wild reading of thrust neither drives a thruster nor drops it" {
  var rig = ferry.rig()
  wild = each(0..4)
  for tick in 1..=rig.ticks_in(60) {
    if tick == 20 { rig.readings[wild].thrust = 1000e3 }
    _ = rig.tick(Effort {})
    expect rig.commands.all(command => command.status == :working and command.thrust <= 1.0)
  }
}

test "the first reading after an unreadable one is believed, however wild it is" {
  var rig = Rig.new([lone_pod])
  _ = rig.hold(Effort {}, seconds: 10)

  // The bench takes every reading to be readable, so this tick goes round it.
  rig.readings[0].thrust = F64.nan()
  _ = rig.propulsion.tick(Effort {}, rig.readings, edit rig.commands)
  expect rig.commands[0].status == :unreadable and rig.commands[0].thrust == 0.0

  rig.readings[0].thrust = 1e6
  for thrust in [100_000.0, 97_500.0] {
    _ = rig.tick(Effort {})
    expect rig.commands[0].thrust == thrust
  }
}

test "thrust sensors that read 5% low don't hold the thrusters back" {
  var rig = Ferry { thrust_error: 5e3 }.rig()
  for tick in 1..=rig.ticks_in(60) {
    for edit reading in rig.readings { reading.thrust *= 0.95 }
    report = rig.tick(Effort { surge: 360e3 })
    if tick >= rig.ticks_in(10) { expect report.push == :met }
  }
}

test "thrusters swing when their angles are read in whole degrees, 40 times a second" {
  var rig = Ferry { angle_error: 1.0.to_radians(), drive: Drive { tick_seconds: 0.025 } }.rig()
  for tick in 1..=rig.ticks_in(60) {
    for edit reading in rig.readings {
      reading.angle = reading.angle.to_degrees().round().floor_mod(360.0).to_radians()
    }

    readings = copy rig.readings
    report = rig.tick(Effort { sway: -145e3 })
    if tick >= rig.ticks_in(10) { expect report.push == :met }
    for i, command in rig.commands {
      expect command.angle.is_near(readings[i].angle, 1.375.to_radians() + 1e-12)
    }
  }
}

test "commands don't run away from drives that do nothing" {
  drive = Drive { response: 0.0 }
  var rig = Ferry { thrust_error: 5e3, angle_error: 1.0.to_radians(), drive }.rig()
  for _ in 0..rig.ticks_in(60) {
    _ = rig.tick(Effort { sway: 400e3 })
    expect rig.readings.all(reading => reading.angle == 0.0 and reading.thrust == 0.0)
    for command in rig.commands {
      expect command.thrust <= 7.5e3 and command.angle.abs() <= 2.5.to_radians() + 1e-12
    }
  }
}

// A random vessel, with drives that do as they're told, and any errors that setup accepts.
fn random_rig_with_errors(edit rng: random.Rng) -> Rig {
  drive = Drive { ..random_drive(edit rng), response: 1.0 }
  plain = random_rig(edit rng, drive)
  refitted(plain, thruster => Thruster {
    ..thruster,
    thrust_error: thruster.max_thrust * random_share(edit rng),
    angle_error: 0.5 * random_share(edit rng),
  })
}

// From 0 to 1. It's mostly small, and often at either end.
fn random_share(edit rng: random.Rng) -> F64 {
  (0.5 + spread(edit rng, 0.7)).clamp(0.0, 1.0).powi(2)
}

// Misreads a thruster within its errors, as a lasting `bias` from -1 to 1 does, or as noise does.
// The angle may be in any turn, and now and then the thrust is wildly high.
fn misread(truth: Reading, thruster: Thruster, bias: F64, edit rng: random.Rng) -> Reading {
  share = if rng.chance(0.8) { bias } else { spread(edit rng, 1.0) }
  spike = if rng.chance(0.05) { 1e7 * rng.float() } else { 0.0 }
  Reading {
    ..truth,
    angle: truth.angle + share * thruster.angle_error + tau * F64(rng.between(-2, 2)),
    thrust: truth.thrust + share * thruster.thrust_error + spike,
  }
}

// A swing waits for the heading only if it loses some moment. For a thruster that points exactly
// along its lever, or is exactly one tick's ramp from rest, rounding decides whether it does.
fn is_a_tie(rig: Rig) -> Bool {
  for i, thruster in rig.thrusters {
    Command { angle, thrust, status } = rig.commands[i]
    arm = thruster.x * angle.sin() - thruster.y * angle.cos()
    ramp = thruster.ramp_speed * rig.drive.tick_seconds
    if status is :working and (arm.abs() < 1e-9 or thrust.is_near(ramp, 1e-6)) { return true }
  }

  false
}

test "on any vessel, sensors within their errors, or reading high, get the commands of exact ones" {
  set_time_limit(120s)
  var rng = random.new(1), tie_count = 0
  for _ in 0..200 {
    var rig = random_rig_with_errors(edit rng), request = Effort {}
    biases = rig.thrusters.map(_ => spread(edit rng, 1.5).clamp(-1.0, 1.0))
    for _ in 0..200 {
      if rng.chance(0.03) {
        request = random_request(edit rng, rng.float() * rig.capacity())
      }

      if rng.chance(0.01) { damage_at_random(edit rig, edit rng) }

      // A first reading is believed, so that one is left exact.
      var exact = copy rig
      for i, edit reading in rig.readings {
        if exact.commands[i].status is :working {
          reading = misread(reading, exact.thrusters[i], biases[i], edit rng)
        }
      }

      _ = rig.tick(request)
      if is_a_tie(exact) {
        tie_count += 1
        continue
      }

      _ = exact.tick(request)
      for i, command in rig.commands {
        expected = exact.commands[i]
        expect command.status == expected.status and command.thrust.is_near(expected.thrust, 1.0)
        if command.status is :working {
          expect wrapped(command.angle - expected.angle).abs() < 1e-5
        }
      }
    }
  }

  // At least 19 ticks in 20 were compared.
  expect tie_count <= 2000
}

test "whatever the sensors say, thrust rises no faster than its ramp" {
  set_time_limit(120s)
  var rng = random.new(2)
  for _ in 0..200 {
    var rig = random_rig_with_errors(edit rng)
    request = random_request(edit rng, random_share(edit rng) * rig.capacity())
    for _ in 0..100 {
      before = copy rig.commands
      _ = rig.tick(request)
      for i, thruster in rig.thrusters {
        ramp = thruster.ramp_speed * rig.drive.tick_seconds
        expect rig.commands[i].thrust <= before[i].thrust + ramp
      }

      for edit reading in rig.readings {
        reading.angle += spread(edit rng, 10.0 * random_share(edit rng))
        reading.thrust += spread(edit rng, 1e6 * random_share(edit rng))
      }
    }
  }
}
