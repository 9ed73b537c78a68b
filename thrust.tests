import math { pi }
import random
import ./requests { random_request }
import ./rig { Rig, blank_commands, is_close }
import ./thruster { Health }
import ./vessels {
  Ferry, damage_at_random, electrified, ferry, lone_pod, pod, random_working_rig, ration_at_random,
  with_steps,
}

test "a setup that makes no sense is refused" {
  expect Propulsion.new([], 0.1) fails :no_thrusters
  seconds = each(0.0, -0.1, F64.nan(), F64.infinity())
  expect Propulsion.new(ferry.thrusters(), seconds) fails :bad_tick_length
}

test "a thruster that makes no sense is named" {
  good = pod(1.0, 1.0)
  number = each(0.0, -1.0, F64.nan(), F64.infinity())
  bad = each(
    Thruster { ..good, x: F64.nan() },
    Thruster { ..good, y: F64.infinity() },
    Thruster { ..good, max_thrust: number },
    Thruster { ..good, ramp_speed: number },
    Thruster { ..good, swivel_speed: number },
  )

  expect Propulsion.new([good, bad], 0.1) fails :bad_thruster(1)
}

test "a thruster whose sensor error is out of range is named" {
  var thrusters = ferry.thrusters()
  thrusters[2] = each(
    Thruster { ..thrusters[2], thrust_error: each(-1.0, 100_001.0, F64.nan()) },
    Thruster { ..thrusters[2], angle_error: each(-0.01, 0.51, F64.nan()) },
  )

  expect Propulsion.new(thrusters, 0.1) fails :bad_thruster(2)
}

test "the greatest sensor errors are accepted" {
  var thrusters = ferry.thrusters()
  thrusters[2] = Thruster { ..thrusters[2], thrust_error: 100e3, angle_error: 0.5 }
  expect Propulsion.new(thrusters, 0.1).thrusters == thrusters
}

fn ferry_with_third_step(thrust_step: F64) -> List<Thruster> {
  var thrusters = ferry.thrusters()
  thrusters[2].thrust_step = thrust_step
  thrusters
}

test "a thruster whose step is out of range is named" {
  step = each(-1.0, 0.05, 501.0, F64.infinity(), F64.nan())
  expect Propulsion.new(ferry_with_third_step(step), 0.1) fails :bad_thruster(2)
}

test "no step, or one from a millionth to a 200th of the greatest thrust, is accepted" {
  thrusters = ferry_with_third_step(each(0.0, 0.1, 0.2, 500.0))
  expect Propulsion.new(thrusters, 0.1).thrusters == thrusters
}

test "a step may be at most half of one tick's ramp" {
  thrusters = ferry_with_third_step(each(100.0, 125.0))
  expect Propulsion.new(thrusters, 0.01).thrusters == thrusters

  // The first bad thruster is the one that's named, whatever is wrong with a later one.
  var too_coarse = ferry_with_third_step(each(500.0, 125.001))
  too_coarse[3].x = each(-30.0, F64.nan())
  expect Propulsion.new(too_coarse, 0.01) fails :bad_thruster(2)
}

test "exactly half a tick's ramp is accepted, however that rounds, and more isn't" {
  (seconds, half, too_much) = each((0.02, 250.0, each(500.0, 251.0)), (0.018, 225.0, 450.0))
  expect Propulsion.new(ferry_with_third_step(too_much), seconds) fails :bad_thruster(2)
  expect Propulsion.new(ferry_with_third_step(half), seconds).thrusters[2].thrust_step == half
  expect Propulsion.new(ferry_with_third_step(200.0), 0.01) fails :bad_thruster(2)
}

test "a step isn't blamed for a tick that makes no sense" {
  seconds = each(0.0, -0.1, F64.nan())
  expect Propulsion.new(ferry_with_third_step(500.0), seconds) fails :bad_tick_length
}

test "a tick with arrays of the wrong size is refused, and gives no commands" {
  var rig = ferry.rig(), commands = blank_commands(4)
  expect rig.propulsion.tick(Effort {}, rig.readings[..3], edit commands) fails :wrong_count
  expect rig.propulsion.tick(Effort {}, rig.readings, edit commands[..3]) fails :wrong_count
  expect commands == blank_commands(4)
}

test "a request is unreadable just when a part of it is NaN or beyond 1e18" {
  var rig = ferry.rig()
  number = each(F64.nan(), -F64.infinity(), 1.000001e18, 1e18, -1e18)
  request = each(Effort { surge: number }, Effort { sway: number }, Effort { moment: number })
  expect rig.tick(request).is_request_unreadable == (number.abs() != 1e18)
}

test "a request is caught up with, and then met" {
  var rig = ferry.rig()
  request = Effort { surge: -50e3, sway: 200e3, moment: 1e6 }
  first = rig.tick(request)
  expect first.push == :catching_up and first.turn == :catching_up

  last = rig.hold(request)
  expect last.push == :met and last.turn == :met and is_close(last.delivered, request, 50.0)
}

test "full ahead and full astern use all the thrust" {
  var rig = ferry.rig()
  way = each(1.0, -1.0)
  report = rig.hold(Effort { surge: way * 1e9 })
  expect is_close(report.delivered, Effort { surge: way * 400e3 }, 50.0)
  expect report.push == :given_up and report.turn == :met
}

test "a thruster swings the shorter way, however many turns its reading has" {
  var rig = ferry.rig()
  start = each(-4.0, 0.0, 6.0) * pi + 0.9 * pi
  for edit reading in rig.readings { reading.angle = start }
  _ = rig.hold(Effort { sway: -1e6 })
  expect rig.readings.all(reading => reading.angle.is_near(start + 0.6 * pi, 0.01))
}

test "the others take over from a stern thruster that fails" {
  var rig = ferry.rig()
  request = Effort { sway: 160e3 }
  _ = rig.hold(request)

  rig.readings[3].health = :failed
  expect rig.tick(request).turn == :catching_up and rig.readings[3].thrust == 0.0
  expect rig.hold(request, seconds: 1).turn == :met
  expect is_close(rig.hold(request).delivered, request, 50.0)

  rig.readings[3].health = :healthy
  expect is_close(rig.hold(request).delivered, request, 50.0) and rig.readings[3].thrust > 0.0
}

test "a thruster that fails on a tick with a garbled request is dropped, and the others carry on" {
  var rig = ferry.rig()
  request = Effort { sway: 145e3 }
  _ = rig.hold(request)
  rig.readings[3].health = :failed

  var centered = copy rig
  report = rig.tick(Effort { surge: 50e3, sway: F64.nan() })
  expect rig.commands[3].status == :failed and rig.commands[3].thrust == 0.0
  expect report == Report { ..centered.tick(Effort {}), is_request_unreadable: true }
  expect rig.commands == centered.commands

  expect not rig.tick(request).is_request_unreadable
  for _ in 2..rig.ticks_in(10) { _ = rig.tick(request) }
  last = rig.tick(request)
  expect last.push == :met and last.turn == :met
}

test "with too little thrust, the heading is held and the push is given up" {
  var rig = Ferry { failed: [3] }.rig()
  report = rig.hold(Effort { sway: 300e3 })
  expect report.turn == :met and report.delivered.moment.abs() < 100.0
  expect report.push == :given_up and 200e3 < report.delivered.sway < 230e3
  expect report.delivered.surge.abs() < 2e3
}

test "a turn that's out of reach gets all the thrust, and is reported" {
  var rig = ferry.rig()
  report = rig.hold(Effort { sway: 100e3, moment: 20e6 })
  expect report.turn == :given_up and report.push == :given_up
  expect report.delivered.moment.is_near(400e3 * 30.0.hypot(5.0), 1e3)
}

test "the heading still comes first when only a short lever is left" {
  var rig = Rig.new([pod(0.05, 0.0), pod(40.0, 0.0)])
  rig.readings[1].health = :failed
  report = rig.hold(Effort { sway: 100e3, moment: 1e3 })
  expect report.turn == :met and report.delivered.moment.is_near(1e3, 1.0)
  expect rig.hold(Effort { moment: 6e3 }).turn == :given_up
}

test "a thruster with no lever pushes, and gives up any turn" {
  var rig = Rig.new([pod(0.0, 0.0)])
  report = rig.hold(Effort { sway: 50e3, moment: 1e3 })
  expect report.push == :met and report.turn == :given_up
}

test "a thruster with no lever comes back after its share has faded to next to nothing" {
  var rig = Rig.new([pod(0.0, 0.0)])
  request = Effort { sway: 50e3 }
  rig.readings[0].health = :weakened(5e-324)
  _ = rig.tick(request)

  rig.readings[0].health = :healthy
  expect rig.hold(request).push == :met
}

test "a thruster that's weakened to nothing is still working, so it ramps up from nothing" {
  var rig = Rig.new([lone_pod])
  request = Effort { surge: 100e3 }
  rig.readings[0] = Reading { angle: 0.0, thrust: 50e3, health: :weakened(0.0) }
  expect rig.tick(request).push == :given_up
  expect rig.commands[0].status == :working and rig.commands[0].thrust == 0.0

  rig.readings[0] = Reading { angle: 0.0, thrust: 50e3, health: :healthy }
  expect rig.tick(request).push == :catching_up and rig.commands[0].thrust == 2_500.0
}

test "with every thruster failed, everything is given up" {
  var rig = ferry.rig()
  for edit reading in rig.readings { reading.health = each(Health.failed, Health.weakened(0.0)) }
  report = rig.tick(Effort { sway: 1.0, moment: 1.0 })
  expect report.delivered == Effort {} and report.push == :given_up and report.turn == :given_up
  expect rig.readings.all(reading => reading.angle == 0.0)
}

test "a thruster with a broken sensor is dropped, and the others carry on" {
  var rig = ferry.rig(), commands = blank_commands(4)
  _ = rig.hold(Effort { sway: 100e3 })
  last_angle = rig.readings[0].angle

  var with_failure = copy rig
  with_failure.readings[0].health = :failed

  rig.readings[0].angle = F64.nan()
  report = rig.propulsion.tick(Effort { sway: 100e3 }, rig.readings, edit commands)
  expect commands[0].status == :unreadable and commands[0].thrust == 0.0
  expect commands[0].angle.is_near(last_angle, 1e-6)
  expect commands[1..].all(command => command.status == :working and command.thrust > 0.0)
  expect is_close(report.delivered, with_failure.tick(Effort { sway: 100e3 }).delivered, 1e-6)
}

// This holds even for a setup that gives no errors.
test "a thrust sensor that's always off by less than a tick's ramp does no harm" {
  var rig = ferry.rig()
  error = each(2e3, -2e3)
  for request in [Effort { sway: 200e3 }, Effort {}] {
    for _ in 0..rig.ticks_in(60) {
      _ = rig.tick(request)
      for edit reading in rig.readings { reading.thrust += error }
    }

    expect is_close(rig.tick(request).delivered, request, 50.0)
  }

  expect rig.readings.all(reading => reading.thrust < 1.0)
}

// The same vessel in the same state, but with drives that take any thrust.
fn without_steps(rig: Rig) -> Rig {
  var plain = copy rig
  for edit thruster in plain.thrusters { thruster.thrust_step = 0.0 }
  plain.propulsion.thrusters = plain.thrusters
  plain
}

// Returns the steps that are nearest to some commands, if the next tick may command them all.
fn nearest_steps(rig: Rig, commands: [Command]) -> List<F64>? {
  var thrusts = List<F64>()
  for i, thruster in rig.thrusters {
    (chosen, step) = (commands[i].thrust, thruster.thrust_step)
    thrust = if step == 0.0 { chosen } else { (chosen / step).round() * step }
    ramped_up = rig.starting_thrust(i) + thruster.ramp_speed * rig.drive.tick_seconds
    if not rig.least_thrust(i) <= thrust <= min(ramped_up, rig.capacity_of(i)) { return none }
    thrusts.push(thrust)
  }

  for board, budget in rig.budgets {
    if rig.draw_at(board, i => thrusts[i]) > budget { return none }
  }

  thrusts
}

test "on any vessel, each thrust is the step nearest to the plain one, unless a rule forbids it" {
  set_time_limit(120s)
  var rng = random.new(1), nearest_count = 0, forbidden_count = 0
  for _ in 0..150 {
    var rig = with_steps(electrified(random_working_rig(edit rng), edit rng), edit rng)
    var request = Effort {}
    for _ in 0..150 {
      if rng.chance(0.03) {
        request = random_request(edit rng, rng.float().powi(2) * rig.capacity())
      }

      if rng.chance(0.01) { damage_at_random(edit rig, edit rng) }
      if rng.chance(0.03) { ration_at_random(edit rig, edit rng) }

      var plain = without_steps(rig)
      plain_miss = plain.tick(request).shortfall.moment.abs()
      nearest = nearest_steps(rig, plain.commands)
      miss = rig.tick(request).shortfall.moment.abs()

      // They swing differently only where rounding could take the push to more than a nudge short.
      if rig.commands.map(each => each.angle) != plain.commands.map(each => each.angle) {
        _ = plain.settle(request)
        room = 0.02 * rig.capacity() - plain.tick(request).shortfall.push()
        expect 0.0 <= room <= rig.thrusters.sum(each => each.thrust_step)
        continue
      }

      // Whatever gives way, the heading loses no more than a step from each thruster.
      steps_worth = rig.thrusters.sum(each => each.thrust_step * each.x.hypot(each.y))
      expect miss <= plain_miss + steps_worth

      if nearest is some(thrusts) {
        for i, command in rig.commands { expect command.thrust.is_near(thrusts[i], 1e-6) }
        nearest_count += 1
      } else {
        forbidden_count += 1
      }
    }
  }

  expect nearest_count >= 5000 and forbidden_count >= 5000
}
