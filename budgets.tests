// Tries the rules for power on vessels, failures and budgets that nobody chose.

import math { tau }
import random
import ./bounds { greatest_sway, greatest_turn, least_of }
import ./effort { Effort }
import ./report { Report }
import ./requests { random_possible_request, random_request }
import ./rig { Drive, Rig, expect_true_forecasts, spread }
import ./thruster { Reading, Thruster }
import ./vessels {
  Ferry, damage_at_random, electric_ferry, electrified, random_failures, random_working_rig,
  ration_at_random, stepped_ferry,
}

// A vessel that has been under way for a while, on other budgets than it has now.
fn rationed_rig(edit rng: random.Rng) -> Rig {
  var rig = electrified(random_working_rig(edit rng), edit rng)
  if rng.chance(0.5) { ration_at_random(edit rig, edit rng) }
  _ = rig.hold(rig.fitted(random_request(edit rng, rng.float() * rig.capacity())), seconds: 9)
  ration_at_random(edit rig, edit rng)
  rig
}

// Returns a request that some thrusts give, and sets budgets that only just cover those.
fn just_possible_request(edit rig: Rig, edit rng: random.Rng) -> Effort {
  (main_angle, scatter, load) = (rng.float() * tau, rng.float().powi(2) * tau / 2.0, rng.float())
  thrusts = List.filled_by(rig.thrusters.size, i => {
    rig.capacity_of(i) * min(load * (1.0 + spread(edit rng, 0.5)), 1.0)
  })

  for board in 0..8 { rig.set_budget(board, rig.draw_at(board, i => thrusts[i])) }

  var total = Effort {}
  for i, thruster in rig.thrusters {
    angle = main_angle + spread(edit rng, scatter)
    (surge, sway) = (thrusts[i] * angle.cos(), thrusts[i] * angle.sin())
    total = total.plus(Effort { surge, sway, moment: thruster.x * sway - thruster.y * surge })
  }

  total
}

test "a request that the budgets can just cover is met to within a nudge, with no alarm" {
  set_time_limit(120s)
  var rng = random.new(1), exact_count = 0
  for _ in 0..300 {
    var rig = rationed_rig(edit rng)
    request = just_possible_request(edit rig, edit rng)
    expect rig.settle(request).all(each => not each.is_short_of_power)

    report = rig.tick(request)
    expect report.turn == :met and report.shortfall.push() <= 0.02 * rig.capacity()
    if report.push == :met { exact_count += 1 }
  }

  expect exact_count >= 290
}

test "with the coarsest steps that setup accepts, a push that the budgets can cover is reached" {
  set_time_limit(120s)
  (response, count) = each((1.0, 200), (0.5, 20), (0.1, 5))

  // A step of 500 N is half of this tick's ramp.
  drive = Drive { tick_seconds: 0.04, response }
  var rng = random.new(7)
  for _ in 0..count {
    (stern_switchboard, failed) = (rng.below(2), random_failures(edit rng, 2))
    var rig = Ferry { ..stepped_ferry, stern_switchboard, failed, drive }.rig()
    request = just_possible_request(edit rig, edit rng)
    reports = rig.settle(request)
    expect_true_forecasts(reports.map(each => each.push))
    expect_true_forecasts(reports.map(each => each.turn))
    expect rig.tick(request).shortfall.push() <= 0.02 * rig.capacity()
  }
}

test "at most a nudge more is given up than the budgets call for, and a real loss raises the alarm" {
  set_time_limit(120s)
  var rng = random.new(2), short_count = 0, ample_count = 0
  for _ in 0..200 {
    var rig = rationed_rig(edit rng)
    request = Effort { sway: 1.5 * rng.float().powi(2) * rig.capacity() }
    reports = rig.settle(request)
    (report, best) = (rig.tick(request), min(greatest_sway(rig), request.sway))
    expect report.turn == :met and report.delivered.sway >= best - 0.02 * rig.capacity()
    expect report.delivered.surge.abs() <= 0.05 * rig.capacity()
    expect reports.all(each => each.is_short_of_power == report.is_short_of_power)

    // A lone thruster can give no pure push, but more power may buy it some that's off the line.
    if rig.readings.count(reading => reading.health != :failed) == 1 { continue }

    for board in 0..8 { rig.set_budget(board, F64.infinity()) }
    loss = (min(greatest_sway(rig), request.sway) - best) / rig.capacity()
    if not loss.is_near(0.005, 0.001) { expect report.is_short_of_power == (loss > 0.005) }
    if report.is_short_of_power { short_count += 1 } else { ample_count += 1 }
  }

  expect short_count >= 40 and ample_count >= 40
}

test "whatever the push, the moment settles as near as the budgets allow, and as was forecast" {
  set_time_limit(120s)
  var rng = random.new(3)
  for _ in 0..300 {
    var rig = rationed_rig(edit rng)
    request = rig.fitted(random_request(edit rng, rng.float().powi(2) * rig.capacity()))
    reports = rig.settle(request)
    expect_true_forecasts(reports.map(each => each.push))
    expect_true_forecasts(reports.map(each => each.turn))

    (report, most, allowed) = (rig.tick(request), greatest_turn(rig), 0.005 * rig.greatest_moment())
    expect report.delivered.moment.is_near(request.moment.clamp(-most, most), allowed)
    if min(request.moment.abs(), rig.greatest_moment()) > most + allowed {
      expect report.is_short_of_power
    }
  }
}

// Returns the greatest moment to one side that the next tick's ramps and budgets allow at some
// angles. Whatever a watt is taken to be worth, the moment is at most what the budget is worth,
// plus what each thruster could give over what it would spend.
fn greatest_moment_at(rig: Rig, angles: [F64], side: F64) -> F64 {
  var total = 0.0
  for board, budget in rig.budgets {
    members = List
      .filled_by(angles.size, i => i)
      .filter(i => rig.thrusters[i].switchboard == board and rig.capacity_of(i) > 0.0)
    if members.is_empty() { continue }

    ranges = members.map(i => {
      thruster = rig.thrusters[i]
      ramp = thruster.ramp_speed * rig.drive.tick_seconds
      arm = side * (thruster.x * angles[i].sin() - thruster.y * angles[i].cos())
      (thruster, arm, rig.least_thrust(i), min(rig.starting_thrust(i) + ramp, rig.capacity_of(i)))
    })

    total += least_of(20.0, log_worth => {
      worth = log_worth.exp()
      worth * min(budget, 1e9) + ranges.sum(((thruster, arm, low, high)) => {
        (watts, most) = (worth * thruster.rated_power, thruster.max_thrust)
        best = if arm > 0.0 { most * (arm * most / (1.5 * watts)).powi(2) } else { 0.0 }
        thrust = best.clamp(low, high)
        arm * thrust - watts * thrust / most * (thrust / most).sqrt()
      })
    })
  }

  total
}

test "the bound on a tick's moment gives none to thrusters that have all failed" {
  rig = Ferry { ..electric_ferry, failed: [0, 1, 2, 3] }.rig()
  expect greatest_moment_at(rig, [0.0; 4], 1.0) == 0.0
}

test "on no tick, even of a cut, is the moment worse than it could be with or without its swings" {
  set_time_limit(120s)
  var rng = random.new(4)
  for _ in 0..100 {
    var rig = rationed_rig(edit rng), request = Effort {}
    for _ in 0..150 {
      if rng.chance(0.03) {
        request = random_request(edit rng, rng.float().powi(2) * rig.capacity())
      }

      if rng.chance(0.01) { damage_at_random(edit rig, edit rng) }
      if rng.chance(0.05) { ration_at_random(edit rig, edit rng) }

      before = copy rig
      miss = rig.tick(request).shortfall.moment
      if miss.abs() <= 0.005 * rig.greatest_moment() { continue }

      side = if miss > 0.0 { 1.0 } else { -1.0 }
      unswung = List.filled_by(rig.thrusters.size, i => before.starting_angle(i))
      for angles in [unswung, rig.commands.map(command => command.angle)] {
        best = greatest_moment_at(before, angles, side)
        expect side * (request.moment - miss) >= best - 0.005 * rig.greatest_moment()
      }
    }
  }
}

test "budgets that cover the rated powers change no command" {
  set_time_limit(120s)
  var rng = random.new(5)
  for _ in 0..100 {
    var plain = random_working_rig(edit rng), request = Effort {}
    var rig = electrified(plain, edit rng)
    for _ in 0..100 {
      if rng.chance(0.05) {
        request = random_request(edit rng, 2.0 * rng.float() * rig.capacity())
      }

      if rng.chance(0.02) {
        damage_at_random(edit rig, edit rng)
        plain.readings = rig.readings
      }

      board = rng.below(8)
      rated = rig.draw_at(board, i => rig.thrusters[i].max_thrust)
      rig.set_budget(board, rated * F64(rng.between(1, 2)))

      report = rig.tick(request)
      expect report == Report { ..plain.tick(request), draws: report.draws }
      expect rig.commands == plain.commands and not report.is_short_of_power
    }
  }
}

const odd_watts = [0.0, -0.0, 5e-324, 1e-320, 1e-300, 1e-160, 1e-9, 1.0, 1e5, 1e12]

test "extreme ratings and budgets are kept to, and don't spoil later ticks" {
  set_time_limit(120s)
  var rng = random.new(6)
  for _ in 0..200 {
    plain = random_working_rig(edit rng)
    var rig = Rig.new(plain.thrusters.map(thruster => Thruster {
      ..thruster,
      rated_power: odd_watts[rng.below(odd_watts.size)],
      switchboard: rng.below(2),
    }))

    for _ in 0..50 {
      budgets = [0, 1].map(_ => odd_watts[rng.below(odd_watts.size)] * (1.0 + rng.float()))
      for board, watts in budgets { rig.set_budget(board, watts) }
      readings = rig.readings.map(_ => Reading {
        angle: spread(edit rng, tau),
        thrust: 1e5 * rng.float(),
        health: :weakened([1.0, 1.0, 0.5, 1e-9, 1e-200][rng.below(5)]),
      })

      request = random_request(edit rng, [0.0, 1e-9, 1e5, 1e16][rng.below(4)])
      report = rig.propulsion.tick(request, readings, edit rig.commands)
      expect report.shortfall.push().is_finite() and report.shortfall.moment.is_finite()
      for board, watts in budgets { expect 0.0 <= report.draws[board] <= watts }
    }

    for board in 0..2 { rig.set_budget(board, F64.infinity()) }
    report = rig.hold(random_possible_request(rig, edit rng), seconds: 40)
    expect report.turn == :met and report.shortfall.push() <= 0.025 * rig.capacity()
  }
}
