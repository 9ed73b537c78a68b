import random
import ./effort { Effort }
import ./report { Outcome }
import ./requests { random_possible_request, random_request }
import ./rig { Drive, Rig, expect_true_forecasts, just_over }
import ./vessels {
  Ferry, at_the_stern, electric_ferry, electrified, lone_pod, pod, random_working_rig,
  stepped_ferry, with_steps,
}

// The bench checks the limits, the ramps, the budgets and the report on every tick.
fn lone_rig(thrust_step: F64) -> Rig { Rig.new([Thruster { ..lone_pod, thrust_step }]) }

fn thrusts(rig: Rig) -> List<F64> { rig.commands.map(command => command.thrust) }

fn is_on_steps(rig: Rig, step: F64) -> Bool {
  rig.commands.all(command => command.thrust == (command.thrust / step).round() * step)
}

const sideways = Effort { sway: 145e3 }

test "a thrust goes to the nearest step, and the shortfall is measured from there" {
  var rig = lone_rig(500.0)
  for (surge, thrust) in [(10_200.0, 10_000.0), (10_300.0, 10_500.0), (200.0, 0.0)] {
    report = rig.hold(Effort { surge }, seconds: 10)
    expect thrusts(rig) == [thrust]
    expect report.shortfall.surge.is_near(surge - thrust, 5.0) and report.push == :met
  }
}

test "a sideways push is in whole steps on every tick, and the report describes those" {
  var rig = stepped_ferry.rig()
  for _ in 1..rig.ticks_in(30) {
    _ = rig.tick(sideways)
    expect is_on_steps(rig, 500.0)
  }

  report = rig.tick(sideways)
  expect thrusts(rig) == [56_000.0, 34_500.0, 56_000.0, 34_500.0]
  expect report.delivered.sway.is_near(144_915.0, 5.0) and report.draws[0].is_near(746_049.0, 50.0)
  expect report.push == :met and report.turn == :met
}

test "the others take over in whole steps from a thruster that fails, and then come to rest" {
  var rig = stepped_ferry.rig()
  _ = rig.hold(sideways)
  rig.readings[3].health = :failed
  report = rig.hold(sideways)
  Effort { surge, sway, moment } = report.delivered
  expect thrusts(rig) == [64_000.0, 13_500.0, 79_500.0, 0.0]
  expect surge.is_near(129.0, 5.0) and sway.is_near(145_176.0, 5.0)
  expect moment.is_near(-6_652.0, 100.0) and report.push == :met and report.turn == :met

  _ = rig.hold(Effort {})
  expect thrusts(rig) == [0.0, 0.0, 0.0, 0.0]
}

test "each thruster has its own step, or none" {
  var thrusters = electric_ferry.thrusters()
  for i, step in [500.0, 250.0, 100.0, 0.0] { thrusters[i].thrust_step = step }

  var rig = Rig.new(thrusters)
  _ = rig.hold(sideways)
  expect thrusts(rig)[..3] == [56_000.0, 34_750.0, 56_000.0]
  expect rig.commands[3].thrust.is_near(34_632.0, 1.0)
}

test "steps that divide the ramp don't slow it" {
  var rig = stepped_ferry.rig()
  for tick in 1..=100 {
    _ = rig.tick(Effort { surge: 500e3 })
    expect thrusts(rig) == List.filled(4, 2_500.0 * F64(min(tick, 40)))
  }
}

test "a nearest step that's past the ramp or the limit gives way to the one inside" {
  // A ramp of 2,500 N is 5.56 steps of 450 N, and 100 kN is 333.8 steps of 299.6 N.
  var rig = lone_rig(450.0)
  for (surge, thrust) in [(1e6, 2_250.0), (1e6, 4_500.0), (0.0, 2_250.0), (0.0, 0.0)] {
    _ = rig.tick(Effort { surge })
    expect thrusts(rig) == [thrust]
  }

  var full = lone_rig(299.6)
  expect full.hold(Effort { surge: 100e3 }).push == :met and thrusts(full) == [333.0 * 299.6]
}

test "a thruster whose weakened limit is between steps is cut back to the step below" {
  var rig = lone_rig(500.0)
  request = Effort { surge: 100e3 }
  _ = rig.hold(request)

  rig.readings[0].health = :weakened(0.333)
  for _ in 0..10 {
    expect rig.tick(request).delivered.surge == 33_000.0 and thrusts(rig) == [33_000.0]
  }
}

test "a thruster that's weakened to less than a step is still working, and gives nothing" {
  var rig = lone_rig(500.0)
  request = Effort { surge: 100e3 }
  _ = rig.hold(request, seconds: 10)

  rig.readings[0].health = :weakened(0.004)
  report = rig.tick(request)
  expect rig.commands[0].status == :working and thrusts(rig) == [0.0]
  expect report.push == :given_up and not report.is_short_of_power
}

test "a limit that falls faster than the ramp is followed in whole steps" {
  var rig = lone_rig(500.0)
  request = Effort { surge: 100e3 }
  _ = rig.hold(request)

  for i, thrust in [97_000.0, 94_500.0, 92_000.0, 89_500.0] {
    rig.readings[0].health = :weakened(1.0 - 0.0261 * F64(i + 1))
    _ = rig.tick(request)
    expect thrusts(rig) == [thrust]
  }
}

test "a first reading that's between steps is ramped from, to a whole step" {
  var rig = lone_rig(500.0)
  rig.readings[0].thrust = 10_300.0
  (surge, thrust) = each((1e6, 12_500.0), (0.0, 8_000.0))
  _ = rig.tick(Effort { surge })
  expect thrusts(rig) == [thrust]
}

test "a garbled request ramps a thrust down in whole steps, and a good one ramps it back up" {
  var rig = lone_rig(500.0)
  _ = rig.hold(Effort { surge: 50e3 }, seconds: 10)

  for (surge, thrust) in [(F64.nan(), 47_500.0), (F64.nan(), 45_000.0), (50e3, 47_500.0)] {
    report = rig.tick(Effort { surge })
    expect thrusts(rig) == [thrust] and report.push == :catching_up
    expect report.is_request_unreadable == surge.is_nan()
  }
}

test "two steps that make a tick's ramp are taken on every tick, however their sums round" {
  tick_seconds = each(0.02, 0.018, 0.0123, 0.01 / 3.0, 0.001001)
  ramp = 25e3 * tick_seconds
  thruster = Thruster { ..pod(0.0, 0.0), thrust_step: ramp / 2.0 }
  var rig = Rig.new([thruster], Drive { tick_seconds })
  for count in 1..=200 {
    _ = rig.tick(Effort { surge: 1e6 })
    expect rig.commands[0].thrust.is_near(F64(count) * ramp, 1e-7)
  }

  for count in reverse 0..200 {
    _ = rig.tick(Effort {})
    expect rig.commands[0].thrust.is_near(F64(count) * ramp, 1e-7)
  }

  // The ramp is kept to its last digit, which can leave a few piconewtons for one more tick.
  _ = rig.tick(Effort {})
  expect thrusts(rig) == [0.0]
}

test "a lagging drive whose step is half a ramp keeps its pace, if its error covers the lag" {
  thruster = Thruster { ..pod(0.0, 0.0), thrust_step: 250.0, thrust_error: 500.0 }
  var rig = Rig.new([thruster], Drive { tick_seconds: 0.02, response: 0.5 })
  expect rig.hold(Effort { surge: 100e3 }, seconds: 4).delivered.surge == 100e3
}

test "thrusts are rounded down just when the nearest steps would be over their budget" {
  // 10,300 N each would draw 79.3 kW, and 10,500 N would draw 81.7 kW.
  (budget, thrust) = each((80e3, 10_000.0), (82e3, 10_500.0))
  var rig = Ferry { ..stepped_ferry, budget }.rig()
  _ = rig.hold(Effort { surge: 41_200.0 })
  for _ in 0..10 {
    report = rig.tick(Effort { surge: 41_200.0 })
    expect report.push == :met and thrusts(rig).sum().is_near(4.0 * thrust, 1.0)
  }
}

test "a thruster that draws nothing, or is on another switchboard, keeps its nearest step" {
  thruster = Thruster { ..lone_pod, thrust_step: 500.0 }
  other = each(Thruster { ..thruster, rated_power: 0.0 }, Thruster { ..thruster, switchboard: 1 })
  var rig = Rig.new([thruster, other])

  // Without steps, they'd give 20,360 N and 99,800 N.
  rig.set_budget(0, thruster.draw(20_400.0))
  _ = rig.hold(Effort { surge: 120_160.0 })
  expect thrusts(rig) == [20_000.0, 100_000.0]
}

test "a cut is obeyed at once in whole steps, and then the thrusts hold still" {
  var rig = stepped_ferry.rig()
  request = Effort { sway: 300e3 }
  _ = rig.hold(request)

  (watts, best) = each((300e3, 100e3), (400e3, 121.1e3), (1e6, 223.1e3))
  rig.set_budget(0, watts)
  for _ in 0..rig.ticks_in(30) {
    report = rig.tick(request)
    expect is_on_steps(rig, 500.0) and report.turn == :met and report.is_short_of_power
  }

  settled = thrusts(rig)
  for _ in 0..10 {
    expect rig.tick(request).delivered.sway >= best - 8e3 and thrusts(rig) == settled
  }
}

test "a budget gets nothing until it covers a whole step" {
  var rig = lone_rig(500.0)
  request = Effort { surge: 100e3 }
  _ = rig.hold(request, seconds: 10)

  for (watts, thrust, draw) in [(200.0, 0.0, 0.0), (220.0, 500.0, 212.1)] {
    rig.set_budget(0, watts)
    report = rig.tick(request)
    expect thrusts(rig) == [thrust] and report.draws[0].is_near(draw, 0.05)
    expect report.push == :given_up and report.is_short_of_power
  }
}

test "a budget that a ramp down can meet only between steps gets the step below" {
  var rig = lone_rig(400.0)
  request = Effort { surge: 100e3 }
  _ = rig.hold(request)

  // The ramp ends at 97,500 N, and the step above that is 97,600 N, which would draw 578.5 kW.
  rig.set_budget(0, 578e3)
  for _ in 0..2 {
    _ = rig.tick(request)
    expect thrusts(rig) == [97_200.0]
  }
}

test "no more thrusters fall past their ramps than their budget calls for" {
  var rig = Ferry { ..stepped_ferry, thrust_step: 400.0 }.rig()
  request = Effort { surge: 400e3 }
  _ = rig.hold(request)

  // 97,600 N draws 578.5 kW, and 97,200 N draws 575.0 kW.
  rig.set_budget(0, 2312e3)
  _ = rig.tick(request)
  expect thrusts(rig).sorted() == [97_200.0, 97_600.0, 97_600.0, 97_600.0]
}

test "a miss that comes of the steps is given up from the first tick, and isn't for lack of power" {
  // At a fifth of its thrust, the thruster's push is met to within 100 N.
  (surge, first, last) = each(
    (10_200.0, Outcome.given_up, Outcome.given_up),
    (10_050.0, Outcome.catching_up, Outcome.met),
  )
  var rig = lone_rig(500.0)
  rig.readings[0].health = :weakened(0.2)
  reports = rig.settle(Effort { surge })
  expect reports[0].push == first and rig.tick(Effort { surge }).push == last
  expect thrusts(rig) == [10_000.0] and not reports.any(each => each.is_short_of_power)
}

test "calm and rounding together never leave a possible push more than a nudge short" {
  set_time_limit(120s)
  var rng = random.new(2), calm_count = 0
  for _ in 0..1500 {
    var rig =
      Ferry { ..stepped_ferry, failed: [rng.below(4)], drive: Drive { tick_seconds: 3.0 } }.rig()

    // Just after setup is when the most is given up for calm.
    report = rig.hold(random_request(edit rng, 0.02 * rig.capacity()))
    expect report.shortfall.push() <= 0.02 * rig.capacity() and report.turn == :met
    if report.shortfall.push() > 0.018 * rig.capacity() { calm_count += 1 }
  }

  expect calm_count >= 20
}

test "steps don't swing the thrusters for a push that's still within a nudge" {
  var rig = stepped_ferry.rig()
  expect rig.hold(Effort { surge: -7_900.0 }).push == :given_up
  expect rig.commands.all(command => command.angle.abs() <= 10.001.to_radians())
}

test "with steps, a request that's possible is met to within a nudge" {
  set_time_limit(120s)
  var rng = random.new(3)
  for _ in 0..300 {
    var rig = with_steps(random_working_rig(edit rng), edit rng)
    _ = rig.hold(rig.fitted(random_request(edit rng, rig.capacity())), seconds: 5)
    request = random_possible_request(rig, edit rng)
    _ = rig.settle(request)

    // The steps of badly weakened thrusters can come to more than a nudge by themselves.
    steps_worth = rig.thrusters.sum(each => each.thrust_step)
    allowed = max(0.02 * rig.capacity(), steps_worth + 0.002 * rig.capacity())
    expect rig.tick(request).shortfall.push() <= allowed
  }
}

test "a step of a whole tick's ramp is refused, and one of half a ramp doesn't stall her" {
  hard_pressed = Ferry { ..stepped_ferry, failed: [1], budget: 1100e3 }
  expect Ferry { ..hard_pressed, drive: Drive { tick_seconds: 0.02 } }.rig() fails :bad_thruster(0)

  var rig = Ferry { ..hard_pressed, drive: Drive { tick_seconds: 0.04 } }.rig()
  report = rig.hold(Effort { surge: -160e3, moment: -4200e3 }, seconds: 60)
  expect report.push == :met and report.turn == :met

  drive = Drive { tick_seconds: 0.04, response: 0.1 }
  var lagging = Ferry { ..stepped_ferry, drive }.rig()
  expect lagging.hold(Effort { surge: 200e3 }, seconds: 60).push == :met
}

// README.md gives this as a known limit.
test "on a budget that only just covers it, a thrust in the coarsest steps may never come to rest" {
  (tick_seconds, most_steps) = each((0.04, 2.0), (0.1, 0.0))
  drive = Drive { tick_seconds }
  var rig = Ferry { ..stepped_ferry, failed: [0, 3], budget: 1025e3, drive }.rig()
  request = Effort { surge: 141e3, sway: -106e3, moment: -1198e3 }
  _ = rig.hold(request, seconds: 60)

  var pushes = List<Outcome>()
  for _ in 0..100 {
    before = thrusts(rig)
    pushes.push(rig.tick(request).push)
    for i, thrust in thrusts(rig) { expect thrust.is_near(before[i], most_steps * 500.0) }
  }

  expect pushes.has(:met) and not pushes.has(:given_up)
  expect pushes.has(:catching_up) == (most_steps > 0.0)
}

test "on any vessel, commands are whole steps while limits and budgets fall at about a ramp's pace" {
  set_time_limit(120s)
  var rng = random.new(4), past_ramp_count = 0
  for _ in 0..1000 {
    var rig = with_steps(electrified(random_working_rig(edit rng), edit rng), edit rng)
    request = rig.fitted(random_request(edit rng, 2.0 * rig.capacity()))
    for i, edit reading in rig.readings {
      reading.thrust = rng.float() * rig.thrusters[i].max_thrust
    }

    for _ in 0..8 {
      for board in 0..8 { rig.set_budget(board, F64.infinity()) }
      edges = List.filled_by(rig.thrusters.size, i => {
        rig.least_thrust(i) + rng.float() * rig.thrusters[i].thrust_step
      })

      (i, is_weakened) = (rng.below(rig.thrusters.size), rng.chance(0.3))
      if is_weakened {
        rig.readings[i].health = :weakened(min(edges[i] / rig.thrusters[i].max_thrust, 1.0))
      } else {
        for board in 0..8 {
          rig.set_budget(board, rig.draw_at(board, j => edges[j]) * just_over)
        }
      }

      least = List.filled_by(rig.thrusters.size, j => rig.least_thrust(j))
      _ = rig.tick(request)
      for j, thrust in thrusts(rig) {
        if thrust < least[j] - 1e-6 { past_ramp_count += 1 }
      }
    }
  }

  expect past_ramp_count >= 1000
}

test "a miss that's a whole number of steps, and exactly a nudge or just `met`, gets one forecast" {
  // One thruster gives the turn. With both stern ones out that takes 4 kN, which is a nudge. With
  // one out it takes 1.5 kN, which is what `met` allows.
  (failed_count, moment) = each((2, 100e3), (1, each(14e3, 15e3, 16e3, 17e3)))
  var rig = Ferry { ..stepped_ferry, failed: at_the_stern(failed_count) }.rig()
  reports = List.filled_by(rig.ticks_in(60), _ => rig.tick(Effort { moment }))
  expect_true_forecasts(reports.map(each => each.push))
  expect reports[reports.size - 1].turn == :met
}

// Round numbers put a miss exactly on a limit, where the last digit of a sum could decide it.
test "in round steps, what's said of a round request comes true, and never changes" {
  set_time_limit(120s)
  (thrust_step, failed) = (each(500.0, 250.0), each(List<Int>(), [3], [2, 3], [1, 2], [1, 2, 3]))
  vessel = Ferry { ..stepped_ferry, thrust_step, failed, drive: Drive { tick_seconds: 0.25 } }
  for count in -60..=60 {
    size = F64(count)
    turns = [1e3, 5e3].map(unit => Effort { moment: unit * size })
    for request in turns + [Effort { surge: 250.0 * size }, Effort { sway: 250.0 * size }] {
      var rig = vessel.rig()
      reports = rig.settle(request) + List.filled_by(5, _ => rig.tick(request))
      expect_true_forecasts(reports.map(each => each.push))
      expect_true_forecasts(reports.map(each => each.turn))
    }
  }
}
