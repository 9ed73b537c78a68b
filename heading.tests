import math { pi, tau }
import random
import ./effort { Effort }
import ./requests { random_request }
import ./rig { Drive, Rig, expect_true_forecasts, spread }
import ./vessels { Ferry, pod, random_failures }

test "the moment is held on every tick while the push changes" {
  set_time_limit(120s)
  var rng = random.new(1)
  for _ in 0..100 {
    var rig = Ferry { failed: random_failures(edit rng, 2) }.rig()
    first = random_request(edit rng, 150e3)
    expect rig.hold(first).turn == :met

    second = Effort { ..random_request(edit rng, 300e3), moment: first.moment }
    for _ in 0..300 { expect rig.tick(second).shortfall.moment.abs() < 10e3 }

    // The swings were slowed and not stopped.
    expect rig.hold(second).push != :catching_up
  }
}

test "a swing doesn't wait for a moment that the plan has given up" {
  var rig = Ferry { failed: [1, 3] }.rig()
  _ = rig.tick(Effort { surge: 3e3, sway: 3e3, moment: -138e3 })

  report = rig.hold(Effort { moment: 7.7e3 })
  expect report.push == :met and report.turn == :met
}

test "a swing doesn't wait for the last sliver of a moment, from a thruster with a short lever" {
  var rig = Rig.new([pod(-30.0, 0.0), pod(0.06, 0.0)], Drive { tick_seconds: 0.01 })
  (rig.readings[0].angle, rig.readings[1].angle) = (3.4, 1.4)

  report = rig.hold(Effort { surge: 8.6e3, sway: -4.1e3, moment: 100.0 })
  expect report.push == :met and report.turn == :met
}

test "a swing doesn't wait for a moment from a thruster with next to no lever" {
  var rig = Rig.new([pod(1e-9, -0.75e-9)])
  expect rig.hold(Effort { surge: 15e3, sway: 95e3, moment: 106.25e-6 }).push == :met
}

// Up to three thrusters with little leverage: a lever may be short, and a thruster may begin by
// pointing nearly along its own.
fn poorly_levered_rig(edit rng: random.Rng, drive: Drive) -> Rig {
  bearings = List.filled_by(rng.between(1, 3), _ => rng.float() * tau)
  thrusters = bearings.map(bearing => {
    lever = if rng.chance(0.7) { 30.0 } else { 30.0 * 0.001.pow(rng.float()) }
    pod(lever * bearing.cos(), lever * bearing.sin())
  })

  var rig = Rig.new(thrusters, drive)
  for i, edit reading in rig.readings {
    reading.angle = bearings[i] + pi * F64(rng.below(2)) + spread(edit rng, 0.5)
  }

  rig
}

// A push of any size, with a moment that's often too small for an alarm.
fn slight_turn(rig: Rig, edit rng: random.Rng) -> Effort {
  push = random_request(edit rng, 2.0 * 0.001.pow(rng.float()) * rig.capacity())
  moment = spread(edit rng, 0.03 * 0.001.pow(rng.float()) * rig.greatest_moment())
  Effort { ..push, moment }
}

test "however little leverage there is, thrusters that have stopped have done what was forecast" {
  set_time_limit(120s)
  (tick_seconds, count) = each((0.02, 1000), (0.1, 4000))
  var rng = random.new(2)
  for _ in 0..count {
    var rig = poorly_levered_rig(edit rng, Drive { tick_seconds })

    // The stick moves again before the thrusters have settled.
    first = slight_turn(rig, edit rng)
    for _ in 0..rng.below(rig.ticks_in(4)) { _ = rig.tick(first) }

    reports = rig.settle(slight_turn(rig, edit rng))
    expect_true_forecasts(reports.map(each => each.push))
    expect_true_forecasts(reports.map(each => each.turn))
  }
}
