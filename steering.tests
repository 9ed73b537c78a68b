import math { tau }
import random
import ./bounds { could_give, greatest_sway }
import ./effort { direction_of }
import ./requests { random_possible_request, random_request }
import ./rig { Rig, is_close, wrapped }
import ./thruster { Thruster }
import ./vessels {
  Ferry, at_the_stern, electric_ferry, electrified, ferry, pod, random_working_rig,
  ration_at_random,
}

const nudge_newtons = 0.02 * 400e3

// Follows the requests for `seconds` each, and returns the widest arc that any thruster covered.
fn degrees_swept(edit rig: Rig, requests: [Effort], seconds: Int) -> F64 {
  ticks = rig.ticks_in(seconds)
  degrees_swept_by_ticks(edit rig, requests.flat_map(request => List.filled(ticks, request)))
}

fn degrees_swept_by_ticks(edit rig: Rig, requests: [Effort]) -> F64 {
  degrees_swept_while(edit rig, requests.size, (edit swept, tick) => {
    _ = swept.tick(requests[tick])
  })
}

fn degrees_swept_while(edit rig: Rig, ticks: Int, run_tick: fn(edit Rig, Int)) -> F64 {
  var angles = rig.readings.map(reading => reading.angle)
  var low = copy angles, high = copy angles, widest = 0.0
  for tick in 0..ticks {
    run_tick(edit rig, tick)
    for i, reading in rig.readings {
      angles[i] += wrapped(reading.angle - angles[i])
      (low[i], high[i]) = (min(low[i], angles[i]), max(high[i], angles[i]))
      widest = max(widest, high[i] - low[i])
    }
  }

  widest.to_degrees()
}

fn random_nudge(edit rng: random.Rng, newtons: F64) -> Effort {
  way = random_request(edit rng, 1.0)
  way.times(newtons / way.push().hypot(way.moment / 30.0))
}

// This push cancels one thruster's place in the ready pattern, so its best direction is anywhere.
const idling_push = Effort { surge: 85e3, sway: 85e3 }

test "circling the stick where a thruster is idle doesn't spin it, and every request is met" {
  var rig = ferry.rig()
  _ = rig.hold(idling_push)
  circle = List.filled_by(36, i => {
    offset = direction_of(F64(i) / 12.0 * tau) * (0.9 * nudge_newtons)
    idling_push.plus(Effort { surge: offset.x, sway: offset.y })
  })

  // The first laps take up the play in the stick. After that, only the leashes allow any swing.
  expect degrees_swept(edit rig, circle, 2) <= 40.0
  expect degrees_swept(edit rig, circle, 2) <= 20.001
  for request in circle {
    expect is_close(rig.hold(request, seconds: 2).delivered, request, 100.0)
  }
}

// Returns how far each of 400 nudges swung the thrusters, from requests of up to `size` each way.
fn nudge_swings(failed_count: Size, size: F64) -> List<F64> {
  var rng = random.new(1), rig = Ferry { failed: at_the_stern(failed_count) }.rig()
  List.filled_by(400, _ => {
    request = random_request(edit rng, size * rig.capacity())
    _ = rig.hold(request, seconds: 20)
    degrees_swept(edit rig, [request.plus(random_nudge(edit rng, 0.02 * rig.capacity()))], 6)
  })
}

test "with thrust to spare, no nudge swings a thruster by more than 40 degrees" {
  set_time_limit(120s)
  expect nudge_swings(each(0, 1), 0.25).all(degrees => degrees <= 40.001)
}

test "near and beyond the limits, 99 nudges in 100 still don't" {
  set_time_limit(120s)
  expect nudge_swings(each(0, 1), 0.7).count(degrees => degrees > 40.001) <= 4
}

test "just after setup, a nudge leaves the thrusters near where they were" {
  var rig = ferry.rig()
  size = each(0.9, -0.9) * nudge_newtons
  request = each(Effort {}, Effort { surge: size }, Effort { sway: size })
  expect degrees_swept(edit rig, [request], 30) <= 10.001
}

test "just after setup, a small turn is met without a large swing" {
  var rig = ferry.rig()
  request = Effort { moment: each(100e3, -100e3) }
  expect degrees_swept(edit rig, [request], 30) <= 40.001

  report = rig.tick(request)
  expect report.turn == :met and report.shortfall.push() <= nudge_newtons
}

test "just after setup, a sideways push that creeps up isn't given up from 10 kN on" {
  var rig = ferry.rig()
  (step, side) = (each(50, 1000), each(1.0, -1.0))
  for newtons in 0..=60_000 by step {
    report = rig.tick(Effort { sway: side * F64(newtons) })
    if newtons >= 10_000 { expect report.push != :given_up }
  }
}

test "a move of the stick before any thruster is working doesn't count as its first" {
  var rig = Ferry { failed: [0, 1, 2, 3] }.rig()
  _ = rig.tick(Effort { sway: 60e3 })

  for edit reading in rig.readings { reading.health = :healthy }
  expect rig.hold(Effort { sway: 9e3 }).push == :met
}

// How many nudges a request is from the center.
fn nudges_in(request: Effort, rig: Rig) -> F64 {
  (request.push() / rig.capacity()).hypot(request.moment / rig.greatest_moment()) / 0.02
}

test "on any vessel, the first possible request past a nudge is met, however the stick got there" {
  set_time_limit(120s)
  var rng = random.new(5)
  for _ in 0..300 {
    var rig = random_working_rig(edit rng), possible = Effort {}
    nudges = 1.001 + rng.float().powi(3)
    while nudges_in(possible, rig) < nudges { possible = random_possible_request(rig, edit rng) }
    request = possible.times(nudges / nudges_in(possible, rig))

    // The stick may wobble within its play, and then it moves out at any speed.
    for _ in 0..rng.below(4) {
      _ = rig.tick(rig.fitted(random_nudge(edit rng, 0.019 * rig.capacity())))
    }

    ticks = rng.between(1, 15).pow(2)
    for tick in 1..=ticks {
      stick = request.times(F64(tick) / F64(ticks))
      if nudges_in(stick, rig) > 1.0 {
        expect rig.settle(stick).all(each => each.push != :given_up and each.turn != :given_up)
        report = rig.tick(stick)
        expect report.push == :met and report.turn == :met
        break
      }

      _ = rig.tick(stick)
    }
  }
}

// A nudge that's about to be given to thrusters that have settled.
type Trial { rig: Rig, from: Effort, to: Effort }

// The stick begins at any load up to well past the limits. With no budgets, it may instead be
// untouched since setup.
fn random_trial(edit rng: random.Rng, is_rationed: Bool = false) -> Trial {
  var rig = random_working_rig(edit rng), from = Effort {}
  if is_rationed {
    rig = electrified(rig, edit rng)
    ration_at_random(edit rig, edit rng)
  }

  is_touched = is_rationed or rng.chance(0.8)
  if is_touched {
    from = rig.fitted(random_request(edit rng, 0.7 * rng.float().powi(2) * rig.capacity()))
  }

  to = from.plus(rig.fitted(random_nudge(edit rng, 0.02 * rig.capacity())))
  if is_touched {
    // The first move past a nudge may swing them any distance, so this mustn't be the first.
    if nudges_in(from, rig) <= 1.0 < nudges_in(to, rig) { _ = rig.tick(to) }
    _ = rig.settle(from)
  }

  Trial { rig, from, to }
}

// Spreads the nudge over some ticks, holds it, and returns the widest arc that a thruster covered.
fn Trial.degrees(self, ticks: Int) -> F64 {
  var rig = copy @rig
  requests = List.filled_by(ticks + rig.ticks_in(30), tick => {
    @from.plus(@to.minus(@from).times(min(F64(tick + 1) / F64(ticks), 1.0)))
  })

  degrees_swept_by_ticks(edit rig, requests)
}

// Whether some swing of `degrees` would give the whole moment, and the push to just within a nudge.
fn Trial.could_do_with(self, degrees: F64) -> Bool {
  could_give(@rig, @to, degrees, 0.019 * @rig.capacity())
}

test "on any vessel, a nudge swings past 40 degrees only if it has to, and then hardly further" {
  set_time_limit(120s)
  var rng = random.new(each(0..2)), excused_count = 0, excused_under_way = 0
  for _ in 0..400 {
    trial = random_trial(edit rng)
    degrees = trial.degrees(1)
    if degrees <= 40.001 { continue }

    expect not trial.could_do_with((degrees - 10.001).clamp(40.0, 90.0))
    expect degrees <= 180.001
    excused_count += 1
    if trial.from != Effort {} { excused_under_way += 1 }
  }

  // The bound excuses any swing for a request that's out of reach, so excuses are counted too.
  expect excused_count >= 20 and excused_under_way <= 25
}

test "a slow nudge seldom swings past 40 degrees when it needn't, and never past 80" {
  set_time_limit(120s)
  var rng = random.new(each(2..4)), needless_count = 0
  for _ in 0..400 {
    trial = random_trial(edit rng)
    degrees = trial.degrees(20)
    if degrees > 40.001 and trial.could_do_with(40.0) {
      expect degrees <= 80.001
      needless_count += 1
    }
  }

  expect needless_count <= 12
}

test "a slow nudge doesn't walk one thruster round when a swing of the others would do" {
  var rig = Rig.new([
    Thruster { ..pod(29.8, -0.3), max_thrust: 163e3 },
    Thruster { ..pod(-43.9, -7.2), max_thrust: 115e3 },
    Thruster { ..pod(-37.3, 4.3), max_thrust: 91e3 },
    Thruster { ..pod(-36.1, -7.4), max_thrust: 161e3 },
  ])

  for i, angle in [6.023, -0.438, -2.487, -2.245] { rig.readings[i].angle = angle }
  trial = Trial {
    rig,
    from: Effort {},
    to: Effort { surge: -6430.0, sway: 5088.0, moment: -245.2e3 }.times(0.999),
  }

  expect nudges_in(trial.to, trial.rig) <= 1.0
  expect trial.could_do_with(40.0) and trial.degrees(20) <= 80.001
}

test "a nudge that would take a half turn is reported, and a firmer request gets the turn" {
  var rig = ferry.rig()
  expect rig.hold(Effort { surge: -0.9 * nudge_newtons }).push == :given_up

  request = Effort { surge: -1.1 * nudge_newtons }
  expect is_close(rig.hold(request).delivered, request, 50.0)
}

// Her thrusters are idle and point ahead, as at setup, but the stick has made its first move.
fn restarted_ferry() -> Rig {
  var rig = ferry.rig()
  at_setup = copy rig.readings
  _ = rig.tick(Effort { surge: nudge_newtons + 1.0 })
  for edit reading in rig.readings { reading.health = :failed }
  _ = rig.tick(Effort {})
  rig.readings = at_setup
  rig
}

test "once the leashes have been let out, the stick has its whole play again" {
  var rig = each(ferry.rig(), restarted_ferry())
  request = Effort { surge: 7e3, moment: -200e3 }
  expect degrees_swept(edit rig, [request], 30) > 10.001

  // The homes stay put, so only the leashes allow any swing.
  expect degrees_swept(edit rig, [request.plus(Effort { surge: 7e3 })], 30) <= 20.001
}

test "a firm move of the stick isn't given up in part, to save less swing than it's allowed" {
  var rig = each(ferry.rig(), restarted_ferry())
  rig.readings[3].health = :failed
  expect rig.hold(Effort { sway: 30e3 }).push == :met
}

test "the heading isn't given up to save a swing" {
  var rig = Ferry { failed: [1, 2, 3] }.rig()
  for side in [1.0, -1.0] { expect rig.hold(Effort { moment: side * 30e3 }).turn == :met }
}

test "a failure frees the others to take up the best plan" {
  var rig = ferry.rig(), fresh = ferry.rig()
  request = Effort { sway: 80e3 }
  _ = rig.hold(request)
  rig.readings[3].health = :failed
  fresh.readings[3].health = :failed

  _ = rig.hold(request)
  _ = fresh.hold(request)
  for i in 0..3 {
    expect shorter_way(rig.readings[i].angle, fresh.readings[i].angle).abs() < 1e-6
  }
}

test "with the stick held, noisy sensors don't move the thrusters or raise an alarm" {
  set_time_limit(120s)
  var rng = random.new(4)
  for _ in 0..100 {
    var rig = random_working_rig(edit rng)
    request = rig.fitted(random_request(edit rng, 0.5 * rng.float() * rig.capacity()))
    settled = rig.settle(request).last() else panic("it takes at least one tick")

    // No thruster swivels at over 1.2 radians a second, and the noise is in proportion to that.
    rig.drive.noise = 0.01
    noise_degrees = (0.01 * 1.2 * rig.drive.tick_seconds).to_degrees()
    expect degrees_swept(edit rig, [request], 30) <= 2.0 * noise_degrees + 0.001

    report = rig.tick(request)
    expect report.push == settled.push and report.turn == settled.turn
  }
}

test "a budget that wobbles by a few percent doesn't swing the ferry's thrusters past 40 degrees" {
  var rig = electric_ferry.rig()
  request = Effort { sway: 400e3 }
  rig.set_budget(0, 1200e3)
  _ = rig.hold(request)

  degrees = degrees_swept_while(edit rig, rig.ticks_in(60), (edit swept, tick) => {
    swept.set_budget(0, if tick / 10 % 2 == 0 { 1230e3 } else { 1200e3 })
    expect swept.tick(request).turn == :met
  })

  expect degrees <= 40.0
}

test "within any budgets, a nudge swings past 40 degrees only if it has to" {
  set_time_limit(120s)
  var rng = random.new(6), excused_count = 0
  for _ in 0..300 {
    trial = random_trial(edit rng, is_rationed: true)
    degrees = trial.degrees(1)
    if degrees <= 40.001 { continue }

    expect not trial.could_do_with((degrees - 10.001).clamp(40.0, 90.0))
    expect degrees <= 180.001
    excused_count += 1
  }

  expect excused_count <= 12
}

test "on any vessel, budgets that wobble by 3% either way keep the thrusters on their leashes" {
  set_time_limit(120s)
  var rng = random.new(7)
  for _ in 0..200 {
    trial = random_trial(edit rng, is_rationed: true)
    var rig = copy trial.rig
    degrees = degrees_swept_while(edit rig, rig.ticks_in(20), (edit swept, tick) => {
      if tick % 5 == 0 {
        for board, watts in trial.rig.budgets {
          swept.set_budget(board, watts * (0.97 + 0.06 * rng.float()))
        }
      }

      _ = swept.tick(trial.from)
    })

    expect degrees <= 20.001
  }
}

test "as a budget creeps down, staying ready and calm never cost more than a nudge" {
  var rig = Ferry { ..electric_ferry, stern_switchboard: 1 }.rig()
  request = Effort { sway: 200e3 }
  _ = rig.hold(request)
  for step in reverse 0..100 {
    rig.set_budget(1, 4e3 * F64(step))
    _ = rig.settle(request)
    expect rig.tick(request).delivered.sway >= min(greatest_sway(rig), 200e3) - nudge_newtons
  }
}

test "with no power at all the thrusters stay put, and a move of the stick isn't its first" {
  var rig = Ferry { ..electric_ferry, budget: 0.0 }.rig()
  expect degrees_swept(edit rig, [Effort { sway: 60e3 }], 5) == 0.0

  rig.set_budget(0, 300e3)
  expect rig.hold(Effort { sway: 9e3 }).push == :met
}
