import random
import ./requests { random_request }
import ./rig { Rig, expect_true_forecasts }
import ./vessels { electrified, ferry, random_working_rig, ration_at_random, with_steps }

// Holds three random requests in turn, and expects true forecasts of each one's push and turn.
// Returns the first thing that was said of each, other than `met`.
fn try_forecasts(edit rig: Rig, edit rng: random.Rng, is_rationed: Bool = false) -> List<Outcome> {
  var forecasts = List<Outcome>()
  for _ in 0..3 {
    if is_rationed { ration_at_random(edit rig, edit rng) }

    size = rng.float().powi(3) * rig.capacity()
    reports = rig.settle(rig.fitted(random_request(edit rng, size)))
    for outcomes in [reports.map(each => each.push), reports.map(each => each.turn)] {
      expect_true_forecasts(outcomes)
      if outcomes.first_where(each => each != :met) is some(forecast) { forecasts.push(forecast) }
    }
  }

  forecasts
}

test "what's given up is never met by waiting, and what's catching up always is" {
  set_time_limit(120s)
  var rng = random.new(each(0..2)), forecasts = List<Outcome>()
  for _ in 0..300 {
    var rig = random_working_rig(edit rng)
    forecasts += try_forecasts(edit rig, edit rng)
  }

  expect forecasts.count(each => each == :catching_up) >= 300
  expect forecasts.count(each => each == :given_up) >= 150
}

test "with steps, what's given up is never met by waiting, and what's catching up always is" {
  set_time_limit(120s)
  is_rationed = each(false, true)
  var rng = random.new(1), forecasts = List<Outcome>()
  for _ in 0..200 {
    var rig = with_steps(electrified(random_working_rig(edit rng), edit rng), edit rng)
    forecasts += try_forecasts(edit rig, edit rng, is_rationed)
  }

  expect forecasts.count(each => each == :catching_up) >= 200
  expect forecasts.count(each => each == :given_up) >= 100
}

test "a request that's only just too much is forecast from the first tick" {
  // The tolerance is 2 kN of push, or 60.8 kN m of moment.
  share = each(0.0, 0.6, 0.98, 1.02, 1.4)
  expected: Outcome = if share < 1.0 { :catching_up } else { :given_up }

  var rig = ferry.rig()
  pushes = rig.settle(Effort { surge: -400e3 - share * 2e3 }).map(each => each.push)
  turns = rig.settle(Effort { moment: 12_165.5e3 + share * 60.8e3 }).map(each => each.turn)
  for outcomes in [pushes, turns] {
    expect outcomes[0] == expected
    expect_true_forecasts(outcomes)
  }
}
