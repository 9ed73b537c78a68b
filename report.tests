import random
import ./requests { random_request }
import ./rig { expect_true_forecasts }
import ./vessels { ferry, random_working_rig }

test "what's given up is never met by waiting, and what's catching up always is" {
  set_time_limit(120s)
  var rng = random.new(each(0..2)), met_count = 0, given_up_count = 0
  for _ in 0..300 {
    var rig = random_working_rig(edit rng)
    for _ in 0..3 {
      size = rng.float().powi(3) * rig.capacity()
      reports = rig.settle(rig.fitted(random_request(edit rng, size)))
      for outcomes in [reports.map(each => each.push), reports.map(each => each.turn)] {
        expect_true_forecasts(outcomes)
        if outcomes.has(:catching_up) { met_count += 1 }
        if outcomes.has(:given_up) { given_up_count += 1 }
      }
    }
  }

  expect met_count >= 300 and given_up_count >= 150
}

test "a request that's only just too much is forecast from the first tick" {
  // The tolerance is 2 kN of push, or 60.8 kN m of moment.
  share = each(0.0, 0.6, 0.98, 1.02, 1.4)
  expected: Outcome = if share < 1.0 { :catching_up } else { :given_up }

  var rig = ferry.rig()
  pushes = rig.settle(Effort { surge: -400e3 - share * 2e3 }).map(each => each.push)
  turns = rig.settle(Effort { moment: 12_165.5e3 + share * 60.8e3 }).map(each => each.turn)
  for outcomes in [pushes, turns] {
    expect outcomes[0] == expected
    expect_true_forecasts(outcomes)
  }
}
