import random
import ./bounds { greatest_turn, least_push }
import ./effort { Effort }
import ./requests { random_request }
import ./rig { expect_true_forecasts, push_toward, spread }
import ./vessels {
  Ferry, electric_ferry, electrified, random_working_rig, ration_at_random, with_steps,
}

test "with no thrust at the bow, asking to go ahead in a turn doesn't drive her astern" {
  (vessel, most_short) = each(
    (Ferry { ..electric_ferry, failed: [0, 1] }, 159.3e3),
    (Ferry { ..electric_ferry, stern_switchboard: 1, budget: 0.0 }, 163.3e3),
  )

  var rig = vessel.rig(), other = vessel.rig()
  report = rig.hold(Effort { surge: 100e3, sway: 50e3, moment: 3000e3 }, seconds: 60)
  expect report.turn == :met and report.push == :given_up
  expect report.delivered.surge >= -5e3 and report.shortfall.push() <= most_short

  possible = other.hold(Effort { surge: 100e3, sway: -90e3, moment: 3000e3 }, seconds: 60)
  expect possible.turn == :met and possible.push == :met
}

test "with a stern thruster out, asking to go astern in a hard turn doesn't drive her ahead" {
  var rig = Ferry { ..electric_ferry, failed: [3] }.rig()
  report = rig.hold(Effort { surge: -100e3, sway: -50e3, moment: 8000e3 }, seconds: 60)
  expect report.turn == :met and report.shortfall.push() <= 143e3
}

test "with one thruster left, asking to go ahead in a turn doesn't drive her astern" {
  var rig = Ferry { ..electric_ferry, failed: [1, 2, 3] }.rig()
  report = rig.hold(Effort { surge: 100e3, moment: -300e3 }, seconds: 60)
  expect report.turn == :met and report.delivered.surge >= -3.7e3
}

test "a budget that makes her turn force more push is a shortage of power" {
  (budget, is_short) = each((600e3, true), (1199e3, false))
  var rig = Ferry { ..electric_ferry, failed: [0, 1], budget }.rig()
  expect rig.tick(Effort { surge: 100e3, sway: 50e3, moment: 3000e3 }).is_short_of_power == is_short
}

test "on any vessel, no push leaves her over a nudge worse off than the least that her turn forces" {
  set_time_limit(120s)
  (is_rationed, has_steps) = (each(false, true), each(false, true))
  var rng = random.new(1), forced_count = 0
  for _ in 0..100 {
    var rig = electrified(random_working_rig(edit rng), edit rng)
    if has_steps { rig = with_steps(rig, edit rng) }
    if is_rationed { ration_at_random(edit rig, edit rng) }

    moment = spread(edit rng, 1.1 * greatest_turn(rig))
    (least, nudge) = (least_push(rig, moment), 0.02 * rig.capacity())
    if least.push() > nudge { forced_count += 1 }

    // Every other request is only a little way from the last, so that the leashes are taut.
    var request = Effort {}
    for count in 0..6 {
      request = if count % 2 == 0 {
        Effort { ..random_request(edit rng, 2.0 * rng.float().powi(2) * rig.capacity()), moment }
      } else {
        Effort { ..request.plus(random_request(edit rng, 2.0 * nudge)), moment }
      }

      expect_true_forecasts(rig.settle(request).map(each => each.push))
      report = rig.tick(request)
      expect report.shortfall.push() <= request.minus(least).push() + nudge
      expect push_toward(request, report.delivered) >= push_toward(request, least) - nudge
    }
  }

  expect forced_count >= 30
}
