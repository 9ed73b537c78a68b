import random
import ./effort { Effort }
import ./rig { Drive, Rig, ferry, pod, random_request }

test "the moment is held on every tick while the push changes" {
  set_time_limit(120s)
  var rng = random.new(1)
  for _ in 0..100 {
    var rig = Rig.new(ferry())
    for _ in 0..rng.below(3) { rig.readings[rng.below(4)].health = :failed }
    first = random_request(edit rng, 150e3)
    expect rig.hold(first).turn == :met

    second = Effort { ..random_request(edit rng, 300e3), moment: first.moment }
    for _ in 0..300 { expect rig.tick(second).shortfall.moment.abs() < 10e3 }

    // The swings were slowed and not stopped.
    expect rig.hold(second).push != :catching_up
  }
}

test "a swing doesn't wait for a moment that the plan has given up" {
  var rig = Rig.new(ferry())
  for i in [1, 3] { rig.readings[i].health = :failed }
  _ = rig.tick(Effort { surge: 3e3, sway: 3e3, moment: -138e3 })

  report = rig.hold(Effort { moment: 7.7e3 })
  expect report.push == :met and report.turn == :met
}

test "a swing doesn't wait for the last sliver of a moment, from a thruster with a short lever" {
  var rig = Rig.new([pod(-30.0, 0.0), pod(0.06, 0.0)], Drive { tick_seconds: 0.01 })
  (rig.readings[0].angle, rig.readings[1].angle) = (3.4, 1.4)

  report = rig.hold(Effort { surge: 8.6e3, sway: -4.1e3, moment: 100.0 })
  expect report.push == :met and report.turn == :met
}
