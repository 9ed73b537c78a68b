import ./effort { Effort }
import ./rig { Rig, ferry }

test "near her limit, a nudge for more push doesn't take some away" {
  (failed_count, from, sway, least) = each(
    (0, Effort { surge: 16e3, sway: -256e3, moment: 4190e3 }, -264e3, 248e3),
    (1, Effort { sway: -284e3, moment: -3400e3 }, -290e3, 278e3),
    (1, Effort { sway: -197e3 }, -203e3, 191e3),
  )

  var rig = Rig.new(ferry())
  for i in 0..failed_count { rig.readings[3 - i].health = :failed }
  expect rig.hold(from, seconds: 60).push == :met

  to = Effort { ..from, sway }
  for _ in 1..rig.ticks_in(60) {
    report = rig.tick(to)
    expect -report.delivered.sway >= least and report.turn == :met
  }

  expect rig.tick(to).push == :met
}
