import ./effort { Effort }
import ./rig { Rig, electric_ferry }

fn ferry_without(failed: [Int]) -> Rig {
  var rig = Rig.new(electric_ferry())
  for i in failed { rig.readings[i].health = :failed }
  rig
}

fn ferry_with_dead_bow() -> Rig {
  var rig = Rig.new(electric_ferry(stern_switchboard: 1))
  rig.set_budget(0, 0.0)
  rig
}

test "with no thrust at the bow, asking to go ahead in a turn doesn't drive her astern" {
  (start, most_short) = each((ferry_without([0, 1]), 159.3e3), (ferry_with_dead_bow(), 163.3e3))
  var rig = copy start, other = copy start
  report = rig.hold(Effort { surge: 100e3, sway: 50e3, moment: 3000e3 }, seconds: 60)
  expect report.turn == :met and report.push == :given_up
  expect report.delivered.surge >= -5e3 and report.shortfall.push() <= most_short

  possible = other.hold(Effort { surge: 100e3, sway: -90e3, moment: 3000e3 }, seconds: 60)
  expect possible.turn == :met and possible.push == :met
}

test "with a stern thruster out, asking to go astern in a hard turn doesn't drive her ahead" {
  var rig = ferry_without([3])
  report = rig.hold(Effort { surge: -100e3, sway: -50e3, moment: 8000e3 }, seconds: 60)
  expect report.turn == :met and report.shortfall.push() <= 143e3
}

test "with one thruster left, asking to go ahead in a turn doesn't drive her astern" {
  var rig = ferry_without([1, 2, 3])
  report = rig.hold(Effort { surge: 100e3, moment: -300e3 }, seconds: 60)
  expect report.turn == :met and report.delivered.surge >= -3.7e3
}
