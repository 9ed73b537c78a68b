import ./effort { Effort }
import ./rig { Rig, electric_ferry }
import ./thrust { Propulsion }

test "a thruster whose rated power or switchboard is out of range is named" {
  var thrusters = electric_ferry()
  thrusters[2] = each(
    Thruster { ..thrusters[2], rated_power: each(-1.0, 2e12, F64.nan()) },
    Thruster { ..thrusters[2], switchboard: each(-1, 8, 256) },
  )

  expect Propulsion.new(thrusters, 0.1) fails :bad_thruster(2)
}

test "the greatest rated power and the last switchboard are accepted" {
  var rig = Rig.new([Thruster { ..electric_ferry()[0], y: 0.0, rated_power: 1e12, switchboard: 7 }])
  expect rig.hold(Effort { surge: 1e6 }).draws == [0.0, 0.0, 0.0, 0.0, 0.0, 0.0, 0.0, 1e12]
}

test "with no budget set, the ferry draws 747 kW for 145 kN, and 1,675 kW for 300" {
  var rig = Rig.new(electric_ferry())
  (sway, watts) = each((145e3, 747e3), (300e3, 1675e3))
  expect rig.hold(Effort { sway }).draws[0].is_near(watts, 1e3)
}

test "a weakened thruster keeps its curve, and a dropped one draws nothing" {
  var rig = Rig.new(electric_ferry(stern_switchboard: 1))
  for edit reading in rig.readings[..2] { reading.health = :weakened(0.25) }
  expect rig.hold(Effort { surge: 1e6 }).draws[0].is_near(2.0 * 75e3, 1.0)

  for edit reading in rig.readings[2..] { reading.health = :failed }
  expect rig.tick(Effort { surge: 1e6 }).draws[1] == 0.0
}
