import ./effort { Effort }
import ./rig { Rig, just_over }
import ./thrust { Propulsion }
import ./vessels { Ferry, electric_ferry, ferry, lone_pod }

test "a thruster whose rated power or switchboard is out of range is named" {
  var thrusters = electric_ferry.thrusters()
  thrusters[2] = each(
    Thruster { ..thrusters[2], rated_power: each(-1.0, 2e12, F64.nan()) },
    Thruster { ..thrusters[2], switchboard: each(-1, 8, 256) },
  )

  expect Propulsion.new(thrusters, 0.1) fails :bad_thruster(2)
}

test "the greatest rated power and the last switchboard are accepted" {
  var rig = Rig.new([
    Thruster { ..electric_ferry.thrusters()[0], y: 0.0, rated_power: 1e12, switchboard: 7 },
  ])
  expect rig.hold(Effort { surge: 1e6 }).draws == [0.0, 0.0, 0.0, 0.0, 0.0, 0.0, 0.0, 1e12]
}

test "with no budget set, the ferry draws 747 kW for 145 kN, and 1,675 kW for 300" {
  var rig = electric_ferry.rig()
  (sway, watts) = each((145e3, 747e3), (300e3, 1675e3))
  expect rig.hold(Effort { sway }).draws[0].is_near(watts, 1e3)
}

test "a weakened thruster keeps its curve, and a dropped one draws nothing" {
  var rig = Ferry { ..electric_ferry, stern_switchboard: 1 }.rig()
  for edit reading in rig.readings[..2] { reading.health = :weakened(0.25) }
  expect rig.hold(Effort { surge: 1e6 }).draws[0].is_near(2.0 * 75e3, 1.0)

  for edit reading in rig.readings[2..] { reading.health = :failed }
  expect rig.tick(Effort { surge: 1e6 }).draws[1] == 0.0
}

test "a budget that makes no sense is refused, and the last one still holds" {
  var rig = Ferry { ..electric_ferry, budget: 300e3 }.rig()
  expect rig.propulsion.set_budget(0, each(F64.nan(), -1.0, -F64.infinity())) fails :bad_budget
  expect rig.propulsion.set_budget(each(8, -1), 1e6) fails :bad_switchboard
  expect rig.hold(Effort { sway: 300e3 }).draws[0].is_near(300e3, 1.0)
}

test "with a stern thruster out, the others share the budget unevenly" {
  var rig = Ferry { ..electric_ferry, budget: 1228.8e3 }.rig()
  request = Effort { sway: 400e3 }
  before = rig.hold(request)
  expect 248e3 <= before.delivered.sway <= 256e3
  expect before.push == :given_up and before.turn == :met and before.is_short_of_power

  rig.readings[3].health = :failed
  after = rig.hold(request, seconds: 20)
  expect after.turn == :met and 205e3 <= after.delivered.sway <= 211.8e3
}

test "staying ready gives way to a push that the budget can just cover" {
  var rig = Ferry { ..electric_ferry, budget: 600e3 }.rig()
  request = Effort { sway: 145e3 }
  for _ in 1..rig.ticks_in(30) { expect not rig.tick(request).is_short_of_power }
  report = rig.tick(request)
  expect report.shortfall.push() <= 8e3 and report.turn == :met
}

test "a cut is obeyed at once with the heading held, and thrust ramps up when power returns" {
  var rig = electric_ferry.rig()
  request = Effort { sway: 300e3 }
  _ = rig.hold(request)

  rig.set_budget(0, 300e3)
  cut = rig.tick(request)
  expect cut.turn == :met and cut.push == :given_up and cut.delivered.surge.abs() < 100.0
  expect cut.is_short_of_power and rig.commands.all(command => command.status == :working)
  expect 92e3 <= rig.hold(request, seconds: 20).delivered.sway <= 100e3

  rig.set_budget(0, F64.infinity())
  restored = rig.tick(request)
  expect restored.push == :catching_up and not restored.is_short_of_power
  expect rig.hold(request, seconds: 9).shortfall.push() <= 8e3
}

test "a cut that one tick's ramp can meet keeps to the ramp" {
  var rig = electric_ferry.rig()
  request = Effort { sway: 300e3 }
  _ = rig.hold(request)

  // The bench would allow a faster cut only below the second of these.
  ramped_down = rig.draw_at(0, i => rig.commands[i].thrust - 2.5e3)
  rig.set_budget(0, each(1650e3, ramped_down * just_over))
  for _ in 0..100 {
    before = copy rig.commands
    _ = rig.tick(request)
    for i, command in rig.commands { expect command.thrust >= before[i].thrust - 2.5e3 }
  }
}

test "on a small budget, the turn comes before the push" {
  var rig = Ferry { ..electric_ferry, budget: 300e3 }.rig()
  possible = rig.hold(Effort { sway: 200e3, moment: 2400e3 })
  expect possible.turn == :met and 71e3 <= possible.delivered.sway <= 79.4e3

  too_much = rig.hold(Effort { sway: 200e3, moment: 5000e3 })
  expect too_much.turn == :given_up and 2980e3 <= too_much.delivered.moment <= 3042e3
}

test "a cut on one switchboard leaves the other's thrusters to their ramps" {
  var rig = Ferry { ..electric_ferry, stern_switchboard: 1 }.rig()
  rig.set_budget(0, 1200e3)
  request = Effort { sway: 300e3 }
  _ = rig.hold(request)

  for (watts, seconds, least) in [(150e3, 20, 122e3), (0.0, 30, 24e3)] {
    rig.set_budget(1, watts)
    for tick in 1..=rig.ticks_in(seconds) {
      before = copy rig.commands
      report = rig.tick(request)
      for i in 0..2 {
        expect rig.commands[i].thrust.is_near(before[i].thrust, 2.5e3 + 1e-6)
      }

      expect report.draws[2..].all(draw => draw == 0.0)
      if tick == rig.ticks_in(seconds) {
        expect report.turn == :met and report.delivered.sway >= least
      }
    }
  }

  expect rig.commands[2..].all(command => command.status == :working and command.thrust == 0.0)
}

test "each of the eight switchboards keeps to its own budget" {
  var rig = Rig.new(List.filled_by(8, switchboard => Thruster { ..lone_pod, switchboard }))
  for board in 0..8 {
    rig.set_budget(board, 600e3 * (F64(board + 1) / 10.0).pow(1.5))
  }

  report = rig.hold(Effort { surge: 800e3 }, seconds: 10)
  for board, command in rig.commands { expect command.thrust.is_near(10e3 * F64(board + 1), 1.0) }
  expect report.push == :given_up and report.is_short_of_power
}

test "thrusters that are rated at zero take no notice of a budget of zero" {
  var rig = ferry.rig(), plain = ferry.rig()
  rig.set_budget(0, 0.0)
  for _ in 0..300 {
    report = rig.tick(Effort { sway: 145e3 })
    expect report == plain.tick(Effort { sway: 145e3 }) and rig.commands == plain.commands
    expect report.draws[0] == 0.0 and not report.is_short_of_power
  }
}

test "a push that more power couldn't give isn't a shortage of power" {
  var rig = Ferry { ..electric_ferry, budget: each(2400e3, 2399e3) }.rig()
  request = Effort { sway: 500e3 }
  for _ in 0..rig.ticks_in(30) {
    report = rig.tick(request)
    expect report.push == :given_up and not report.is_short_of_power
  }
}

test "power is short from the first tick, just when it costs more than `met` allows" {
  // 300 kW gives a quarter of the thrust. The tolerance is 2 kN of push, or 60.8 kN m of moment.
  share = each(0.0, 0.95, 1.05)
  request =
    each(Effort { sway: 100e3 + share * 2e3 }, Effort { moment: -3041.4e3 - share * 60.8e3 })
  var rig = Ferry { ..electric_ferry, budget: 300e3 }.rig()
  expect rig.tick(request).is_short_of_power == (share > 1.0)
}

test "a shortage is seen however much is asked, and not for a stick that's centered or garbled" {
  var rig = Rig.new([Thruster { ..electric_ferry.thrusters()[0], y: 0.0, max_thrust: 1.0 }])
  rig.set_budget(0, each(0.0, 500e3))
  expect rig.tick(each(Effort { surge: 1e18 }, Effort { moment: 1e18 })).is_short_of_power
  expect not rig.tick(Effort { surge: each(0.0, F64.nan()) }).is_short_of_power
}
