// Tries sensors that don't tell the truth.

import ./effort { Effort }
import ./rig { Drive, Rig, ferry }
import ./thruster { Thruster }

fn ferry_with_errors(thrust_error: F64, degrees: F64) -> List<Thruster> {
  ferry().map(pod => Thruster { ..pod, thrust_error, angle_error: degrees.to_radians() })
}

test "with the stick centered, thrust sensors that read high leave her lying still" {
  var rig = Rig.new(ferry())
  for tick in 1..=rig.ticks_in(60) {
    for edit reading in rig.readings { reading.thrust += 3e3 }
    _ = rig.tick(Effort {})
    most = if tick == 1 { 501.0 } else { 1.0 }
    expect rig.commands.all(command => command.thrust <= most)
  }
}

test "one wild reading of thrust neither drives a thruster nor drops it" {
  var rig = Rig.new(ferry())
  wild = each(0..4)
  for tick in 1..=rig.ticks_in(60) {
    if tick == 20 { rig.readings[wild].thrust = 1000e3 }
    _ = rig.tick(Effort {})
    expect rig.commands.all(command => command.status == :working and command.thrust <= 1.0)
  }
}

test "thrust sensors that read 5% low don't hold the thrusters back" {
  var rig = Rig.new(ferry_with_errors(5e3, 0.0))
  for tick in 1..=rig.ticks_in(60) {
    for edit reading in rig.readings { reading.thrust *= 0.95 }
    report = rig.tick(Effort { surge: 360e3 })
    if tick >= rig.ticks_in(10) { expect report.push == :met }
  }
}

test "thrusters swing when their angles are read in whole degrees, 40 times a second" {
  var rig = Rig.new(ferry_with_errors(0.0, 1.0), Drive { tick_seconds: 0.025 })
  for tick in 1..=rig.ticks_in(60) {
    for edit reading in rig.readings {
      reading.angle = reading.angle.to_degrees().round().floor_mod(360.0).to_radians()
    }

    readings = copy rig.readings
    report = rig.tick(Effort { sway: -145e3 })
    if tick >= rig.ticks_in(10) { expect report.push == :met }
    for i, command in rig.commands {
      expect command.angle.is_near(readings[i].angle, 1.375.to_radians() + 1e-12)
    }
  }
}
