import random
import ./effort { Effort }
import ./rig { Rig, ferry, is_close, random_request, spread }

test "the pattern adds up to nothing, in any layout" {
  var rng = random.new(1)
  for _ in 0..1000 {
    width = if rng.chance(0.2) { 0.0 } else { 10.0 }
    var parts = List.filled_by(rng.between(1, 8), _ => Part {
      position: vec2(spread(edit rng, 50.0), spread(edit rng, width)),
      capacity: F64(rng.below(5)),
    })

    prefer_pattern(edit parts)
    var total = Effort {}
    for part in parts {
      total = total.plus(Effort.of_force(part.position, part.preferred * part.capacity))
    }

    expect is_close(total, Effort {}, 1e-9)
  }
}

test "with the stick centered, the ferry's thrusters stand in an X and give no thrust" {
  var rig = Rig.new(ferry())
  _ = rig.hold(Effort { sway: 200e3 })
  _ = rig.hold(Effort {})
  for i, degrees in [135.0, 225.0, 45.0, 315.0] {
    expect rig.readings[i].angle.to_degrees().floor_mod(360.0).is_near(degrees, 1.0)
    expect rig.readings[i].thrust < 1.0
  }
}

test "from the ready pattern, a nudge any way is met within a second, with hardly a swing" {
  var rig = Rig.new(ferry()), rng = random.new(2)
  _ = rig.hold(Effort { sway: 200e3 })
  _ = rig.hold(Effort {})
  ready = copy rig.readings

  for _ in 0..200 {
    nudge = random_request(edit rng, 0.02 * 400e3)
    expect is_close(rig.hold(nudge, seconds: 1).delivered, nudge, 50.0)
    for i, reading in rig.readings {
      expect reading.angle.is_near(ready[i].angle, 10.0.to_radians())
    }
  }
}
