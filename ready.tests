import math { tau }
import random
import ./effort { Effort }
import ./requests { random_request }
import ./rig { Rig, is_close, spread }
import ./vessels { Ferry, at_the_stern, ferry, random_working_rig }

test "the pattern adds up to nothing, in any layout" {
  var rng = random.new(1)
  for _ in 0..1000 {
    width = if rng.chance(0.2) { 0.0 } else { 10.0 }
    var parts = List.filled_by(rng.between(1, 8), _ => Part {
      position: vec2(spread(edit rng, 50.0), spread(edit rng, width)),
      capacity: F64(rng.below(5)),
    })

    prefer_pattern(edit parts)
    var total = Effort {}
    for part in parts {
      total = total.plus(Effort.of_force(part.position, part.preferred * part.capacity))
    }

    expect is_close(total, Effort {}, 1e-9)
  }
}

test "with the stick centered, the ferry's thrusters stand in an X and give no thrust" {
  var rig = ferry.rig()
  _ = rig.hold(Effort { sway: 200e3 })
  _ = rig.hold(Effort {})
  for i, degrees in [135.0, 225.0, 45.0, 315.0] {
    expect rig.readings[i].angle.to_degrees().floor_mod(360.0).is_near(degrees, 1.0)
    expect rig.readings[i].thrust < 1.0
  }
}

test "from the ready pattern, a nudge any way is met within a second, with hardly a swing" {
  var rig = ferry.rig(), rng = random.new(2)
  _ = rig.hold(Effort { sway: 200e3 })
  _ = rig.hold(Effort {})
  ready = copy rig.readings

  for _ in 0..200 {
    nudge = random_request(edit rng, 0.02 * 400e3)
    expect is_close(rig.hold(nudge, seconds: 1).delivered, nudge, 50.0)
    for i, reading in rig.readings {
      expect reading.angle.is_near(ready[i].angle, 10.0.to_radians())
    }
  }
}

fn thrust_spent(edit rig: Rig, request: Effort) -> F64 {
  _ = rig.settle(request)
  rig.readings.sum(reading => reading.thrust)
}

fn ready_ferry(stern_failures: Size) -> Rig {
  var rig = Ferry { failed: at_the_stern(stern_failures) }.rig()
  _ = rig.settle(Effort { sway: 200e3 })
  _ = rig.settle(Effort {})
  rig
}

fn kilonewtons_spent(stern_failures: Size, sway: F64) -> Int {
  var rig = ready_ferry(stern_failures)
  (thrust_spent(edit rig, Effort { sway }) / 1e3).round().to_int() else panic("thrust is finite")
}

// README.md has this table.
test kilonewtons_spent {
  0, 0.0   => 0
  0, 100.0 => 0
  0, 1e3   => 1
  0, 8e3   => 11
  0, 145e3 => 181
  1, 0.0   => 0
  1, 100.0 => 50
  1, 1e3   => 89
  1, 8e3   => 90
  1, 145e3 => 157
  2, 0.0   => 0
  2, 100.0 => 44
  2, 1e3   => 60
  2, 8e3   => 195
}

test "on any vessel, the pattern adds at most 30% of the capacity to a light load, and none to rest" {
  set_time_limit(120s)
  var rng = random.new(3)
  for _ in 0..300 {
    var rig = random_working_rig(edit rng), request = Effort {}
    load = 0.3 * rng.float().powi(4)
    for i, thruster in rig.thrusters {
      (angle, thrust) = (rng.float() * tau, load * rig.capacity_of(i))
      force = vec2(angle.cos(), angle.sin()) * thrust
      request = request.plus(Effort.of_force(vec2(thruster.x, thruster.y), force))
    }

    // The stick comes from far away, so that no leash is taut.
    _ = rig.tick(Effort { surge: 2.0 * rig.capacity() })
    expect thrust_spent(edit rig, request) <= (load.hypot(0.3) + 0.001) * rig.capacity()

    _ = rig.tick(Effort { surge: 2.0 * rig.capacity() })
    expect thrust_spent(edit rig, Effort {}) <= 0.001 * rig.capacity()
  }
}

test "with at most one thruster out, wobbling the stick spends under a third of the ferry's thrust" {
  set_time_limit(120s)
  var rig = ready_ferry(each(0, 1)), rng = random.new(4)
  for _ in 0..300 {
    nudge = random_request(edit rng, 0.02 * rng.float() * rig.capacity())
    expect thrust_spent(edit rig, nudge) < rig.capacity() / 3.0
  }
}
