// The vessels that tests put on the bench: the ferry, and random ones with random troubles.

import math { tau }
import random
import ./rig { Drive, Rig, spread }
import ./thruster { Thruster }

// It takes 4 seconds to reach full thrust, and 12 to turn round.
pub fn pod(x: F64, y: F64) -> Thruster {
  Thruster { x, y, max_thrust: 100e3, ramp_speed: 25e3, swivel_speed: tau / 24.0 }
}

// One thruster at the center, which is rated as the electric ferry's are.
pub const lone_pod = Thruster { ..pod(0.0, 0.0), rated_power: 600e3 }

// The ferry has two thrusters at the bow and then two at the stern, with the port one first. This
// is all that tests vary about her.
pub data Ferry {
  rated_power: F64 = 0.0,
  thrust_step: F64 = 0.0,
  thrust_error: F64 = 0.0,
  angle_error: F64 = 0.0,
  // The bow's thrusters are on switchboard 0, and `budget` is that one's.
  stern_switchboard: Int = 0,
  budget: F64? = none,
  failed: List<Int> = [],
  drive: Drive = Drive {},
}

pub const ferry = Ferry {}
pub const electric_ferry = Ferry { rated_power: 600e3 }
pub const stepped_ferry = Ferry { ..electric_ferry, thrust_step: 500.0 }

// None, one or both of the stern's thrusters, beginning with the starboard one.
pub fn at_the_stern(count: Size) -> List<Int> { List.filled_by(count, i => 3 - i) }

pub fn Ferry.thrusters(self) -> List<Thruster> {
  [(30.0, -5.0), (30.0, 5.0), (-30.0, -5.0), (-30.0, 5.0)].map(((x, y)) => Thruster {
    ..pod(x, y),
    rated_power: @rated_power,
    thrust_step: @thrust_step,
    thrust_error: @thrust_error,
    angle_error: @angle_error,
    switchboard: if x < 0.0 { @stern_switchboard } else { 0 },
  })
}

// Puts her on the bench, just after setup.
pub fn Ferry.rig(self) -> Rig {
  var rig = Rig.new(@thrusters(), @drive)
  if @budget is some(watts) { rig.set_budget(0, watts) }
  for i in @failed { rig.readings[i].health = :failed }
  rig
}

// Up to `most` of the ferry's thrusters.
pub fn random_failures(edit rng: random.Rng, most: Int) -> List<Int> {
  List.filled_by(rng.below(most + 1), _ => rng.below(4))
}

// A tick of 0.03 to 3 seconds, and drives that may be sluggish.
pub fn random_drive(edit rng: random.Rng) -> Drive {
  Drive {
    tick_seconds: 0.03 * 100.0.pow(rng.float()),
    response: if rng.chance(0.5) { 1.0 } else { 0.5 + 0.5 * rng.float() },
    wraps: rng.chance(0.5),
  }
}

// Up to eight unequal thrusters, which are sometimes all on the centerline. Some are unhealthy.
pub fn random_rig(edit rng: random.Rng, drive: Drive = Drive {}) -> Rig {
  width = if rng.chance(0.25) { 0.0 } else { 10.0 }
  thrusters = List.filled_by(rng.between(1, 8), _ => {
    max_thrust = 20e3 + 180e3 * rng.float()
    Thruster {
      x: spread(edit rng, 50.0),
      y: spread(edit rng, width),
      max_thrust,
      ramp_speed: max_thrust * (0.15 + rng.float()),
      swivel_speed: 0.2 + rng.float(),
    }
  })

  var rig = Rig.new(thrusters, drive)
  for edit reading in rig.readings { reading.angle = spread(edit rng, tau) }
  damage_at_random(edit rig, edit rng)
  rig
}

// The ferry with up to three thrusters out, or a random vessel. Either has some thrust left.
pub fn random_working_rig(edit rng: random.Rng) -> Rig {
  drive = random_drive(edit rng)
  if rng.chance(0.5) {
    return Ferry { drive, failed: random_failures(edit rng, 3) }.rig()
  }

  loop {
    rig = random_rig(edit rng, drive)
    if rig.capacity() > 0.0 { return rig }
  }
}

// The same vessel just after setup, with the same readings, and with each thruster changed.
pub fn refitted(plain: Rig, change: fn(Thruster) -> Thruster) -> Rig {
  var rig = Rig.new(plain.thrusters.map(change), plain.drive)
  rig.readings = plain.readings
  rig
}

// Refits a vessel with thrusters that are rated, and on up to three switchboards. Some need several
// times the power of others for their thrust, and a few need none.
pub fn electrified(plain: Rig, edit rng: random.Rng) -> Rig {
  (first, count, is_even) = (rng.below(6), rng.between(1, 3), rng.chance(0.3))
  refitted(plain, thruster => {
    watts_a_newton = if is_even {
      6.0
    } else if rng.chance(0.1) {
      0.0
    } else {
      2.0 + 10.0 * rng.float()
    }

    Thruster {
      ..thruster,
      rated_power: watts_a_newton * thruster.max_thrust,
      switchboard: first + rng.below(count),
    }
  })
}

// Refits a vessel with steps that are often as coarse as setup allows. A few thrusters have none.
pub fn with_steps(plain: Rig, edit rng: random.Rng) -> Rig {
  refitted(plain, thruster => {
    most = min(thruster.max_thrust / 200.0, thruster.ramp_speed * plain.drive.tick_seconds / 2.0)
    Thruster {
      ..thruster,
      thrust_step: match rng.below(10) {
        0 => 0.0
        1 => thruster.max_thrust / 1e6
        2..=5 => most
        else => most * (0.2 + 0.8 * rng.float())
      },
    }
  })
}

// Most budgets are well below what their thrusters could draw, and some are zero or infinite.
pub fn ration_at_random(edit rig: Rig, edit rng: random.Rng) {
  for board in 0..8 {
    rig.set_budget(board, match rng.below(10) {
      0 => 0.0
      1 => F64.infinity()
      else => rng.float().powi(2) * rig.draw_at(board, i => rig.capacity_of(i))
    })
  }
}

pub fn damage_at_random(edit rig: Rig, edit rng: random.Rng) {
  for edit reading in rig.readings {
    reading.health = match rng.below(6) {
      0 => :failed
      1 => :weakened(rng.float())
      else => :healthy
    }
  }
}
