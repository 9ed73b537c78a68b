// Random requests for the tests.

import math { tau }
import random
import ./effort { Effort }
import ./rig { Rig, spread }

// `size` is the most that's asked along each axis, in newtons.
pub fn random_request(edit rng: random.Rng, size: F64) -> Effort {
  Effort {
    surge: spread(edit rng, size),
    sway: spread(edit rng, size),
    moment: spread(edit rng, 30.0 * size),
  }
}

pub fn random_possible_request(rig: Rig, edit rng: random.Rng) -> Effort {
  var total = Effort {}
  (main_angle, scatter) = (rng.float() * tau, rng.float() * tau / 2.0)
  for i, thruster in rig.thrusters {
    angle = main_angle + spread(edit rng, scatter)
    thrust = rig.capacity_of(i) * min(1.5 * rng.float(), 1.0)
    (surge, sway) = (thrust * angle.cos(), thrust * angle.sin())
    total = total.plus(Effort { surge, sway, moment: thruster.x * sway - thruster.y * surge })
  }

  total
}
