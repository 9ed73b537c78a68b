// Decides where the thrusters should point. It plans as if they could swing and ramp at once, so
// that one which faces the wrong way is turned round even though its first few degrees gain
// nothing.

import math { pi, tau }
import ./effort { Effort, Scale, Vector }
import ./ready
import ./solver { Part }
import ./thruster { Envelope }

// Sets how far each thruster has to swing in all, and returns what they'll give once they have.
pub fn aim(
  edit swings: [F64],
  edit parts: [Part],
  envelopes: [Envelope],
  request: Effort,
  scale: Scale,
) -> Effort {
  require swings.size == parts.size, envelopes.size == parts.size

  for i, edit part in parts {
    part = Part { position: part.position, capacity: envelopes[i].capacity }
  }

  ready.prefer_pattern(edit parts)
  planned = solver.solve(edit parts, request, scale.lever)
  for i, part in parts { swings[i] = swing_toward(envelopes[i].angle, part.load) }
  planned
}

// Returns the shorter way round.
fn swing_toward(angle: F64, load: Vector) -> F64 {
  if load.length() == 0.0 { return 0.0 }
  (load.y.atan2(load.x) - angle + pi).floor_mod(tau) - pi
}
