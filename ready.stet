// The ready pattern: loads that point the thrusters in toward each other, and add up to nothing.
//
// If each thruster simply pointed the way of the request, they would all turn round whenever the
// stick crossed its center. A plan that starts from this pattern only tilts them a little. The
// pattern sets their angles and not their thrust, so they don't burn fuel on it when they're idle.

import vectors { vec2 }
import ./effort { Vector }
import ./solver { Part }

// A higher load makes the thrusters steadier, and wastes more thrust on a moderate push.
const ready_load = 0.3

// Thrusters whose spread is under this many square meters are all in one place.
const negligible_spread = 1e-12

// Sets each part's preferred load to its place in the pattern.
pub fn prefer_pattern(edit parts: [Part]) {
  capacity = parts.sum(part => part.capacity)
  if capacity == 0.0 { return }

  var center = Vector.zero()
  for part in parts { center += part.position * (part.capacity / capacity) }

  var spread = Spread {}
  for part in parts { spread.add(part.position - center, part.capacity / capacity) }

  // Thrusters that are all in one place have nothing to lean against.
  if spread.xx + spread.yy < negligible_spread { return }

  var mean_square = 0.0
  for edit part in parts {
    part.preferred = spread.even_out(center - part.position)
    mean_square += part.preferred.length_squared() * (part.capacity / capacity)
  }

  for edit part in parts {
    part.preferred = part.preferred * (ready_load / mean_square.sqrt())
  }
}

// The covariance of the thrusters' positions.
type Spread { xx: F64 = 0.0, xy: F64 = 0.0, yy: F64 = 0.0 }

fn Spread.add(edit self, offset: Vector, weight: F64) {
  @xx += weight * offset.x * offset.x
  @xy += weight * offset.x * offset.y
  @yy += weight * offset.y * offset.y
}

// Stretches an offset as if the layout were as wide as it's long. Otherwise a long hull's thrusters
// would all point nearly fore and aft, with no leverage. This multiplies by a multiple of the
// covariance's inverse square root, which keeps both the pattern's force and its moment at zero.
fn Spread.even_out(self, offset: Vector) -> Vector {
  // This keeps thrusters that are nearly in line from being treated as if they were side by side.
  least_spread = 1e-3 * (@xx + @yy)
  (xx, yy) = (@xx + least_spread, @yy + least_spread)

  root = (xx * yy - @xy * @xy).sqrt()
  vec2((yy + root) * offset.x - @xy * offset.y, (xx + root) * offset.y - @xy * offset.x)
}
