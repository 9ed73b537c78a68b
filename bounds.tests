// Works out what thrusters could do, without the library's solver.
//
// If the boat moves in any way, a thruster's power can't exceed its capacity times its speed along
// the way that it pushes. So an effort that would take more power than they have, for some motion,
// is out of reach. Their efforts form a convex set, so every other effort is within reach.

import math { pi }
import vectors { vec2 }
import ./effort { Effort, Vector }
import ./rig { Rig, wrapped }
import ./vessels { Ferry, electric_ferry, pod }

// Finds the least value of a function that falls and then rises, as a convex one does.
pub fn least_of(limit: F64, f: fn(F64) -> F64) -> F64 { f(where_least(limit, f)) }

fn where_least(limit: F64, f: fn(F64) -> F64) -> F64 {
  var low = -limit, high = limit
  for _ in 0..50 {
    third = (high - low) / 3.0
    if f(low + third) < f(high - third) { high -= third } else { low += third }
  }

  low
}

// Returns the greatest power that the thrusters have within their budgets, if each moves at some
// speed along the way that it pushes.
fn greatest_power(rig: Rig, speed_of: fn(Size) -> F64) -> F64 {
  var power = 0.0, rationed = List<Mover>()
  for i, thruster in rig.thrusters {
    (speed, capacity, board) = (speed_of(i), rig.capacity_of(i), thruster.switchboard)
    if thruster.rated_power == 0.0 or not rig.budgets[board].is_finite() {
      power += capacity * speed
    } else if capacity * speed > 0.0 {
      share = capacity / thruster.max_thrust
      watts = thruster.rated_power * share * share.sqrt()
      rationed.push(Mover { board, power: capacity * speed, watts })
    }
  }

  rationed.sort_by(mover => (mover.board, mover.watts / mover.power))
  for movers in rationed.chunks_by(mover => mover.board) {
    power += shared_power(movers, rig.budgets[movers[0].board])
  }

  power
}

// What a thruster gives and draws at its capacity.
type Mover { board: Int, power: F64, watts: F64 }

// The last watt has to buy the same from each thruster that isn't at its capacity, so their loads
// go as the square of their power for each watt. Those with the most come first.
fn shared_power(movers: [Mover], budget: F64) -> F64 {
  var power = 0.0, left = budget
  for i, mover in movers {
    weight = movers[i..].sum(each => each.watts * (each.power / each.watts).powi(3))
    level = (max(left, 0.0) / weight).cbrt()
    if level * mover.power < mover.watts { return power + level * level * weight }
    (power, left) = (power + mover.power, left - mover.watts)
  }

  power
}

// Returns the greatest pure push to starboard, which is the least power that they have while she
// moves that way at 1 m/s, however she drifts and turns.
pub fn greatest_sway(rig: Rig) -> F64 { greatest_push(rig, vec2(0.0, 1.0), 0.0) }

// The same for a push in any direction, together with a moment.
pub fn greatest_push(rig: Rig, direction: Vector, moment: F64) -> F64 {
  least_of(1000.0, drift => {
    motion = direction + direction.perpendicular() * drift
    least_of(100.0, turn => power_to_push(rig, motion, turn, moment))
  })
}

// The power that's left for the push once a moment has had its share, as she moves and turns.
fn power_to_push(rig: Rig, motion: Vector, turn: F64, moment: F64) -> F64 {
  power = greatest_power(rig, i => {
    (motion.x - turn * rig.thrusters[i].y).hypot(motion.y + turn * rig.thrusters[i].x)
  })

  power - turn * moment
}

// Returns the greatest moment within the budgets.
pub fn greatest_turn(rig: Rig) -> F64 {
  greatest_power(rig, i => rig.thrusters[i].x.hypot(rig.thrusters[i].y))
}

// Returns the most push along an angle that can come with a moment, whatever comes across it.
fn most_push_along(rig: Rig, angle: F64, moment: F64) -> F64 {
  motion = vec2(angle.cos(), angle.sin())
  least_of(1000.0, turn => power_to_push(rig, motion, turn, moment))
}

// Returns the least push that a moment forces, or that the nearest moment within reach does. It
// points away from the angle along which the most that they can give is furthest below zero.
pub fn least_push(rig: Rig, wanted_moment: F64) -> Effort {
  moment = wanted_moment.clamp(-greatest_turn(rig), greatest_turn(rig))
  var least = Effort { moment }
  for quarter in 0..4 {
    middle = F64(quarter) * pi / 2.0
    angle = middle + where_least(pi / 4.0, off => most_push_along(rig, middle + off, moment))
    most = most_push_along(rig, angle, moment)
    if -most > least.push() {
      least = Effort { surge: most * angle.cos(), sway: most * angle.sin(), moment }
    }
  }

  least
}

// Returns whether the thrusters could give a request if none swung by more than `degrees`, which
// is at most 90. The moment has to be exact. The push may be off by `slack` newtons, but has to
// keep its line unless it's smaller than that.
pub fn could_give(rig: Rig, request: Effort, degrees: F64, slack: F64) -> Bool {
  // Only a motion's direction matters, so it's enough to search the faces of a cube.
  for face in 0..6 {
    least = least_of(1.0, a => least_of(1.0, b => {
      parts = [if face < 3 { 1.0 } else { -1.0 }, a, b]
      motion = Motion {
        ahead: parts[face % 3],
        abeam: parts[(face + 1) % 3],
        turn: parts[(face + 2) % 3] / 30.0,
      }

      motion.greatest_power(rig, degrees.to_radians()) - motion.least_power(request, slack)
    }))

    if least < -1e-6 { return false }
  }

  true
}

type Motion { ahead: F64, abeam: F64, turn: F64 }

fn Motion.greatest_power(self, rig: Rig, swing: F64) -> F64 {
  greatest_power(rig, i => {
    thruster = rig.thrusters[i]
    (ahead, abeam) = (@ahead - @turn * thruster.y, @abeam + @turn * thruster.x)
    off_course = max(wrapped(abeam.atan2(ahead) - rig.readings[i].angle).abs() - swing, 0.0)
    ahead.hypot(abeam) * max(off_course.cos(), 0.0)
  })
}

fn Motion.least_power(self, request: Effort, slack: F64) -> F64 {
  pushing = request.surge * @ahead + request.sway * @abeam
  speed = if request.push() <= slack {
    @ahead.hypot(@abeam)
  } else {
    pushing.abs() / request.push()
  }

  pushing + request.moment * @turn - slack * speed
}

test "the bound knows what one thruster can reach" {
  // At 30 degrees, full thrust gives 86.6 kN ahead, 50 kN abeam and 500 kN m.
  rig = Rig.new([pod(10.0, 0.0)])
  request = Effort { surge: 86.6e3, sway: 50e3, moment: 500e3 }
  expect could_give(rig, request, 31.0, 10.0) and not could_give(rig, request, 29.0, 10.0)
  expect not could_give(rig, request.times(1.01), 31.0, 10.0)
  expect not could_give(rig, Effort { ..request, moment: 490e3 }, 90.0, 10.0)
  expect could_give(rig, Effort { surge: -5.0 }, 10.0, 10.0)
}

test "the bound agrees with the figures that the owner worked out for the ferry's budgets" {
  var rig = Ferry { ..electric_ferry, budget: 300e3 }.rig()
  expect greatest_sway(rig).is_near(100e3, 50.0) and greatest_turn(rig).is_near(3041.4e3, 50.0)

  rig.set_budget(0, 1228.8e3)
  rig.readings[3].health = :failed
  expect greatest_sway(rig).is_near(211.7e3, 50.0)

  var split = Ferry { ..electric_ferry, stern_switchboard: 1 }.rig()
  for (watts, sway) in [(150e3, 130.8e3), (0.0, 32.9e3)] {
    split.set_budget(1, watts)
    expect greatest_sway(split).is_near(sway, 50.0)
  }
}

test "the bound knows the least push that a turn forces" {
  // A lone thruster pushes at right angles to its lever, which is 5 meters long.
  lone = least_push(Rig.new([pod(4.0, 3.0)]), 50e3)
  expect lone.surge.is_near(-6e3, 1.0) and lone.sway.is_near(8e3, 1.0)

  var rig = electric_ferry.rig()
  expect least_push(rig, 3000e3).push() == 0.0

  for edit reading in rig.readings[..2] { reading.health = :failed }
  at_stern = least_push(rig, 3000e3)
  expect at_stern.surge.abs() < 1.0 and at_stern.sway.is_near(-69e3, 500.0)
}
