// Shares an effort among thrusters. In order of priority, it gives the moment, keeps the force's
// direction, gives the force's size, and keeps each thruster near the load that's preferred for it.
//
// That's a convex problem, in which a miss of the effort is heavily penalized. Its dual has only
// three unknowns, however many thrusters there are: a price each for surge, sway and moment. At
// given prices, each thruster's best load has a closed form, and Newton's method finds the prices.
// Where a switchboard's budget binds, its power has a price too, which follows from those three.

import vectors { vec2, vec3 }
import ./effort { Effort, Vector, direction_of }
import ./matrix { Matrix, Triple }
import ./ration { Bid, PowerPrices }
import ./thruster { Switchboard }

// The loads that a thruster may be given. A load is a force, as a share of the thruster's capacity.
pub type Reach = any_direction | within(Arc) | along(Ray)

pub data Ray { direction: Vector, low: F64 = 0.0, high: F64 = 1.0 }

// The directions from one edge clockwise to the other.
pub type Arc { first: Vector, last: Vector }

// `each_way` is at most a right angle, since a wider arc wouldn't leave the problem convex.
pub fn Arc.around(middle: F64, each_way: F64) -> Arc {
  Arc { first: direction_of(middle - each_way), last: direction_of(middle + each_way) }
}

// One thruster's part in the problem. `solve` sets its `load`.
pub data Part {
  position: Vector,
  capacity: F64 = 0.0,
  switchboard: Switchboard = 0,
  // The share of its switchboard's budget that a full load draws, or zero if that can't run short.
  appetite: F64 = 0.0,
  reach: Reach = :any_direction,
  preferred: Vector = Vector.zero(),
  load: Vector = Vector.zero(),
}

pub fn Part.thrust(self) -> F64 { @load.length() * @capacity }

// Which force is best when the one that's wanted can't be had: one that keeps its direction, or the
// nearest.
pub type Fit = in_line | nearest

// How cheap it is to miss each thing, compared with using thrust. A miss that could have been
// avoided comes to about this share of the thrusters' capacity.
const moment_softness = 1e-11
const direction_softness = 1e-6
const size_softness = 1e-4

const tolerance = 1e-9

// These bound the time that a tick takes.
const max_newton_steps = 40
const max_halvings = 100

// `lever` is a typical distance to a thruster, by which a moment is compared with a force. Returns
// the effort that the loads add up to.
pub fn solve(edit parts: [Part], wanted: Effort, lever: F64, fit: Fit = :in_line) -> Effort {
  solution = Problem.new(parts, wanted, lever, fit).solution(parts)
  for edit part in parts { part.load = solution.load_of(part) }
  total_of(parts, part => part.load)
}

// Returns what `solve` would, and leaves the loads as they are.
pub fn would_give(parts: [Part], wanted: Effort, lever: F64) -> Effort {
  solution = Problem.new(parts, wanted, lever).solution(parts)
  total_of(parts, part => solution.load_of(part))
}

fn total_of(parts: [Part], load_of: fn(Part) -> Vector) -> Effort {
  var total = Effort {}
  for part in parts {
    total = total.plus(Effort.of_force(part.position, load_of(part) * part.capacity))
  }

  total
}

// Returns the greatest moment that a part can give to starboard if `side` is 1, or to port if
// it's -1. That's negative if it can't help turning the boat the other way.
pub fn Part.greatest_moment(self, side: F64) -> F64 {
  ray = @reach.ray_for(@position.perpendicular() * side) else return @capacity * @position.length()
  arm = side * @position.cross(ray.direction)
  @capacity * max(arm * ray.low, arm * ray.high)
}

// The same for all the parts together, within their budgets.
pub fn greatest_moment(parts: [Part], side: F64) -> F64 {
  if not ration.is_rationed(parts) { return parts.sum(part => part.greatest_moment(side)) }
  ration.greatest_total(parts, part => part.reach.bid_for(part.position.perpendicular() * side))
}

// The most thrust that the parts can give together within their budgets, whatever their reach.
fn greatest_thrust(parts: [Part]) -> F64 {
  if not ration.is_rationed(parts) { return parts.sum(part => part.capacity) }
  ration.greatest_total(parts, _ => Bid { pull: 1.0 })
}

// Returns the ray that a load is held to, or none if it may keep its own direction.
fn Reach.ray_for(self, load: Vector) -> Ray? {
  match self {
    :any_direction => none
    :within(arc) if arc.first.cross(load) >= 0.0 and load.cross(arc.last) >= 0.0 => none
    :within(arc) => Ray {
      direction: if load.dot(arc.first) > load.dot(arc.last) { arc.first } else { arc.last },
    }
    :along(ray) => ray
  }
}

fn Reach.nearest(self, load: Vector) -> Vector {
  ray = @ray_for(load) else return load * (1.0 / max(load.length(), 1.0))
  ray.direction * load.dot(ray.direction).clamp(ray.low, ray.high)
}

fn Reach.bid_for(self, load: Vector) -> Bid {
  ray = @ray_for(load) else return Bid { pull: load.length() }
  Bid { pull: load.dot(ray.direction), low: ray.low, high: ray.high }
}

// Returns the load that a part takes in place of its ideal one. Paying for power only shortens it.
fn Part.load_for(self, ideal: Vector, power: PowerPrices) -> Vector {
  toll = ration.toll_on(self, power)
  if toll == 0.0 { return @reach.nearest(ideal) }

  pull = @reach.bid_for(ideal).pull
  root = ration.root_load(pull, toll)
  @reach.nearest(if pull > 0.0 { ideal * (root * root / pull) } else { ideal })
}

// Its triples are surge, sway and moment, in units in which the greatest thrust and the lever are
// both 1.
type Problem { capacity: F64, lever: F64, target: Triple, softness: Matrix, is_rationed: Bool }

fn Problem.new(parts: [Part], wanted: Effort, lever: F64, fit: Fit = :in_line) -> Problem {
  capacity = greatest_thrust(parts)

  // Asking for far more than there is would only raise the prices, and cost precision. What's left
  // over is still enough to outweigh any preferred load.
  force_unit = max(capacity, wanted.push() / 2.0)
  force = vec3(wanted.surge / force_unit, wanted.sway / force_unit, 0.0)
  margin = 0.01 * capacity * lever
  (low, high) = (-greatest_moment(parts, -1.0), greatest_moment(parts, 1.0))
  moment = wanted.moment.clamp(low - margin, high + margin) / capacity / lever

  softness = Matrix.diagonal(vec3(direction_softness, direction_softness, moment_softness))
    .plus_outer(force, if fit is :in_line { size_softness } else { 0.0 })

  target = vec3(force.x, force.y, moment)
  Problem { capacity, lever, target, softness, is_rationed: ration.is_rationed(parts) }
}

// A problem with the prices that solve it.
type Solution { problem: Problem, prices: Triple, power: PowerPrices }

fn Problem.solution(self, parts: [Part]) -> Solution {
  prices = @find_prices(parts)
  Solution { problem: self, prices, power: @power_prices(parts, prices) }
}

fn Solution.load_of(self, part: Part) -> Vector {
  part.load_for(@problem.ideal_load(part, @prices), @power)
}

// Returns the load that a part would take at these prices if it had no limits.
fn Problem.ideal_load(self, part: Part, prices: Triple) -> Vector {
  part.preferred + prices.xy() + part.position.perpendicular() * (prices.z / @lever)
}

fn Problem.power_prices(self, parts: [Part], prices: Triple) -> PowerPrices {
  if not @is_rationed { return ration.free_power }
  ration.find_prices(parts, part => part.reach.bid_for(@ideal_load(part, prices)))
}

fn Problem.effect(self, part: Part, load: Vector) -> Triple {
  vec3(load.x, load.y, part.position.cross(load) / @lever)
}

// The dual's gradient, which is zero at the right prices.
fn Problem.excess(self, parts: [Part], prices: Triple) -> Triple {
  power = @power_prices(parts, prices)
  var excess = @softness.times(prices) - @target
  for part in parts {
    load = part.load_for(@ideal_load(part, prices), power)
    excess += @effect(part, load) * (part.capacity / @capacity)
  }

  excess
}

// The derivative of `excess`. A part adds to it for each direction in which its load can move.
fn Problem.curvature(self, parts: [Part], prices: Triple) -> Matrix {
  power = @power_prices(parts, prices)
  var matrix = @softness
  for board, price in power {
    if price > 0.0 { matrix = @plus_rationed(matrix, parts, prices, power, board) }
  }

  for part in parts {
    if part.appetite > 0.0 and power[part.switchboard] > 0.0 { continue }

    ideal = @ideal_load(part, prices)
    weight = part.capacity / @capacity
    match part.reach.ray_for(ideal) {
      none if ideal.length() <= 1.0 => {
        matrix = matrix.plus_outer(@effect(part, vec2(1.0, 0.0)), weight)
        matrix = matrix.plus_outer(@effect(part, vec2(0.0, 1.0)), weight)
      }
      none => {
        tangent = ideal.perpendicular() * (1.0 / ideal.length())
        matrix = matrix.plus_outer(@effect(part, tangent), weight / ideal.length())
      }
      some(ray) => if ray.low <= ideal.dot(ray.direction) <= ray.high {
        matrix = matrix.plus_outer(@effect(part, ray.direction), weight)
      }
    }
  }

  matrix
}

// Adds the curvature of the parts that share a budget which binds. They can trade power, but can't
// take more between them, so the direction in which they all would is taken out again.
fn Problem.plus_rationed(
  self,
  start: Matrix,
  parts: [Part],
  prices: Triple,
  power: PowerPrices,
  board: Int,
) -> Matrix {
  var matrix = start, together = Triple.zero(), together_weight = 0.0
  for part in parts {
    if part.switchboard != board or part.appetite == 0.0 { continue }

    (ideal, toll) = (@ideal_load(part, prices), ration.toll_on(part, power))
    (bid, held_to) = (part.reach.bid_for(ideal), part.reach.ray_for(ideal))
    root = ration.root_load(bid.pull, toll)
    if root == 0.0 { continue }

    direction = held_to?.direction else (ideal * (1.0 / bid.pull))
    (load, weight) = (root * root, part.capacity / @capacity)
    if held_to is none {
      tangent = @effect(part, direction.perpendicular())
      matrix = matrix.plus_outer(tangent, weight * min(load, 1.0) / bid.pull)
    }

    if bid.low <= load <= bid.high {
      (outward, give) = (@effect(part, direction), weight * root / (root + toll))
      matrix = matrix.plus_outer(outward, give)
      together += outward * (give * toll * root)
      together_weight += give * (toll * root).powi(2)
    }
  }

  if together_weight == 0.0 { return matrix }
  matrix.plus_outer(together * (1.0 / together_weight.sqrt()), -1.0)
}

// How the prices are searched for.
type Search {
  // The softer problems only lead up to the real one, and are solved to this.
  lead_up_tolerance: F64 = tolerance,
  // An excess under this share of the highest price is put down to rounding.
  rounding_share: F64 = 0.0,
  // A step may end once the dual's slope is down to this share of what it was. It mustn't end past
  // the lowest point, where the dual could be higher than before, or steps could go in circles.
  flat_enough: F64? = none,
  // Whether steps can circle a corner, seeing only one side of it at a time.
  may_circle: Bool = false,
}

const plain_search = Search {}

// Budgets make each trial of the prices several times slower, so this makes fewer, and doesn't
// chase a tolerance that high prices have too few digits left to meet. It may circle, since there's
// a corner wherever a budget meets two thrusters' limits.
const rationed_search = Search {
  lead_up_tolerance: 1e-3,
  rounding_share: F64.epsilon(),
  flat_enough: 0.1,
  may_circle: true,
}

fn Problem.find_prices(self, parts: [Part]) -> Triple {
  if not @capacity > 0.0 { return Triple.zero() }
  if @is_rationed { @run(rationed_search, parts) } else { @run(plain_search, parts) }
}

// Newton's method can stall among the sharp corners of a stiff problem, so this begins with softer
// ones, and starts each from the answer to the last. It's inlined, like the two functions below it
// that take a Search, so that a plain search doesn't pay for what a rationed one needs.
inline fn Problem.run(self, search: Search, parts: [Part]) -> Triple {
  var prices = Triple.zero()
  for extra in [1e-3, 1e-6, 1e-9, 0.0] {
    softer = Problem { ..self, softness: @softness.plus_diagonal(extra) }
    allowed = if extra > 0.0 { search.lead_up_tolerance } else { tolerance }
    prices = softer.improve_prices(parts, prices, allowed, search)
  }

  prices
}

inline fn Problem.improve_prices(
  self,
  parts: [Part],
  start: Triple,
  allowed: F64,
  search: Search,
) -> Triple {
  var prices = start, recent = @softness
  for count in 0..max_newton_steps {
    excess = @excess(parts, prices)
    rounding = search.rounding_share * prices.max_abs_component()
    if excess.max_abs_component() <= max(allowed, rounding) { break }

    var curvature = @curvature(parts, prices)
    if search.may_circle {
      recent = recent.mean_with(curvature)
      if is_time_to_look_back(count) { curvature = recent }
    }

    step = curvature.solve(-excess)
    prices += step * @step_share(parts, prices, step, excess.dot(step), search)
  }

  prices
}

// A search that's still going after this many steps may be circling.
const usual_steps = 6

// The recent curvatures together show all the sides of a corner, and so lead out of it. But only
// the true curvature closes in quickly, and using their mean on every step nearly doubles the work
// of a tick. So it's kept for searches that run long, and even those take every other step without.
fn is_time_to_look_back(count: Int) -> Bool { count >= usual_steps and count % 2 == 0 }

// Returns how much of a step to take. Where a thruster meets a limit, a whole step overshoots, so
// this finds where the dual begins to rise again. A rough answer won't do: it can keep landing on
// either side of a thruster's narrow range, where the curvature doesn't show that thruster at all.
inline fn Problem.step_share(
  self,
  parts: [Part],
  prices: Triple,
  step: Triple,
  first_slope: F64,
  search: Search,
) -> F64 {
  at_end = @excess(parts, prices + step)
  var short = 0.0, short_slope = first_slope, long = 1.0, long_slope = at_end.dot(step)
  if long_slope <= 0.0 or at_end.max_abs_component() <= tolerance { return 1.0 }

  for _ in 0..max_halvings {
    middle = (short + long) / 2.0
    slope = @excess(parts, prices + step * middle).dot(step)
    if search.flat_enough is some(share) and share * first_slope <= slope <= 0.0 { return middle }

    if slope > 0.0 {
      (long, long_slope) = (middle, slope)
    } else {
      (short, short_slope) = (middle, slope)
    }

    if long - short <= 1e-13 * short { break }
  }

  if short_slope >= 0.0 { return short }
  short + (long - short) * short_slope / (short_slope - long_slope)
}
