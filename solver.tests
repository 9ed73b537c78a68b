import math { tau }
import random

fn fore_and_aft(bow: F64, stern: F64) -> List<Part> {
  [
    Part { position: vec2(10.0, 0.0), capacity: bow },
    Part { position: vec2(-10.0, 0.0), capacity: stern },
  ]
}

fn is_close(a: Effort, b: Effort, newtons: F64) -> Bool {
  a.minus(b).push() <= newtons and a.moment.is_near(b.moment, 10.0 * newtons)
}

test "a push is shared in proportion to capacity" {
  var parts = fore_and_aft(300.0, 100.0)
  _ = solve(edit parts, Effort { surge: 200.0 }, 10.0)
  expect parts.all(part => (part.load - vec2(0.5, 0.0)).length() < 1e-4)
}

test "the moment comes before the force" {
  // The bow thruster's 100 N is all that can be set against the stern's.
  var parts = fore_and_aft(100.0, 100.0)
  given = solve(edit parts, Effort { sway: 200.0, moment: 500.0 }, 10.0)
  expect is_close(given, Effort { sway: 150.0, moment: 500.0 }, 0.001)
}

test "a moment that's out of reach takes all the thrust" {
  var parts = fore_and_aft(100.0, 100.0)
  given = solve(edit parts, Effort { surge: 100.0, moment: -1e12 }, 10.0)
  expect is_close(given, Effort { moment: -2000.0 }, 0.2)
}

test "a force that's out of reach keeps its direction" {
  // The nearest force to the one that's wanted would point over 10 degrees further ahead.
  var parts = fore_and_aft(300.0, 100.0)
  given = solve(edit parts, Effort { surge: 400.0, sway: 400.0 }, 10.0)
  expect given.sway > 199.0 and given.sway.atan2(given.surge).to_degrees().is_near(45.0, 1.0)
}

test "with no capacity, nothing is given" {
  var parts = fore_and_aft(0.0, 0.0)
  expect solve(edit parts, Effort { surge: each(0.0, 5.0) }, 10.0) == Effort {}
  expect parts.all(part => part.load.is_finite())
}

fn ramping(x: F64, y: F64, angle: F64, load: F64) -> Part {
  ray = Ray { direction: direction_of(angle), low: load - 0.025, high: load + 0.025 }
  Part { position: vec2(x, y), capacity: 100e3, reach: :along(ray) }
}

test "a moment that's only just inside a thruster's range is found" {
  var parts: List<Part> = [
    ramping(30.0, -5.0, 2.1964637449205613, 0.8459447411934637),
    ramping(30.0, 5.0, -2.5047642834877317, 0.2176822660543895),
    ramping(-30.0, -5.0, -1.2042721810321368, 0.38160350785256014),
    ramping(-30.0, 5.0, -1.3326462841436773, 0.12961838636858098),
  ]

  wanted = Effort { surge: 249959.478, sway: -107450.154, moment: 2984958.823 }
  expect solve(edit parts, wanted, 30.0.hypot(5.0)).moment.is_near(wanted.moment, 1e3)
}

fn spread(edit rng: random.Rng, size: F64) -> F64 { (2.0 * rng.float() - 1.0) * size }

test "a load keeps to its arc, and the other thruster makes up for it" {
  var parts = fore_and_aft(100.0, 100.0)
  parts[0].reach = :within(Arc.around(0.0, tau / 8.0))
  given = solve(edit parts, Effort { sway: 100.0 }, 10.0)
  expect is_close(given, Effort { sway: 100.0 }, 0.01)
  expect (parts[0].load - vec2(0.5, 0.5)).length() < 1e-3
}

test "a thruster whose arc faces the wrong way gives nothing" {
  arc = Arc.around(0.0, each(0.1, tau / 4.0))
  var parts = [Part { position: vec2(0.0, 0.0), capacity: 100.0, reach: :within(arc) }]
  expect is_close(solve(edit parts, Effort { surge: -50.0 }, 10.0), Effort {}, 1e-6)
}

// Half the angles and positions are round numbers, so that thrusters often line up exactly.
fn random_parts(edit rng: random.Rng) -> List<Part> {
  is_round = rng.chance(0.5)
  (ray_chance, arc_chance) = (F64(rng.below(3)) / 2.0, F64(rng.below(3)) / 2.0)
  List.filled_by(rng.between(1, 8), _ => {
    angle = if is_round { F64(rng.below(4)) / 4.0 * tau } else { rng.float() * tau }
    position = vec2(spread(edit rng, 1.5), spread(edit rng, 1.5))
    low = if rng.chance(0.5) { 0.0 } else { rng.float() }
    ray = Ray { direction: direction_of(angle), low, high: min(low + rng.float().powi(3), 1.0) }
    arc = Arc.around(angle, tau / 4.0 * F64(rng.between(1, 9)) / 9.0)
    Part {
      position: if is_round { position.map(F64.round) * 10.0 } else { position * 10.0 },
      capacity: 10.0 + 90.0 * rng.float(),
      reach: if rng.chance(ray_chance) {
        :along(ray)
      } else if rng.chance(arc_chance) {
        :within(arc)
      } else {
        :any_direction
      },
      preferred: direction_of(rng.float() * tau) * 0.25,
    }
  })
}

fn random_load(edit rng: random.Rng, reach: Reach) -> Vector {
  share = min(1.5 * rng.float(), 1.0)
  match reach {
    :any_direction => direction_of(rng.float() * tau) * share
    :within(arc) => {
      width = arc.first.dot(arc.last).clamp(-1.0, 1.0).acos()
      direction_of(arc.first.y.atan2(arc.first.x) + rng.float() * width) * share
    }
    :along(ray) => ray.direction * (ray.low + share * (ray.high - ray.low))
  }
}

test "an effort that some loads give is found" {
  var rng = random.new(1)
  for _ in 0..6000 {
    var parts = random_parts(edit rng), wanted = Effort {}
    for part in parts {
      force = random_load(edit rng, part.reach) * part.capacity
      wanted = wanted.plus(Effort.of_force(part.position, force))
    }

    capacity = parts.sum(part => part.capacity)
    expect is_close(solve(edit parts, wanted, 10.0), wanted, 0.005 * capacity)
  }
}

// Zero excess means that no other loads are better, since the problem is convex.
fn expect_convergence(parts: [Part], edit rng: random.Rng) {
  size = parts.sum(part => part.capacity) * 2.0 * rng.float().powi(2)
  (low, high) = (-greatest_moment(parts, -1.0), greatest_moment(parts, 1.0))
  in_range = low + rng.float() * (high - low)
  wanted = Effort {
    surge: spread(edit rng, size),
    sway: spread(edit rng, size),
    moment: if rng.chance(0.7) { in_range } else { spread(edit rng, 10.0 * size) },
  }

  problem = Problem.new(parts, wanted, 10.0)
  expect problem.excess(parts, problem.find_prices(parts)).max_abs_component() <= 1e-6
}

test "the search for prices converges, however much is asked" {
  set_time_limit(120s)
  var rng = random.new(2)
  for _ in 0..40_000 { expect_convergence(random_parts(edit rng), edit rng) }
}

// The share of a switchboard's budget that the parts would draw at some loads.
fn share_drawn(parts: [Part], board: Int, load_of: fn(Part) -> F64) -> F64 {
  parts
    .filter(part => part.switchboard == board)
    .sum(part => part.appetite * load_of(part).pow(1.5))
}

test "a budget goes where it buys the most thrust" {
  // The bow's power costs twice as much, so it gets a quarter of the stern's load.
  var parts = fore_and_aft(100.0, 100.0)
  (parts[0].appetite, parts[1].appetite) = (3.2, 1.6)
  _ = solve(edit parts, Effort { surge: 200.0 }, 10.0)
  expect parts[1].load.x.is_near(0.5.pow(2.0 / 3.0), 1e-3)
  expect parts[0].load.x.is_near(parts[1].load.x / 4.0, 1e-3)
}

test "a switchboard doesn't lend its power, and the moment comes first" {
  var parts = fore_and_aft(100.0, 100.0)
  parts[0].appetite = 8.0
  parts[1] = Part { ..parts[1], switchboard: 7, appetite: 1.0 }
  expect is_close(solve(edit parts, Effort { sway: 200.0 }, 10.0), Effort { sway: 50.0 }, 0.01)
  expect greatest_moment(parts, 1.0).is_near(1250.0, 1e-6)
}

// Gives the parts budgets that just cover their `load`s, on up to three switchboards. Some draw
// nothing, and some far more than others.
fn ration_to_loads(edit parts: [Part], edit rng: random.Rng) {
  board_count = rng.between(1, 3)
  for edit part in parts {
    part.switchboard = rng.below(board_count)
    part.appetite = if rng.chance(0.1) { 0.0 } else { 0.01.pow(rng.float().powi(2)) }
  }

  for board in 0..board_count {
    budget = max(share_drawn(parts, board, part => part.load.length()), 1e-3)
    for edit part in parts {
      if part.switchboard == board { part.appetite /= budget }
    }
  }
}

fn random_rationed_parts(edit rng: random.Rng) -> List<Part> {
  var parts = random_parts(edit rng)
  for edit part in parts { part.load = random_load(edit rng, part.reach) }
  ration_to_loads(edit parts, edit rng)
  parts
}

test "an effort that some loads give within the budgets is found, within the budgets" {
  set_time_limit(120s)
  var rng = random.new(3)
  for _ in 0..6000 {
    var parts = random_rationed_parts(edit rng), wanted = Effort {}
    for part in parts {
      wanted = wanted.plus(Effort.of_force(part.position, part.load * part.capacity))
    }

    capacity = parts.sum(part => part.capacity)
    expect is_close(solve(edit parts, wanted, 10.0), wanted, 0.005 * capacity)
    for board in 0..3 {
      expect share_drawn(parts, board, part => part.load.length()) <= 1.0 + 1e-10
    }
  }
}

test "the search for prices converges within budgets too" {
  set_time_limit(120s)
  var rng = random.new(4)
  for _ in 0..20_000 {
    expect_convergence(random_rationed_parts(edit rng), edit rng)
  }
}

test "the search for prices doesn't go in circles between thrusters that are nearly opposed" {
  parts = [
    Part { ..ramping(30.0, -5.0, 4.8, 0.77), appetite: 0.83 },
    Part { ..ramping(30.0, 5.0, 1.5, 0.65), appetite: 0.83 },
    Part { ..ramping(-30.0, -5.0, 3.2, 0.7), appetite: 1.63, switchboard: 1 },
    Part { ..ramping(-30.0, 5.0, 5.6, 0.09), appetite: 1.63, switchboard: 1 },
  ]

  problem = Problem.new(parts, Effort { surge: -49e3, sway: -12e3, moment: -340e3 }, 30.0)
  expect problem.excess(parts, problem.find_prices(parts)).max_abs_component() <= 1e-6
}

fn rationed(x: F64, y: F64, capacity: F64, appetite: F64, angle: F64, low: F64, high: F64) -> Part {
  ray = Ray { direction: direction_of(angle), low, high }
  Part { position: vec2(x, y), capacity, appetite, reach: :along(ray) }
}

test "the search for prices gets out of a corner where a budget meets two thrusters' limits" {
  parts = [
    rationed(11.55312, -4.324464, 43684.03, 1.0, -1.099557, 0.2004287, 0.314887),
    rationed(-6.845264, 1.695255, 70902.67, 0.471501, -0.1047647, 0.02219306, 0.09271227),
    rationed(-24.6132, -4.024348, 53401.23, 1.0, 1.099557, 0.6169635, 0.7105943),
    rationed(-27.87, 8.10406, 51840.08, 1.0, 0.1927006, 0.3950922, 0.4915427),
  ]

  wanted = Effort { surge: 29207.18, sway: 12839.28, moment: -1099869.4 }
  problem = Problem.new(parts, wanted, 20.04272)
  expect problem.excess(parts, problem.find_prices(parts)).max_abs_component() <= 1e-6
}
