import math { tau }
import random
import ./bounds { greatest_push, greatest_turn }
import ./effort { Effort, direction_of }
import ./rig { Drive, Rig, push_toward, spread }
import ./vessels { Ferry, at_the_stern, electric_ferry, stepped_ferry }

test "near her limit, a nudge for more push doesn't take some away" {
  (failed_count, from, sway, least) = each(
    (0, Effort { surge: 16e3, sway: -256e3, moment: 4190e3 }, -264e3, 248e3),
    (1, Effort { sway: -284e3, moment: -3400e3 }, -290e3, 278e3),
    (1, Effort { sway: -197e3 }, -203e3, 191e3),
  )

  var rig = Ferry { failed: at_the_stern(failed_count) }.rig()
  expect rig.hold(from, seconds: 60).push == :met

  to = Effort { ..from, sway }
  for _ in 1..rig.ticks_in(60) {
    report = rig.tick(to)
    expect -report.delivered.sway >= least and report.turn == :met
  }

  expect rig.tick(to).push == :met
}

// What a nudge did on its worst tick, in nudges.
type Upset {
  // How far the push in the request's direction was below the smaller request.
  loss: F64 = 0.0,
  // The push across that direction.
  unasked: F64 = 0.0,
}

// Nudges the push to a possible request, above 60% of her greatest. Returns none unless the one
// before was met, and no thruster swung past 40 degrees.
fn try_a_nudge(edit rig: Rig, edit rng: random.Rng) -> Upset? {
  (angle, moment) = (rng.float() * tau, spread(edit rng, 0.7 * greatest_turn(rig)))
  greatest = greatest_push(rig, direction_of(angle), moment)
  if greatest <= 0.0 { return none }

  newtons = 0.02 * rig.capacity()
  push = direction_of(angle) * (greatest * (0.6 + 0.4 * rng.float()))
  before = push - direction_of(if rng.chance(0.5) { angle } else { rng.float() * tau }) * newtons
  from = Effort { surge: before.x, sway: before.y, moment }
  to = Effort { surge: push.x, sway: push.y, moment }
  _ = rig.settle(from)
  if rig.tick(from).push != :met { return none }

  start = copy rig.readings
  reports = rig.settle(to)
  for i, reading in rig.readings {
    if (reading.angle - start[i].angle).abs() > 40.001.to_radians() { return none }
  }

  var upset = Upset {}
  for report in reports {
    expect report.turn == :met
    loss = min(from.push(), to.push()) - push_toward(to, report.delivered)
    unasked = push_toward(Effort { surge: -to.sway, sway: to.surge }, report.delivered).abs()
    upset = Upset {
      loss: max(upset.loss, loss / newtons),
      unasked: max(upset.unasked, unasked / newtons),
    }
  }

  upset
}

// Each kind of ferry, and how many nudges she's tried with.
const ferries: List<(Ferry, Int)> = [
  (electric_ferry, 2000),
  (Ferry { ..electric_ferry, drive: Drive { response: 0.5 } }, 400),
  (stepped_ferry, 400),
  (Ferry { ..electric_ferry, budget: 1500e3 }, 400),
]

test "near her limit, fewer than 1 nudge in 200 takes away more than a nudge of push" {
  set_time_limit(120s)
  ((vessel, count), is_one_out) = (each(ferries), each(false, true))
  var rng = random.new(1), upsets = List<Upset>()
  while upsets.size < count {
    var rig = Ferry { ..vessel, failed: if is_one_out { [rng.below(4)] } else { [] } }.rig()
    if try_a_nudge(edit rig, edit rng) is some(upset) { upsets.push(upset) }
  }

  expect upsets.count(upset => upset.loss > 1.0) * 200 < upsets.size

  // README.md has the worst that were measured, which are about these.
  expect upsets.all(upset => upset.loss <= 2.0 and upset.unasked <= 4.5)
}
