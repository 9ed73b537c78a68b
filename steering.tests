import random
import ./rig { Rig, ferry, is_close, random_request }

const nudge_newtons = 0.02 * 400e3

// Follows the requests for `seconds` each, and returns the widest arc that any thruster covered.
fn degrees_swept(edit rig: Rig, requests: [Effort], seconds: Int) -> F64 {
  var low = rig.readings.map(reading => reading.angle), high = copy low, widest = 0.0
  for request in requests {
    for _ in 0..seconds * 10 {
      _ = rig.tick(request)
      for i, reading in rig.readings {
        (low[i], high[i]) = (min(low[i], reading.angle), max(high[i], reading.angle))
        widest = max(widest, high[i] - low[i])
      }
    }
  }

  widest.to_degrees()
}

fn random_nudge(edit rng: random.Rng, newtons: F64) -> Effort {
  way = random_request(edit rng, 1.0)
  way.times(newtons / way.push().hypot(way.moment / 30.0))
}

// This push cancels one thruster's place in the ready pattern, so its best direction is anywhere.
const idling_push = Effort { surge: 85e3, sway: 85e3 }

test "circling the stick where a thruster is idle doesn't spin it, and every request is met" {
  var rig = Rig.new(ferry())
  _ = rig.hold(idling_push)
  circle = List.filled_by(36, i => {
    offset = direction_of(F64(i) / 12.0 * tau) * (0.9 * nudge_newtons)
    idling_push.plus(Effort { surge: offset.x, sway: offset.y })
  })

  // The first laps take up the play in the stick. After that, only the leashes allow any swing.
  expect degrees_swept(edit rig, circle, 2) <= 40.0
  expect degrees_swept(edit rig, circle, 2) <= 20.001
  for request in circle {
    expect is_close(rig.hold(request, seconds: 2).delivered, request, 100.0)
  }
}

// Returns how far each of 400 nudges swung the thrusters, from requests of up to `size` each way.
fn nudge_swings(failed_count: Int, size: F64) -> List<F64> {
  var rng = random.new(1), rig = Rig.new(ferry())
  for i in 0..failed_count { rig.readings[3 - i].health = :failed }

  List.filled_by(400, _ => {
    request = random_request(edit rng, size * rig.capacity())
    _ = rig.hold(request, seconds: 20)
    degrees_swept(edit rig, [request.plus(random_nudge(edit rng, 0.02 * rig.capacity()))], 6)
  })
}

test "with thrust to spare, no nudge swings a thruster by more than 40 degrees" {
  set_time_limit(120s)
  expect nudge_swings(each(0, 1), 0.25).all(degrees => degrees <= 40.001)
}

test "near and beyond the limits, 99 nudges in 100 still don't" {
  set_time_limit(120s)
  expect nudge_swings(each(0, 1), 0.7).count(degrees => degrees > 40.001) <= 4
}

test "just after setup, a nudge leaves the thrusters near where they were" {
  var rig = Rig.new(ferry())
  size = each(0.9, -0.9) * nudge_newtons
  request = each(Effort {}, Effort { surge: size }, Effort { sway: size })
  expect degrees_swept(edit rig, [request], 30) <= 10.001
}

test "a nudge that would take a half turn is reported, and a firmer request gets the turn" {
  var rig = Rig.new(ferry())
  expect rig.hold(Effort { surge: -0.9 * nudge_newtons }).push == :given_up

  request = Effort { surge: -1.1 * nudge_newtons }
  expect is_close(rig.hold(request).delivered, request, 50.0)
}

test "the heading isn't given up to save a swing" {
  var rig = Rig.new(ferry())
  for i in 1..4 { rig.readings[i].health = :failed }
  for side in [1.0, -1.0] { expect rig.hold(Effort { moment: side * 30e3 }).turn == :met }
}

test "a failure frees the others to take up the best plan" {
  var rig = Rig.new(ferry()), fresh = Rig.new(ferry())
  request = Effort { sway: 80e3 }
  _ = rig.hold(request)
  rig.readings[3].health = :failed
  fresh.readings[3].health = :failed

  _ = rig.hold(request)
  _ = fresh.hold(request)
  for i in 0..3 {
    expect shorter_way(rig.readings[i].angle, fresh.readings[i].angle).abs() < 1e-6
  }
}
