// The rules that `tick` is proved to keep, in terms of what C passes in and gets back. They share
// no code with the library, so that one slip can't change both.

import math { pi, tau }
import ./effort { Effort }
import ./report { Report }
import ./thruster { Command, Cutback, Memory, Reading, Thruster }

// Half a ramp, and a trillionth of that for rounding. It has to equal thruster.stet's.
const half_a_ramp = 0.5000000000005

// These two are shares of a thruster's greatest thrust. A thrust within the `slack` of a step
// already counts as on it, and that has to equal thruster.stet's. A command may be that far from
// its step before floating point rounds it, so `whole_step_error` has to be more.
const slack = 5e-13
const whole_step_error = 1e-12

pub spec fn is_valid(thruster: Thruster) -> Bool {
  -1e4 <= thruster.x <= 1e4
    and -1e4 <= thruster.y <= 1e4
    and 0.001 <= thruster.max_thrust <= 1e9
    and 0.0 < thruster.ramp_speed <= 1e12
    and 0.0 < thruster.swivel_speed <= 1e6
    and 0.0 <= thruster.thrust_error <= thruster.max_thrust
    and 0.0 <= thruster.angle_error <= 0.5
    and 0.0 <= thruster.rated_power <= 1e12
    and 0 <= thruster.switchboard <= 7
    and (if thruster.thrust_step != 0.0 {
      thruster.max_thrust / 1e6 <= thruster.thrust_step <= thruster.max_thrust / 200.0
    })
}

pub spec fn has_step_within_half_a_ramp(thruster: Thruster, seconds: F64) -> Bool {
  if thruster.thrust_step != 0.0 {
    thruster.thrust_step <= thruster.ramp_speed * seconds * half_a_ramp
  }
}

pub spec fn is_readable_request(request: Effort) -> Bool {
  -1e18 <= request.surge <= 1e18
    and -1e18 <= request.sway <= 1e18
    and -1e18 <= request.moment <= 1e18
}

// No angle has been read yet, and the thruster hasn't been working.
pub spec fn is_blank(memory: Memory) -> Bool {
  memory.read_angle == 0.0 and memory.command.status is not :working
}

// A tick keeps the command that it gave, and the last angle that could be read.
pub spec fn memory_after(last: Memory, reading: Reading, command: Command) -> Memory {
  Memory { read_angle: last_read_angle(reading, last), command }
}

spec fn last_read_angle(reading: Reading, last: Memory) -> F64 {
  if reading.angle.abs() <= 1e9 { reading.angle } else { last.read_angle }
}

pub spec fn is_valid_memory(memory: Memory) -> Bool {
  memory.read_angle.abs() <= 1e9 and 0.0 <= memory.command.thrust <= 1e9
}

pub spec fn is_whole_steps(thruster: Thruster, thrust: F64) -> Bool {
  step = thruster.thrust_step
  if step != 0.0 {
    (thrust - (thrust / step).round() * step).abs() <= whole_step_error * thruster.max_thrust
  }
}

pub spec fn is_safe(
  thruster: Thruster,
  reading: Reading,
  last: Memory,
  command: Command,
  seconds: F64,
  cutback: Cutback,
) -> Bool {
  command.angle.is_finite()
    and never_pushes_too_hard(thruster, reading, command)
    and never_swings_too_fast(thruster, reading, last.command, command, seconds)
    and never_ramps_too_fast(thruster, reading, last, command, seconds, cutback)
    and never_jumps_up(thruster, last.command, command, seconds)
    and never_outruns_its_sensors(thruster, reading, command, seconds)
    and is_dropped_only_if_faulty(reading, command)
    and is_never_swung_once_dropped(last_read_angle(reading, last), command)
}

spec fn never_pushes_too_hard(thruster: Thruster, reading: Reading, command: Command) -> Bool {
  0.0 <= command.thrust <= thruster.max_thrust
    and (command.thrust == 0.0 or command.thrust <= thrust_limit(thruster, reading))
}

spec fn never_swings_too_fast(
  thruster: Thruster,
  reading: Reading,
  last: Command,
  command: Command,
  seconds: F64,
) -> Bool {
  (start, most) = (starting_angle(thruster, reading, last), thruster.swivel_speed * seconds)
  if command.status is :working { start - most <= command.angle <= start + most }
}

// Of the angles within the error of the reading, this is the nearest to the last command.
pub spec fn starting_angle(thruster: Thruster, reading: Reading, last: Command) -> F64 {
  if last.status is not :working { return reading.angle }

  (least, most) = (reading.angle - thruster.angle_error, reading.angle + thruster.angle_error)
  in_turn = reading.angle + ((last.angle - reading.angle + pi).floor_mod(tau) - pi)
  if least <= in_turn <= most { in_turn } else if in_turn > most { most } else { least }
}

// Only being dropped, starting above its limit, or a budget cuts a thruster back any faster. Where
// no step fits, it may fall further by less than a step.
spec fn never_ramps_too_fast(
  thruster: Thruster,
  reading: Reading,
  last: Memory,
  command: Command,
  seconds: F64,
  cutback: Cutback,
) -> Bool {
  (start, most) = (starting_thrust(thruster, reading, last.command), thruster.ramp_speed * seconds)
  limit = thrust_limit(thruster, reading)
  floor = ramp_floor(thruster, reading, last, seconds)
  ceiling = ramp_ceiling(thruster, reading, last, seconds)
  no_step_fits = cutback is :to_step_below or rounded_up(thruster, floor) > ceiling
  is_step_below = thruster.thrust_step > 0.0 and command.thrust > floor - thruster.thrust_step
  if command.status is :working {
    command.thrust <= start + most
      and (command.thrust >= start - most
        or command.thrust == limit
        or cutback is :any_distance
        or (no_step_fits and is_step_below))
  }
}

pub spec fn starting_thrust(thruster: Thruster, reading: Reading, last: Command) -> F64 {
  measured = max(reading.thrust, 0.0)
  if last.status is :working {
    min(last.thrust, measured + thruster.thrust_error)
  } else {
    measured
  }
}

// No reading comes into this, so no sensor can make a thruster that keeps working surge.
spec fn never_jumps_up(thruster: Thruster, last: Command, command: Command, seconds: F64) -> Bool {
  if last.status is :working {
    command.thrust <= last.thrust + thruster.ramp_speed * seconds
  }
}

// No earlier command comes into this, so they can't pile up on a drive that isn't following them.
spec fn never_outruns_its_sensors(
  thruster: Thruster,
  reading: Reading,
  command: Command,
  seconds: F64,
) -> Bool {
  (ramp, swing) = (thruster.ramp_speed * seconds, thruster.swivel_speed * seconds)
  if command.status is :working {
    command.thrust <= max(reading.thrust, 0.0) + thruster.thrust_error + ramp
      and command.angle >= reading.angle - thruster.angle_error - swing
      and command.angle <= reading.angle + thruster.angle_error + swing
  }
}

spec fn is_readable(reading: Reading) -> Bool {
  reading.angle.abs() <= 1e9
    and reading.thrust.is_finite()
    and (if reading.health is :weakened(share) { 0.0 <= share <= 1.0 })
}

spec fn is_dropped_only_if_faulty(reading: Reading, command: Command) -> Bool {
  if reading.health is :failed {
    command.status is :failed and command.thrust == 0.0
  } else if is_readable(reading) {
    command.status is :working
  } else {
    command.status is :unreadable and command.thrust == 0.0
  }
}

spec fn is_never_swung_once_dropped(last_angle: F64, command: Command) -> Bool {
  if command.status is not :working { command.angle == last_angle }
}

spec fn thrust_limit(thruster: Thruster, reading: Reading) -> F64 {
  match reading.health {
    :failed => 0.0
    :weakened(share) => share * thruster.max_thrust
    :healthy => thruster.max_thrust
  }
}

// What the first `count` commands add up to.
pub spec fn effort_of(thrusters: [Thruster], commands: [Command], count: Int) -> Effort {
  if not 0 < count <= min(thrusters.size, commands.size) { return Effort {} }

  (thruster, command) = (thrusters[count - 1], commands[count - 1])
  (surge, sway) = (command.angle.cos() * command.thrust, command.angle.sin() * command.thrust)
  before = effort_of(thrusters, commands, count - 1)
  Effort {
    surge: before.surge + surge,
    sway: before.sway + sway,
    moment: before.moment + (thruster.x * sway - thruster.y * surge),
  }
}

pub spec fn thrusts_of(commands: [Command]) -> [F64] { commands.map(command => command.thrust) }

// What the thrusters on one switchboard draw together at some thrusts.
pub spec fn draw_of(thrusters: [Thruster], thrusts: [F64], board: Int) -> F64 {
  draw_of_first(thrusters, thrusts, board, thrusters.size)
}

pub spec fn draw_of_first(thrusters: [Thruster], thrusts: [F64], board: Int, count: Int) -> F64 {
  if not 0 < count <= min(thrusters.size, thrusts.size) { return 0.0 }

  (thruster, before) = (thrusters[count - 1], draw_of_first(thrusters, thrusts, board, count - 1))
  if thruster.switchboard != board { return before }
  before + watts(thruster, thrusts[count - 1])
}

// Whether a switchboard's budget covers what its thrusters draw at some thrusts.
pub spec fn covers(budgets: [F64], thrusters: [Thruster], thrusts: [F64], board: Int) -> Bool {
  0 <= board < budgets.size and draw_of(thrusters, thrusts, board) <= budgets[board]
}

// How far each thruster's budget lets it fall on this tick.
pub spec fn all_cutbacks(
  thrusters: [Thruster],
  readings: [Reading],
  memories: [Memory],
  seconds: F64,
  budgets: [F64],
) -> [Cutback] {
  ramp_floors = all_ramp_floors(thrusters, readings, memories, seconds)
  lowest_steps = all_lowest_steps(thrusters, readings, memories, seconds)
  thrusters.map(each => cutback_on(each.switchboard, budgets, thrusters, ramp_floors, lowest_steps))
}

// A budget overrides its thrusters' ramps no further than it has to.
pub spec fn cutback_on(
  board: Int,
  budgets: [F64],
  thrusters: [Thruster],
  ramp_floors: [F64],
  lowest_steps: [F64],
) -> Cutback {
  if not covers(budgets, thrusters, ramp_floors, board) { return :any_distance }
  if covers(budgets, thrusters, lowest_steps, board) { :within_ramp } else { :to_step_below }
}

pub spec fn all_ramp_floors(
  thrusters: [Thruster],
  readings: [Reading],
  memories: [Memory],
  seconds: F64,
) -> [F64] {
  if readings.size != thrusters.size or memories.size != thrusters.size { return [] }
  range_list(0, thrusters.size)
    .map(i => ramp_floor(thrusters[i], readings[i], memories[i], seconds))
}

// The least thrust that one tick's ramp down can reach.
pub spec fn ramp_floor(thruster: Thruster, reading: Reading, last: Memory, seconds: F64) -> F64 {
  if reading.health is :failed or not is_readable(reading) { return 0.0 }

  least = starting_thrust(thruster, reading, last.command) - thruster.ramp_speed * seconds
  limit = thrust_limit(thruster, reading)
  if least > limit { limit } else if least >= 0.0 { least } else { 0.0 }
}

// The most thrust that its ramp and its limit allow.
pub spec fn ramp_ceiling(thruster: Thruster, reading: Reading, last: Memory, seconds: F64) -> F64 {
  if reading.health is :failed or not is_readable(reading) { return 0.0 }

  most = starting_thrust(thruster, reading, last.command) + thruster.ramp_speed * seconds
  limit = thrust_limit(thruster, reading)
  if most > limit { limit } else if most >= 0.0 { most } else { 0.0 }
}

pub spec fn all_lowest_steps(
  thrusters: [Thruster],
  readings: [Reading],
  memories: [Memory],
  seconds: F64,
) -> [F64] {
  if readings.size != thrusters.size or memories.size != thrusters.size { return [] }
  range_list(0, thrusters.size).map(
    i => lowest_step(
      thrusters[i],
      ramp_floor(thrusters[i], readings[i], memories[i], seconds),
      ramp_ceiling(thrusters[i], readings[i], memories[i], seconds),
    )
  )
}

// The least whole step between a ramp's floor and its ceiling, or if there's none, the step below.
pub spec fn lowest_step(thruster: Thruster, floor: F64, ceiling: F64) -> F64 {
  above = rounded_up(thruster, floor)
  if above <= ceiling { above } else { rounded_down(thruster, floor) }
}

// These two leave a thrust as it is if it's within the slack of a step.
pub spec fn rounded_up(thruster: Thruster, thrust: F64) -> F64 {
  step = thruster.thrust_step
  if step == 0.0 { return thrust }

  whole = ((thrust - slack * thruster.max_thrust) / step).ceil() * step
  if whole > thrust { whole } else { thrust }
}

spec fn rounded_down(thruster: Thruster, thrust: F64) -> F64 {
  step = thruster.thrust_step
  if step == 0.0 { return thrust }

  whole = ((thrust + slack * thruster.max_thrust) / step).floor() * step
  if thrust - whole > slack * thruster.max_thrust { whole } else { thrust }
}

// A share to the power of 1.5 is the share times its square root.
pub spec fn watts(thruster: Thruster, thrust: F64) -> F64 {
  thruster.rated_power * (thrust / thruster.max_thrust * (thrust / thruster.max_thrust).sqrt())
}

// An alarm is raised just when more than half a percent of what they can give is missing.
pub spec fn is_met_just_if_close(
  thrusters: [Thruster],
  readings: [Reading],
  report: Report,
) -> Bool {
  Effort { surge, sway, moment } = report.shortfall
  (report.push is :met)
      == (surge.hypot(sway) <= 0.005 * total_thrust(thrusters, readings, thrusters.size))
    and (report.turn is :met) == (moment.abs() <= 0.005 * moment_scale(thrusters, readings))
}

// What the first `count` thrusters can give together.
pub spec fn total_thrust(thrusters: [Thruster], readings: [Reading], count: Int) -> F64 {
  if not 0 < count <= min(thrusters.size, readings.size) { return 0.0 }

  total_thrust(thrusters, readings, count - 1)
    + usable_thrust(thrusters[count - 1], readings[count - 1])
}

// The greatest moment, but with the thrusters' levers counted as at least a micrometer on average.
pub spec fn moment_scale(thrusters: [Thruster], readings: [Reading]) -> F64 {
  count = thrusters.size
  max(total_moment(thrusters, readings, count), 1e-6 * total_thrust(thrusters, readings, count))
}

spec fn total_moment(thrusters: [Thruster], readings: [Reading], count: Int) -> F64 {
  if not 0 < count <= min(thrusters.size, readings.size) { return 0.0 }

  (thruster, reading) = (thrusters[count - 1], readings[count - 1])
  total_moment(thrusters, readings, count - 1)
    + usable_thrust(thruster, reading) * thruster.x.hypot(thruster.y)
}

spec fn usable_thrust(thruster: Thruster, reading: Reading) -> F64 {
  if is_readable(reading) { thrust_limit(thruster, reading) } else { 0.0 }
}
