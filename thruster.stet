// What one thruster can do in one tick. Every command is made here, by `Envelope.command`, so
// whatever the rest of the library proposes, a thruster's limits are kept.

part proofs/thruster

import vectors { vec2 }
import ./effort { Effort, direction_of, shorter_way }
import ./power
import ./rules

// A thruster that swivels all the way round, and pushes one way.
pub data Thruster {
  // Meters ahead of the point that moments are taken about.
  x: F64,
  // Meters to starboard of that point.
  y: F64,
  // Newtons.
  max_thrust: F64,
  // How fast its thrust can rise or fall, in newtons a second.
  ramp_speed: F64,
  // Radians a second.
  swivel_speed: F64,
  // How far its thrust reading may be off, in newtons, from 0 (exact) to `max_thrust`.
  thrust_error: F64 = 0.0,
  // How far its angle reading may be off, in radians, from 0 (exact) to 0.5.
  angle_error: F64 = 0.0,
  // The watts that it draws at `max_thrust`, from 0 to 1e12.
  rated_power: F64 = 0.0,
  // The switchboard that feeds it, from 0 to 7.
  switchboard: Int = 0,
  // The newtons in each step of its drive, or 0 if that takes any thrust. A step is from a
  // millionth to a 200th of `max_thrust`, and at most half of one tick's ramp.
  thrust_step: F64 = 0.0,
}

pub const switchboard_count = 8

pub type Switchboard = Int where 0 <= it < switchboard_count

// A weakened thruster may use only a share of its `max_thrust`, from 0 to 1. `failed` is first so
// that a reading which C has left zeroed doesn't pass for a healthy one.
pub type Health = failed | weakened(F64) | healthy

// A thruster's state at the start of a tick.
pub data Reading {
  // The way that it pushes the boat, in radians: 0 is ahead, and pi/2 is to starboard.
  angle: F64,
  // Newtons.
  thrust: F64,
  health: Health,
}

// Whether a thruster is in use, or why it was dropped.
pub type Status = failed | unreadable | working

// What a thruster should be doing by the end of a tick.
pub data Command {
  // Radians. It's in the same turn as the reading's angle, so it isn't wrapped into any one range.
  angle: F64,
  // Newtons.
  thrust: F64,
  status: Status,
}

// What the thrusters give together, given each one's command by its index.
pub inline fn produced_by(thrusters: [Thruster], command_of: pure fn(Size) -> Command) -> Effort {
  spec commands = range_list(0, thrusters.size).map(i => command_of(i))
  claim identical(result, rules.effort_of(thrusters, commands, thrusters.size))

  var total = Effort {}
  for i, thruster in thrusters {
    invariant identical(total, rules.effort_of(thrusters, commands, i))

    command = command_of(i)
    force = direction_of(command.angle) * command.thrust
    total = total.plus(Effort.of_force(vec2(thruster.x, thruster.y), force))
  }

  total
}

// These ranges are far wider than any vessel needs, and keep the arithmetic from overflowing.
pub fn Thruster.is_valid(self) -> Bool {
  @x.abs() <= 1e4
    and @y.abs() <= 1e4
    and 1e-3 <= @max_thrust <= 1e9
    and 0.0 < @ramp_speed <= 1e12
    and 0.0 < @swivel_speed <= 1e6
    and 0.0 <= @thrust_error <= @max_thrust
    and 0.0 <= @angle_error <= 0.5
    and 0.0 <= @rated_power <= 1e12
    and 0 <= @switchboard < switchboard_count
    and (@thrust_step == 0.0 or @max_thrust / 1e6 <= @thrust_step <= @max_thrust / 200.0)
}

// The odd digits let exactly half a ramp pass, however the product rounds.
const half_a_ramp = 0.5000000000005

// Rounding can take back almost a step of each tick's ramp, so it takes a ramp of two steps to be
// sure of getting anywhere.
pub fn Thruster.can_step_in(self, seconds: F64) -> Bool {
  @thrust_step == 0.0 or @thrust_step <= @ramp_speed * seconds * half_a_ramp
}

// The watts that it draws at a thrust.
pub fn Thruster.draw(self, thrust: F64) -> F64 {
  share = thrust / @max_thrust
  @rated_power * (share * share.sqrt())
}

// A thrust counts as on a step that it misses by this share of the greatest thrust. Otherwise
// floating point could keep a step out of reach, when a ramp or a limit is a whole number of them.
// rules.stet states it again, and its `whole_step_error` has to be more. The only other allowances
// that depend on it are the next one, and the two in proofs/thruster.stet.
const slack = 5e-13

// A step with the slack added is at most this many steps, since setup refuses any that's under a
// millionth of the greatest thrust.
pub const step_with_slack = 1.00001

pub fn Thruster.step_below(self, thrust: F64) -> F64 {
  if @thrust_step == 0.0 { return thrust }
  ((thrust + slack * @max_thrust) / @thrust_step).floor() * @thrust_step
}

pub fn Thruster.step_above(self, thrust: F64) -> F64 {
  if @thrust_step == 0.0 { return thrust }
  ((thrust - slack * @max_thrust) / @thrust_step).ceil() * @thrust_step
}

// An angle beyond this has too few digits left to measure a swing by.
const max_angle = 1e9

pub fn Reading.has_angle(self) -> Bool { @angle.abs() <= max_angle }

pub fn Reading.status(self) -> Status {
  if @health is :failed { return :failed }
  if @health is :weakened(share) and not 0.0 <= share <= 1.0 { return :unreadable }
  if @has_angle() and @thrust.is_finite() { :working } else { :unreadable }
}

// The most that it could give if it had time to ramp up.
pub fn Thruster.capacity(self, reading: Reading) -> F64 {
  if reading.status() is not :working { return 0.0 }
  if reading.health is :weakened(share) { share * @max_thrust } else { @max_thrust }
}

// What's kept about a thruster from one tick to the next. At setup, it counts as not working.
pub data Memory {
  // The last angle that could be read.
  read_angle: F64 = 0.0,
  command: Command = Command { angle: 0.0, thrust: 0.0, status: :unreadable },
}

// The last angle stands in for one that can't be read, so that no command holds a NaN.
pub fn Memory.angle_after(self, reading: Reading) -> F64 {
  if reading.has_angle() { reading.angle } else { @read_angle }
}

// How far a switchboard's budget lets its thrusts fall in one tick. A thruster's ramp floor is the
// least thrust that one tick's ramp down can reach, and its lowest step is the first from there up.
// - `within_ramp`: the budget covers its thrusters' lowest steps.
// - `to_step_below`: it covers their ramp floors, but not their lowest steps.
// - `any_distance`: it doesn't even cover their ramp floors.
pub type Cutback = within_ramp | to_step_below | any_distance

// The commands that a thruster can carry out within one tick.
pub data Envelope {
  status: Status,
  // Where the swing starts from.
  angle: F64,
  max_swing: F64 = 0.0,
  low_thrust: F64 = 0.0,
  high_thrust: F64 = 0.0,
  capacity: F64 = 0.0,
  cutback: Cutback = :within_ramp,
}

pub fn Thruster.envelope(self, reading: Reading, last: Memory, seconds: F64) -> Envelope {
  status = reading.status()
  if status is not :working { return Envelope { status, angle: last.angle_after(reading) } }

  capacity = @capacity(reading)
  (angle, thrust) = @starting_point(reading, last.command)
  ramp = @ramp_speed * seconds

  // A thruster that's above its capacity is cut back at once, however slowly it ramps.
  Envelope {
    status,
    angle,
    max_swing: @swivel_speed * seconds,
    low_thrust: limited(thrust - ramp, 0.0, capacity),
    high_thrust: limited(thrust + ramp, 0.0, capacity),
    capacity,
  }
}

// Returns the angle and the thrust that a tick's swing and ramp are measured from. That's the last
// command, as far as the reading bears it out. Starting from the reading would add its error again
// on every tick, and starting from the command alone would run away from a drive that lags.
fn Thruster.starting_point(self, reading: Reading, last: Command) -> (F64, F64) {
  thrust = max(reading.thrust, 0.0)
  if last.status is not :working { return (reading.angle, thrust) }

  commanded = reading.angle + shorter_way(reading.angle, last.angle)
  angle = limited(commanded, reading.angle - @angle_error, reading.angle + @angle_error)
  (angle, min(last.thrust, thrust + @thrust_error))
}

pub fn Envelope.with_cutback(self, cutback: Cutback) -> Envelope {
  Envelope { ..self, cutback, low_thrust: if cutback is :any_distance { 0.0 } else { @low_thrust } }
}

// The least whole step that it holds, or if it holds none, the step below.
pub fn Envelope.lowest_step(self, thruster: Thruster) -> F64 {
  inside = at_least(thruster.step_above(@low_thrust), @low_thrust)
  if inside <= @high_thrust { inside } else { @step_below_ramp(thruster) }
}

fn Envelope.step_below_ramp(self, thruster: Thruster) -> F64 {
  below = thruster.step_below(@low_thrust)
  if @low_thrust - below > slack * thruster.max_thrust { below } else { @low_thrust }
}

// Moves its ends to the least and the greatest whole steps that may be commanded.
pub fn Envelope.in_steps(self, thruster: Thruster) -> Envelope {
  low_thrust = if @cutback is :to_step_below {
    @step_below_ramp(thruster)
  } else {
    @lowest_step(thruster)
  }

  high_thrust = at_least(at_most(thruster.step_below(@high_thrust), @high_thrust), low_thrust)
  Envelope { ..self, low_thrust, high_thrust }
}

// The commands that it could carry out if it had as long as it needed.
pub fn Envelope.given_time(self) -> Envelope {
  Envelope {
    status: @status,
    angle: @angle,
    max_swing: F64.infinity(),
    high_thrust: @capacity,
    capacity: @capacity,
  }
}

// Returns the command that's nearest to a proposed swing and thrust.
pub fn Envelope.command(self, swing: F64, thrust: F64) -> Command {
  claim @allows(result)

  Command {
    angle: limited(@angle + swing, @angle - @max_swing, @angle + @max_swing),
    thrust: @nearest_thrust(thrust),
    status: @status,
  }
}

// Returns the command that would leave a thruster as it is, as far as it can be.
pub fn Envelope.holding(self, last: Memory) -> Command { @command(0.0, last.command.thrust) }

pub fn Envelope.nearest_thrust(self, thrust: F64) -> F64 {
  limited(thrust, @low_thrust, @high_thrust)
}

pub spec fn Envelope.allows(self, command: Command) -> Bool {
  (least_angle, most_angle) = (@angle - @max_swing, @angle + @max_swing)
  command.status == @status
    and (if least_angle <= most_angle { least_angle <= command.angle <= most_angle })
    and (if @low_thrust <= @high_thrust { @allows_thrust(command.thrust) })
}

pub spec fn Envelope.allows_thrust(self, thrust: F64) -> Bool {
  @low_thrust <= thrust <= @high_thrust
}

pub spec fn Envelope.allows_step(self, thruster: Thruster, thrust: F64) -> Bool {
  @in_steps(thruster).allows_thrust(thrust) and rules.is_whole_steps(thruster, thrust)
}

// Whether its thrusts are in order, and are ones that the thruster has.
pub spec fn Envelope.fits(self, thruster: Thruster) -> Bool {
  0.0 <= @low_thrust <= @high_thrust <= @capacity <= thruster.max_thrust
}

// Unlike `clamp`, this keeps even a NaN within the limits.
fn limited(value: F64, low: F64, high: F64) -> F64 {
  if value > high { high } else if value >= low { value } else { low }
}

// Unlike `max` and `min`, these never trade a zero for a negative zero.
fn at_least(value: F64, least: F64) -> F64 {
  if value > least { value } else { least }
}

fn at_most(value: F64, most: F64) -> F64 {
  if value < most { value } else { most }
}
