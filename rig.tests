// A test bench. It checks the rules about limits, failures and the report on every tick of every
// test, with arithmetic of its own.

import random
import ./effort { Effort }
import ./report { Outcome, Report }
import ./thrust { Propulsion }
import ./thruster { Command, Reading, Thruster }

// How the thrusters are driven and read. By default they do just what they're told.
pub data Drive {
  tick_seconds: F64 = 0.1,
  // The share of each commanded change that really happens.
  response: F64 = 1.0,
  // The most that a reading is off by, as a share of one tick's swing or ramp.
  noise: F64 = 0.0,
  // Whether an angle is read as between -pi and pi, however many turns it has made.
  wraps: Bool = false,
}

// A budget that's meant to just cover some thrusts is multiplied by this. At an exact tie, the
// bench's sums and the library's could disagree on whether it does.
pub const just_over = 1.0 + 1e-14

data SensorError { angle: F64 = 0.0, thrust: F64 = 0.0 }

pub type Rig {
  pub thrusters: List<Thruster>,
  pub drive: Drive,
  pub propulsion: Propulsion,
  pub readings: List<Reading>,
  // What the last tick commanded.
  pub commands: List<Command>,
  pub readonly budgets: List<F64> = List.filled(8, F64.infinity()),
  errors: List<SensorError>,
  rng: random.Rng,
}

// The thrusters begin at rest, pointing ahead.
pub fn Rig.new(thrusters: [Thruster], drive: Drive = Drive {}) -> Rig {
  Rig {
    thrusters,
    drive,
    propulsion: Propulsion.new(thrusters, drive.tick_seconds),
    readings: thrusters.map(_ => Reading { angle: 0.0, thrust: 0.0, health: :healthy }),
    commands: blank_commands(thrusters.size),
    errors: thrusters.map(_ => SensorError {}),
    rng: random.new(0),
  }
}

pub fn Rig.set_budget(edit self, switchboard: Int, watts: F64) {
  @propulsion.set_budget(switchboard, watts)
  @budgets[switchboard] = watts
}

pub fn blank_commands(count: Size) -> List<Command> {
  List.filled(count, Command { angle: 0.0, thrust: 0.0, status: :failed })
}

pub fn Rig.capacity_of(self, i: Size) -> F64 {
  match @readings[i].health {
    :failed => 0.0
    :weakened(share) => share * @thrusters[i].max_thrust
    :healthy => @thrusters[i].max_thrust
  }
}

pub fn Rig.capacity(self) -> F64 {
  var total = 0.0
  for i in 0..@thrusters.size { total += @capacity_of(i) }
  total
}

// Each thruster turns the boat hardest by pushing at right angles to its lever.
pub fn Rig.greatest_moment(self) -> F64 {
  var total = 0.0
  for i, thruster in @thrusters { total += @capacity_of(i) * thruster.x.hypot(thruster.y) }
  total
}

fn Rig.keeps_working(self, i: Size) -> Bool {
  @commands[i].status is :working and @readings[i].health is not :failed
}

// What the next tick's ramp is measured from.
pub fn Rig.starting_thrust(self, i: Size) -> F64 {
  thrust = max(@readings[i].thrust, 0.0)
  if not @keeps_working(i) { return thrust }
  min(@commands[i].thrust, thrust + @thrusters[i].thrust_error)
}

// What the next tick's swing is measured from.
pub fn Rig.starting_angle(self, i: Size) -> F64 {
  (angle, error) = (@readings[i].angle, @thrusters[i].angle_error)
  if not @keeps_working(i) { return angle }
  angle + wrapped(@commands[i].angle - angle).clamp(-error, error)
}

// The least thrust that the next tick's ramp down can reach.
fn Rig.ramped_down(self, i: Size) -> F64 {
  ramp = @thrusters[i].ramp_speed * @drive.tick_seconds
  (@starting_thrust(i) - ramp).clamp(0.0, @capacity_of(i))
}

// The least thrust that the next tick may command, which is none if a ramp down won't be enough.
pub fn Rig.least_thrust(self, i: Size) -> F64 {
  board = @thrusters[i].switchboard
  if @budgets[board].is_finite() and @draw_at(board, j => @ramped_down(j)) > @budgets[board] {
    return 0.0
  }

  @ramped_down(i)
}

// A command is a whole number of steps. It's below its least thrust only where no step fits its
// limit, its ramp and its budget, and then by less than a step.
fn Rig.expect_whole_steps(self, commands: [Command]) {
  for i, thruster in @thrusters {
    (thrust, step, board) = (commands[i].thrust, thruster.thrust_step, thruster.switchboard)
    if step > 0.0 { expect thrust.is_near((thrust / step).round() * step, 1e-6) }
    if thrust >= @least_thrust(i) - 1e-6 { continue }

    expect thrust + step > @least_thrust(i)
    if thrust + step > @capacity_of(i) { continue }

    expect @draw_at(board, j => @lowest_step(j)) > @budgets[board]
    expect @draw_at(board, j => if j == i { thrust + step } else { commands[j].thrust })
      > @budgets[board]
  }
}

// The least whole step that a ramp down can reach, or the last one within the thruster's limit.
fn Rig.lowest_step(self, i: Size) -> F64 {
  (least, step) = (@least_thrust(i), @thrusters[i].thrust_step)
  if step == 0.0 { return least }
  min(((least - 1e-6) / step).ceil().abs(), ((@capacity_of(i) + 1e-6) / step).floor()) * step
}

pub fn Rig.tick(edit self, request: Effort) -> Report {
  var commands = blank_commands(@thrusters.size), surge = 0.0, sway = 0.0, moment = 0.0
  report = @propulsion.tick(request, @readings, edit commands)
  @expect_whole_steps(commands)

  for i, command in commands {
    (thruster, capacity) = (@thrusters[i], @capacity_of(i))
    (thrust, ramp) = (@starting_thrust(i), thruster.ramp_speed * @drive.tick_seconds + 1e-6)
    swing = thruster.swivel_speed * @drive.tick_seconds + 1e-12
    expect command.angle.is_near(@starting_angle(i), swing)
    expect 0.0 <= command.thrust <= capacity
    expect command.thrust <= thrust + ramp
    expect (command.status == :working) == (@readings[i].health != :failed)

    surge += command.thrust * command.angle.cos()
    sway += command.thrust * command.angle.sin()
    moment += command.thrust * (thruster.x * command.angle.sin() - thruster.y * command.angle.cos())
    @carry_out(i, command)
  }

  expect is_close(report.delivered, Effort { surge, sway, moment }, 1e-6)
  is_readable = [request.surge, request.sway, request.moment].all(part => part.abs() <= 1e18)
  expect report.is_request_unreadable == not is_readable
  asked = if is_readable { request } else { Effort {} }
  expect is_close(report.delivered.plus(report.shortfall), asked, 1e-6 + 1e-12 * asked.push())

  // An alarm is raised just when more than half a percent of what they can give is missing.
  expect (report.push == :met) == (report.shortfall.push() <= 0.005 * @capacity())
  if @greatest_moment() > 1.0 {
    expect (report.turn == :met) == (report.shortfall.moment.abs() <= 0.005 * @greatest_moment())
  }

  for board, draw in report.draws {
    drawn = @draw_at(board, i => commands[i].thrust)
    expect draw.is_near(drawn, 1e-12 * draw) and max(draw, drawn) <= @budgets[board]
  }

  @commands = commands
  report
}

// What a switchboard's thrusters would draw at some thrusts.
pub fn Rig.draw_at(self, board: Int, thrust_of: fn(Size) -> F64) -> F64 {
  var total = 0.0
  for i, thruster in @thrusters {
    if thruster.switchboard == board and thruster.rated_power > 0.0 {
      total += thruster.rated_power * (thrust_of(i) / thruster.max_thrust).pow(1.5)
    }
  }

  total
}

// Moves a thruster toward its command, and reads it again.
fn Rig.carry_out(edit self, i: Size, command: Command) {
  // As on the simulated ferry, a dropped thruster isn't steered. Its command is its reading, so it
  // would wander with its sensor's noise.
  (thruster, lag) = (@thrusters[i], 1.0 - @drive.response)
  steering_lag = if command.status is :working { lag } else { 1.0 }
  (reading, error) = (@readings[i], @errors[i])
  angle = command.angle + steering_lag * (reading.angle - error.angle - command.angle)
  thrust = command.thrust + lag * (reading.thrust - error.thrust - command.thrust)

  noise = @drive.noise * @drive.tick_seconds
  @errors[i] = SensorError {
    angle: spread(edit @rng, noise * thruster.swivel_speed),
    thrust: spread(edit @rng, noise * thruster.ramp_speed),
  }

  @readings[i].angle = (if @drive.wraps { wrapped(angle) } else { angle }) + @errors[i].angle
  @readings[i].thrust = thrust + @errors[i].thrust
}

pub fn wrapped(angle: F64) -> F64 { angle.sin().atan2(angle.cos()) }

pub fn Rig.ticks_in(self, seconds: Int) -> Int {
  (F64(seconds) / @drive.tick_seconds).round().to_int() else panic("a tick has a length")
}

// Holds the stick still, and returns the last report.
pub fn Rig.hold(edit self, request: Effort, seconds: Int = 30) -> Report {
  for _ in 1..@ticks_in(seconds) { _ = @tick(request) }
  @tick(request)
}

// Holds the stick until the thrusters are still, and returns each tick's report. With noisy sensors
// they never are.
pub fn Rig.settle(edit self, request: Effort) -> List<Report> {
  var reports = List<Report>()
  for _ in 0..@ticks_in(600) {
    before = copy @readings
    reports.push(@tick(request))
    if @is_still_at(before) { return reports }
  }

  panic("the thrusters never settled")
}

fn Rig.is_still_at(self, before: [Reading]) -> Bool {
  for i, reading in @readings {
    if wrapped(reading.angle - before[i].angle).abs() > 1e-7 { return false }
    if not reading.thrust.is_near(before[i].thrust, 0.01) { return false }
  }

  true
}

// `outcomes` are what each tick said of a request that was held until the thrusters were still.
pub fn expect_true_forecasts(outcomes: [Outcome]) {
  last = outcomes[outcomes.size - 1]
  expect last != :catching_up
  expect not outcomes.has(if last == :met { :given_up } else { :catching_up })
}

// Rescales a moment that's meant for a lever of 30 meters, to suit the thrusters that still work.
pub fn Rig.fitted(self, request: Effort) -> Effort {
  Effort { ..request, moment: request.moment / 30.0 * @greatest_moment() / @capacity() }
}

// A moment is compared as a force at 30 meters.
pub fn is_close(a: Effort, b: Effort, newtons: F64) -> Bool {
  a.minus(b).push() <= newtons and a.moment.is_near(b.moment, 30.0 * newtons)
}

// How much of an effort's push is in a request's direction.
pub fn push_toward(request: Effort, given: Effort) -> F64 {
  (given.surge * request.surge + given.sway * request.sway) / request.push()
}

pub fn spread(edit rng: random.Rng, size: F64) -> F64 { (2.0 * rng.float() - 1.0) * size }
