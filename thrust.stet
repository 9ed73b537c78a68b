// Turns a captain's requested push and turn into commands for swiveling thrusters.
//
// Each tick first decides how far to swing each thruster. With those angles fixed, it then finds
// the thrusts that come nearest to the request, and takes them to their drives' steps.

part proofs/thrust

import vectors { vec2 }
import ./effort { Effort, Scale, direction_of, least_lever }
import ./goal { Plan }
import ./heading
import ./nudges
import ./power { Watts }
import ./report { Report }
import ./rules
import ./solver { Part }
import ./steering { Steering }
import ./steps
import ./thruster {
  Command, Envelope, Memory, Reading, Thruster, ends_are_ramped, envelope_is_in_range,
  safe_within_envelope, switchboard_count,
}

// `bad_thruster` has the index of the first one that's out of range.
pub type SetupProblem = no_thrusters | bad_thruster(Size) | bad_tick_length

// `wrong_count` means that there wasn't one reading and one command for each thruster.
pub type TickProblem = | wrong_count

// `bad_switchboard` is one outside 0 to 7, and `bad_budget` is NaN or negative.
pub type BudgetProblem = bad_switchboard | bad_budget

pub type Propulsion {
  thrusters: List<Thruster>,
  tick_seconds: F64,
  budgets: Watts,
  steering: Steering,
  memories: List<Memory>,

  // A tick works in these, so that it never allocates.
  envelopes: List<Envelope>,
  settled_envelopes: List<Envelope>,
  swings: List<F64>,
  parts: List<Part>,
}
  where memories.size == thrusters.size
    and envelopes.size == thrusters.size
    and settled_envelopes.size == thrusters.size
    and swings.size == thrusters.size
    and parts.size == thrusters.size
    and steering.aims.size == thrusters.size
  claim every thruster in @thrusters { rules.is_valid(thruster) }
  claim 0.0 < @tick_seconds <= 3600.0
  claim every memory in @memories { rules.is_in_range(memory) }
  claim every budget in @budgets { budget >= 0.0 }

// `tick_seconds` is the time from one call of `tick` to the next.
export fn Propulsion.new(thrusters: [Thruster], tick_seconds: F64) -> Propulsion
    fails SetupProblem {
  claim succeeds
    == (thrusters.size > 0
      and (every thruster in thrusters { rules.is_valid(thruster) })
      and (every thruster in thrusters {
        rules.has_step_within_half_a_ramp(thruster, tick_seconds)
      })
      and 0.0 < tick_seconds <= 3600.0)

  claim if succeeds {
    identical(result.thrusters, thrusters) and result.tick_seconds == tick_seconds
  }

  claim if succeeds {
    every memory in result.memories { rules.is_blank(memory) }
  }

  claim if succeeds {
    every budget in result.budgets { budget == F64.infinity() }
  }

  if thrusters.is_empty() { fail :no_thrusters }

  // A bad tick has no ramp to measure a step against.
  is_bad_tick = not 0.0 < tick_seconds <= 3600.0
  first_bad = thrusters.find_where(each => {
    not (each.is_valid() and (is_bad_tick or each.can_step_in(tick_seconds)))
  })

  if first_bad is some(i) { fail :bad_thruster(i) }
  if is_bad_tick { fail :bad_tick_length }

  envelopes = List.filled(thrusters.size, Envelope { status: :unreadable, angle: 0.0 })
  Propulsion {
    thrusters,
    tick_seconds,
    budgets: power.unlimited,
    steering: Steering.new(thrusters.size),
    memories: List.filled(thrusters.size, Memory {}),
    envelopes,
    settled_envelopes: envelopes,
    swings: List.filled(thrusters.size, 0.0),
    parts: thrusters.map(each => Part { position: vec2(each.x, each.y) }),
  }
}

// Sets the watts that a switchboard's thrusters may draw together, from zero to infinity. It holds
// from the next tick until it's replaced, and is infinite after setup. A call that fails changes
// nothing.
export fn Propulsion.set_budget(edit self, switchboard: Int, watts: F64) fails BudgetProblem {
  claim never panics
  claim never allocates
  claim succeeds == (0 <= switchboard <= 7 and watts >= 0.0)
  claim identical(self, Propulsion { ..old self, budgets: @budgets })
  claim every board, budget in @budgets {
    identical(budget, if succeeds and board == switchboard { watts } else { (old @budgets)[board] })
  }

  if not 0 <= switchboard < switchboard_count { fail :bad_switchboard }
  if not watts >= 0.0 { fail :bad_budget }
  @budgets[switchboard] = watts
}

// Fills `commands` with what each thruster should be doing by the next tick. Readings and commands
// are in the order that the thrusters had at setup. A request with any part NaN or beyond 1e18
// counts as a centered stick, and the report says so. A call that fails changes nothing.
export fn Propulsion.tick(
  edit self,
  request: Effort,
  readings: [Reading],
  edit commands: [Command],
) -> Report fails TickProblem {
  claim never panics
  claim never allocates
  claim never frees
  claim terminates

  // Nothing that a request or a reading holds can keep the thrusters from getting their commands.
  claim succeeds == (readings.size == @thrusters.size and commands.size == @thrusters.size)

  claim if fails {
    identical(self, old self) and identical(commands, old commands)
  }

  claim identical(@thrusters, old @thrusters) and @tick_seconds == old @tick_seconds
  claim identical(@budgets, old @budgets)

  claim if succeeds {
    every i, memory in @memories {
      identical(memory, rules.memory_after((old @memories)[i], readings[i], commands[i]))
    }
  }

  spec cutbacks =
    rules.all_cutbacks(old @thrusters, readings, old @memories, old @tick_seconds, old @budgets)
  claim if succeeds {
    every i, command in commands {
      last = (old @memories)[i]
      rules.is_safe(@thrusters[i], readings[i], last, command, @tick_seconds, cutbacks[i])
    }
  }

  claim if succeeds {
    every i, command in commands { rules.is_whole_steps(@thrusters[i], command.thrust) }
  }

  claim if succeeds {
    result.is_request_unreadable == not rules.is_readable_request(request)
  }

  spec asked = if rules.is_readable_request(request) { request } else { Effort {} }
  claim if succeeds {
    identical(result.delivered, rules.effort_of(@thrusters, commands, commands.size))
      and identical(result.shortfall.surge, asked.surge - result.delivered.surge)
      and identical(result.shortfall.sway, asked.sway - result.delivered.sway)
      and identical(result.shortfall.moment, asked.moment - result.delivered.moment)
  }

  claim if succeeds { rules.is_met_just_if_close(@thrusters, readings, result) }

  claim if succeeds {
    every board, draw in result.draws {
      identical(draw, rules.draw_of(@thrusters, rules.thrusts_of(commands), board))
        and draw <= @budgets[board]
    }
  }

  if readings.size != @thrusters.size or commands.size != @thrusters.size { fail :wrong_count }

  is_request_unreadable = not is_in_range(request)
  wanted = if is_request_unreadable { Effort {} } else { request }

  find_envelopes(edit @envelopes, @thrusters, readings, @memories, @tick_seconds, @budgets)
  scale = scale_of(@thrusters, readings)
  is_short_of_power = power.is_short(edit @parts, @thrusters, @envelopes, @budgets, wanted, scale)

  (plan, forecast) = @plan(edit commands, wanted, scale)
  is_near = @ease_toward(edit commands, plan, scale)
  heading.pace_swings(edit @swings, edit @parts, @envelopes, plan.goal, plan.effort, scale)

  push(
    edit commands,
    edit @parts,
    @thrusters,
    @envelopes,
    edit @swings,
    @budgets,
    plan,
    is_near,
    scale,
  )
  draws = steps.keep_whole(edit commands, @envelopes, @thrusters, @swings, @budgets)
  prove every i, command in commands {
    rules.is_safe(@thrusters[i], readings[i], @memories[i], command, @tick_seconds, cutbacks[i])
  } by {
    safe_within_envelope(
      @thrusters[i],
      readings[i],
      @memories[i],
      command,
      @tick_seconds,
      cutbacks[i],
    )
  }

  remember(edit @memories, readings, commands)
  delivered = produced_by(@thrusters, commands)
  Report.new(wanted, delivered, forecast, scale, is_request_unreadable, draws, is_short_of_power)
}

// Aims the thrusters. Returns the plan, and what they'll give in whole steps once they've swung and
// ramped. It works in `commands`.
fn Propulsion.plan(
  edit self,
  edit commands: [Command],
  request: Effort,
  scale: Scale,
) -> (Plan, Effort) {
  require commands.size == @thrusters.size

  plan = @aim(request, scale, 0.0)
  if not steps.are_used(@thrusters) { return (plan, plan.effort) }

  settled = @settled_effort(edit commands, plan, scale)
  is_lost_to_rounding = steering.is_within_a_nudge(plan.effort, plan.goal, scale)
    and not steering.is_within_a_nudge(settled, plan.goal, scale)
  if not is_lost_to_rounding { return (plan, settled) }

  // Up to a nudge may have been given up for calm, and that has to leave room for the rounding.
  closer = @aim(request, scale, steps.greatest_cost(@thrusters, @envelopes))
  (closer, @settled_effort(edit commands, closer, scale))
}

// Sets each swing to the whole way to its thruster's aim.
fn Propulsion.aim(edit self, request: Effort, scale: Scale, reserve: F64) -> Plan {
  power.supply(edit @parts, @thrusters, @envelopes, @budgets)
  plan = @steering.aim(edit @parts, @envelopes, request, scale, reserve)
  for i, edit swing in @swings { swing = @steering.aims[i].swing_from(@envelopes[i].angle) }
  plan
}

// Returns what they'll give in whole steps, once they've swung and ramped. The plan's own loads
// can't just be rounded, since the thrusts are shared out afresh at their angles. It works in
// `commands`.
fn Propulsion.settled_effort(
  edit self,
  edit commands: [Command],
  plan: Plan,
  scale: Scale,
) -> Effort {
  require commands.size == @thrusters.size

  for i, edit envelope in @settled_envelopes { envelope = @envelopes[i].given_time() }
  push(
    edit commands,
    edit @parts,
    @thrusters,
    @settled_envelopes,
    edit @swings,
    @budgets,
    plan,
    false,
    scale,
  )
  produced_by(@thrusters, commands)
}

// If the plan is near to what the thrusters give now, this has them swing in step, and returns
// true. It works in `commands`.
fn Propulsion.ease_toward(edit self, edit commands: [Command], plan: Plan, scale: Scale) -> Bool {
  require commands.size == @thrusters.size

  for i, edit command in commands {
    command = @envelopes[i].command(0.0, @memories[i].command.thrust)
  }

  if not nudges.is_near(produced_by(@thrusters, commands), plan, scale) { return false }

  nudges.swing_in_step(edit @swings, @envelopes, commands, @steering.aims)
  true
}

fn is_in_range(request: Effort) -> Bool {
  request.surge.abs() <= 1e18 and request.sway.abs() <= 1e18 and request.moment.abs() <= 1e18
}

fn find_envelopes(
  edit envelopes: [Envelope],
  thrusters: [Thruster],
  readings: [Reading],
  memories: [Memory],
  seconds: F64,
  budgets: Watts,
) {
  require thrusters.size == envelopes.size, readings.size == envelopes.size
  require memories.size == envelopes.size
  proved require every thruster in thrusters { rules.is_valid(thruster) }
  proved require every memory in memories { rules.is_in_range(memory) }
  proved require 0.0 < seconds <= 3600.0 and every budget in budgets { budget >= 0.0 }

  spec cutbacks = rules.all_cutbacks(thrusters, readings, memories, seconds, budgets)
  claim every i, envelope in envelopes {
    uncut = thrusters[i].envelope(readings[i], memories[i], seconds)
    identical(envelope, uncut.with_cutback(cutbacks[i]))
  }

  claim every i, envelope in envelopes { envelope.is_in_range(thrusters[i]) }
  claim every board in 0..switchboard_count {
    rules.covers(budgets, thrusters, power.fallbacks_of(envelopes, thrusters), board)
  }

  for i, edit envelope in envelopes {
    envelope = thrusters[i].envelope(readings[i], memories[i], seconds)
  }

  proof envelopes_match_the_rules(envelopes, thrusters, readings, memories, seconds)
  power.decide_cutbacks(edit envelopes, thrusters, budgets)
}

const max_tie_breaks = 20

// Fills `commands` with these swings, and with the thrusts that then come nearest to the request.
fn push(
  edit commands: [Command],
  edit parts: [Part],
  thrusters: [Thruster],
  envelopes: [Envelope],
  edit swings: [F64],
  budgets: Watts,
  plan: Plan,
  is_plan_near: Bool,
  scale: Scale,
) {
  require parts.size == commands.size, thrusters.size == commands.size
  require envelopes.size == commands.size, swings.size == commands.size

  for i, edit part in parts { part = heading.after_swing(part, envelopes[i], swings[i]) }
  nudges.share_out(edit parts, plan, is_plan_near, scale)
  write_commands(edit commands, envelopes, swings, parts)
  if not steps.are_used(thrusters) { return }

  if steps.make_room(edit parts, commands, thrusters, envelopes, budgets) {
    nudges.share_out(edit parts, plan, is_plan_near, scale)
    write_commands(edit commands, envelopes, swings, parts)
  }

  steps.round_thrusts(edit commands, thrusters, envelopes, budgets)

  // Whole steps can miss by exactly what `met` allows, and then a sine's last digit would raise the
  // alarm on some ticks and not others. A trillionth of a radian more gives it another digit.
  for _ in 0..max_tie_breaks {
    if not report.is_barely_unmet(plan.goal, produced_by(thrusters, commands), scale) { break }

    for i, edit command in commands {
      if command.thrust > 0.0 { swings[i] += 1e-12 }
      command.angle = envelopes[i].command(swings[i], 0.0).angle
    }
  }
}

fn write_commands(edit commands: [Command], envelopes: [Envelope], swings: [F64], parts: [Part]) {
  require envelopes.size == commands.size, swings.size == commands.size, parts.size == commands.size

  for i, edit command in commands { command = envelopes[i].command(swings[i], parts[i].thrust()) }
}

fn remember(edit memories: [Memory], readings: [Reading], commands: [Command]) {
  require readings.size == memories.size, commands.size == memories.size
  claim every i, memory in memories {
    identical(memory, rules.memory_after((old memories)[i], readings[i], commands[i]))
  }

  for i, edit memory in memories {
    memory = Memory { read_angle: memory.angle_after(readings[i]), command: commands[i] }
  }
}

fn scale_of(thrusters: [Thruster], readings: [Reading]) -> Scale {
  require readings.size == thrusters.size
  claim identical(result.capacity, rules.total_thrust(thrusters, readings, thrusters.size))
  claim identical(result.moment, rules.moment_scale(thrusters, readings))

  var capacity = 0.0, moment = 0.0
  for i, thruster in thrusters {
    thrust = thruster.capacity(readings[i])
    capacity += thrust
    moment += thrust * thruster.x.hypot(thruster.y)
  }

  Scale { capacity, moment: max(moment, least_lever * capacity) }
}

fn produced_by(thrusters: [Thruster], commands: [Command]) -> Effort {
  require commands.size == thrusters.size
  claim identical(result, rules.effort_of(thrusters, commands, commands.size))

  var total = Effort {}
  for i, command in commands {
    force = direction_of(command.angle) * command.thrust
    total = total.plus(Effort.of_force(vec2(thrusters[i].x, thrusters[i].y), force))
  }

  total
}
