// Turns a captain's requested push and turn into commands for swiveling thrusters.
//
// Each tick first decides how far to swing each thruster. With those angles fixed, it then finds
// the thrusts that come nearest to the request, and takes them to their drives' steps.

part proofs/thrust

import vectors { vec2 }
import ./draft { Draft }
import ./effort { Effort, Scale, least_lever }
import ./goal { Plan }
import ./heading
import ./nudges
import ./power { Watts }
import ./report { Report }
import ./rules
import ./solver { Part }
import ./steering { Steering }
import ./steps
import ./thruster {
  Command, Cutback, Envelope, Memory, Reading, Thruster, envelope_matches_the_rules, envelope_fits,
  produced_by, safe_within_envelope, switchboard_count,
}

// `bad_thruster` has the index of the first one that's out of range.
pub type SetupProblem = no_thrusters | bad_thruster(Size) | bad_tick_length

// `wrong_count` means that there wasn't one reading and one command for each thruster.
pub type TickProblem = | wrong_count

// `bad_switchboard` is one outside 0 to 7, and `bad_budget` is NaN or negative.
pub type BudgetProblem = bad_switchboard | bad_budget

pub type Propulsion {
  thrusters: List<Thruster>,
  tick_seconds: F64,
  budgets: Watts,
  steering: Steering,
  memories: List<Memory>,

  // A tick works in these, so that it never allocates. It drafts its commands in `next`, and in
  // `settled` it drafts what they'll be once the thrusters have swung and ramped.
  next: Draft,
  settled: Draft,
  parts: List<Part>,
}
  where memories.size == thrusters.size
    and next.envelopes.size == thrusters.size
    and settled.envelopes.size == thrusters.size
    and parts.size == thrusters.size
    and steering.aims.size == thrusters.size
  claim every thruster in @thrusters { rules.is_valid(thruster) }
  claim 0.0 < @tick_seconds <= 3600.0
  claim every memory in @memories { rules.is_valid_memory(memory) }
  claim every budget in @budgets { budget >= 0.0 }
  claim every i, envelope in @next.envelopes { envelope.fits(@thrusters[i]) }

// `tick_seconds` is the time from one call of `tick` to the next.
export fn Propulsion.new(thrusters: [Thruster], tick_seconds: F64) -> Propulsion
    fails SetupProblem {
  claim succeeds
    == (thrusters.size > 0
      and (every thruster in thrusters { rules.is_valid(thruster) })
      and (every thruster in thrusters {
        rules.has_step_within_half_a_ramp(thruster, tick_seconds)
      })
      and 0.0 < tick_seconds <= 3600.0)

  claim if succeeds {
    identical(result.thrusters, thrusters) and result.tick_seconds == tick_seconds
  }

  claim if succeeds {
    every memory in result.memories { rules.is_blank(memory) }
  }

  claim if succeeds {
    every budget in result.budgets { budget == F64.infinity() }
  }

  if thrusters.is_empty() { fail :no_thrusters }

  // A bad tick has no ramp to measure a step against.
  is_bad_tick = not 0.0 < tick_seconds <= 3600.0
  first_bad = thrusters.find_where(each => {
    not (each.is_valid() and (is_bad_tick or each.can_step_in(tick_seconds)))
  })

  if first_bad is some(i) { fail :bad_thruster(i) }
  if is_bad_tick { fail :bad_tick_length }

  Propulsion {
    thrusters,
    tick_seconds,
    budgets: power.unlimited,
    steering: Steering.new(thrusters.size),
    memories: List.filled(thrusters.size, Memory {}),
    next: Draft.new(thrusters.size),
    settled: Draft.new(thrusters.size),
    parts: thrusters.map(each => Part { position: vec2(each.x, each.y) }),
  }
}

// Sets the watts that a switchboard's thrusters may draw together, from zero to infinity. It holds
// from the next tick until it's replaced, and is infinite after setup. A call that fails changes
// nothing.
export fn Propulsion.set_budget(edit self, switchboard: Int, watts: F64) fails BudgetProblem {
  claim never panics
  claim never allocates
  claim succeeds == (0 <= switchboard <= 7 and watts >= 0.0)
  claim identical(self, Propulsion { ..old self, budgets: @budgets })
  claim every board, budget in @budgets {
    identical(budget, if succeeds and board == switchboard { watts } else { (old @budgets)[board] })
  }

  if not 0 <= switchboard < switchboard_count { fail :bad_switchboard }
  if not watts >= 0.0 { fail :bad_budget }
  @budgets[switchboard] = watts
}

// Fills `commands` with what each thruster should be doing by the next tick. Readings and commands
// are in the order that the thrusters had at setup. A request with any part NaN or beyond 1e18
// counts as a centered stick, and the report says so. A call that fails changes nothing.
export fn Propulsion.tick(
  edit self,
  request: Effort,
  readings: [Reading],
  edit commands: [Command],
) -> Report fails TickProblem {
  claim never panics
  claim never allocates
  claim never frees
  claim terminates

  // Nothing that a request or a reading holds can keep the thrusters from getting their commands.
  claim succeeds == (readings.size == @thrusters.size and commands.size == @thrusters.size)

  claim if fails {
    identical(self, old self) and identical(commands, old commands)
  }

  claim identical(@thrusters, old @thrusters) and @tick_seconds == old @tick_seconds
  claim identical(@budgets, old @budgets)

  claim if succeeds {
    every i, memory in @memories {
      identical(memory, rules.memory_after((old @memories)[i], readings[i], commands[i]))
    }
  }

  spec cutbacks =
    rules.all_cutbacks(old @thrusters, readings, old @memories, old @tick_seconds, old @budgets)
  claim if succeeds {
    every i, command in commands {
      last = (old @memories)[i]
      rules.is_safe(@thrusters[i], readings[i], last, command, @tick_seconds, cutbacks[i])
    }
  } by {
    safe_within_envelopes(@thrusters, readings, old @memories, @tick_seconds, cutbacks, commands)
  }

  claim if succeeds {
    every i, command in commands { rules.is_whole_steps(@thrusters[i], command.thrust) }
  }

  claim if succeeds {
    result.is_request_unreadable == not rules.is_readable_request(request)
  }

  spec asked = if rules.is_readable_request(request) { request } else { Effort {} }
  claim if succeeds {
    identical(result.delivered, rules.effort_of(@thrusters, commands, commands.size))
      and identical(result.shortfall.surge, asked.surge - result.delivered.surge)
      and identical(result.shortfall.sway, asked.sway - result.delivered.sway)
      and identical(result.shortfall.moment, asked.moment - result.delivered.moment)
  }

  claim if succeeds { rules.is_met_just_if_close(@thrusters, readings, result) }

  claim if succeeds {
    every board, draw in result.draws {
      identical(draw, rules.draw_of(@thrusters, rules.thrusts_of(commands), board))
        and draw <= @budgets[board]
    }
  }

  if readings.size != @thrusters.size or commands.size != @thrusters.size { fail :wrong_count }

  is_request_unreadable = not is_readable(request)
  wanted = if is_request_unreadable { Effort {} } else { request }
  scale = scale_of(@thrusters, readings)

  // These are the stages that README.md describes.
  find_limits(edit @next.envelopes, @thrusters, readings, @memories, @tick_seconds, @budgets)
  (plan, forecast) = @plan(wanted, scale)
  @swing(plan, scale)
  @next.share_out(edit @parts, @thrusters, @budgets, plan, scale)
  @next.round(@thrusters, @budgets, plan.goal, scale)
  draws = power.keep_within(edit @next.thrusts, @thrusters, @next.envelopes, @budgets)

  @next.write(edit commands, @thrusters)
  remember(edit @memories, readings, commands)
  delivered = produced_by(@thrusters, i => commands[i])
  is_short = power.is_short(edit @parts, @thrusters, @next.envelopes, @budgets, wanted, scale)
  Report.new(wanted, delivered, forecast, scale, is_request_unreadable, draws, is_short)
}

// Decides where the thrusters should settle. Returns the plan, and a forecast of what they'll give
// there.
fn Propulsion.plan(edit self, request: Effort, scale: Scale) -> (Plan, Effort) {
  plan = @aim(request, scale, 0.0)
  if not steps.are_used(@thrusters) { return (plan, plan.effort) }

  forecast = @forecast_in_steps(plan, scale)
  is_lost_to_rounding = steering.is_within_a_nudge(plan.effort, plan.goal, scale)
    and not steering.is_within_a_nudge(forecast, plan.goal, scale)
  if not is_lost_to_rounding { return (plan, forecast) }

  // Up to a nudge may have been given up for calm, and that has to leave room for the rounding.
  closer = @aim(request, scale, steps.greatest_cost(@thrusters, @next.envelopes))
  (closer, @forecast_in_steps(closer, scale))
}

// Sets each settled swing to the whole way to its thruster's aim.
fn Propulsion.aim(edit self, request: Effort, scale: Scale, reserve: F64) -> Plan {
  power.supply(edit @parts, @thrusters, @next.envelopes, @budgets)
  plan = @steering.aim(edit @parts, @next.envelopes, request, scale, reserve)
  for i, edit swing in @settled.swings {
    swing = @steering.aims[i].swing_from(@next.envelopes[i].angle)
  }

  plan
}

// Finishes the settled draft, and returns what it gives. The plan's own loads can't just be
// rounded, since the thrusts are shared out afresh at their angles.
fn Propulsion.forecast_in_steps(edit self, plan: Plan, scale: Scale) -> Effort {
  for i, edit envelope in @settled.envelopes { envelope = @next.envelopes[i].given_time() }
  @settled.share_out(edit @parts, @thrusters, @budgets, plan, scale)
  @settled.round(@thrusters, @budgets, plan.goal, scale)
  @settled.effort(@thrusters)
}

// Decides how much of its settled swing each thruster makes on this tick. That swing includes any
// tie-break, so that the thrusters end at the very angles that the forecast was made for.
fn Propulsion.swing(edit self, plan: Plan, scale: Scale) {
  for i, edit swing in @next.swings { swing = @settled.swings[i] }

  present = produced_by(@thrusters, i => @next.envelopes[i].holding(@memories[i]))
  @next.is_taking_up_nudge = nudges.is_near(present, plan, scale)
  if @next.is_taking_up_nudge {
    nudges.swing_in_step(edit @next.swings, @next.envelopes, @memories, @steering.aims)
  }

  heading.pace_swings(edit @next.swings, edit @parts, @next.envelopes, plan, scale)
}

fn is_readable(request: Effort) -> Bool {
  request.surge.abs() <= 1e18 and request.sway.abs() <= 1e18 and request.moment.abs() <= 1e18
}

// Finds what each thruster may be commanded on this tick.
fn find_limits(
  edit envelopes: [Envelope],
  thrusters: [Thruster],
  readings: [Reading],
  memories: [Memory],
  seconds: F64,
  budgets: Watts,
) {
  require thrusters.size == envelopes.size, readings.size == envelopes.size
  require memories.size == envelopes.size
  proved require every thruster in thrusters { rules.is_valid(thruster) }
  proved require every memory in memories { rules.is_valid_memory(memory) }
  proved require 0.0 < seconds <= 3600.0 and every budget in budgets { budget >= 0.0 }

  spec cutbacks = rules.all_cutbacks(thrusters, readings, memories, seconds, budgets)
  claim every i, envelope in envelopes {
    uncut = thrusters[i].envelope(readings[i], memories[i], seconds)
    identical(envelope, uncut.with_cutback(cutbacks[i]))
  }

  claim every i, envelope in envelopes { envelope.fits(thrusters[i]) }
  claim every board in 0..switchboard_count {
    rules.covers(budgets, thrusters, power.fallbacks_of(envelopes, thrusters), board)
  }

  for i, edit envelope in envelopes {
    envelope = thrusters[i].envelope(readings[i], memories[i], seconds)
  }

  proof envelopes_match_the_rules(envelopes, thrusters, readings, memories, seconds)
  power.decide_cutbacks(edit envelopes, thrusters, budgets)
}

fn remember(edit memories: [Memory], readings: [Reading], commands: [Command]) {
  require readings.size == memories.size, commands.size == memories.size
  claim every i, memory in memories {
    identical(memory, rules.memory_after((old memories)[i], readings[i], commands[i]))
  }

  for i, edit memory in memories {
    memory = Memory { read_angle: memory.angle_after(readings[i]), command: commands[i] }
  }
}

fn scale_of(thrusters: [Thruster], readings: [Reading]) -> Scale {
  require readings.size == thrusters.size
  claim identical(result.capacity, rules.total_thrust(thrusters, readings, thrusters.size))
  claim identical(result.moment, rules.moment_scale(thrusters, readings))

  var capacity = 0.0, moment = 0.0
  for i, thruster in thrusters {
    thrust = thruster.capacity(readings[i])
    capacity += thrust
    moment += thrust * thruster.x.hypot(thruster.y)
  }

  Scale { capacity, moment: max(moment, least_lever * capacity) }
}
