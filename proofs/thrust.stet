// Why a tick's commands keep the rules.

part of thrust

// `envelopes` are as `power.allow_cuts` leaves them.
proof fn safe_within_envelopes(
  thrusters: [Thruster],
  readings: [Reading],
  memories: [Memory],
  seconds: F64,
  budgets: Watts,
  envelopes: [Envelope],
  commands: [Command],
) {
  require readings.size == thrusters.size, memories.size == thrusters.size
  require envelopes.size == thrusters.size, commands.size == thrusters.size
  require every thruster in thrusters { rules.is_valid(thruster) }
  require every memory in memories { rules.is_in_range(memory) }
  require 0.0 < seconds <= 3600.0

  spec least = rules.all_ramped_down(thrusters, readings, memories, seconds)
  spec lowest = rules.all_lowest_steps(thrusters, readings, memories, seconds)
  spec ends = steps.lowest_steps(envelopes, thrusters)

  require every i, thruster in thrusters {
    may_cut = not rules.covers(budgets, thrusters, least, thruster.switchboard)
    identical(
      envelopes[i],
      thruster.envelope(readings[i], memories[i], seconds).allowing_cut(may_cut),
    )
  }

  require every i, thruster in thrusters {
    is_tight = not rules.covers(budgets, thrusters, ends, thruster.switchboard)
    envelopes[i].in_steps(thruster, is_tight).allows(commands[i])
  }

  claim every i, thruster in thrusters {
    may_cut = not rules.covers(budgets, thrusters, least, thruster.switchboard)
    is_tight = not rules.covers(budgets, thrusters, lowest, thruster.switchboard)
    rules.is_safe(thruster, readings[i], memories[i], commands[i], seconds, may_cut, is_tight)
  } by {
    board = thruster.switchboard
    may_cut = not rules.covers(budgets, thrusters, least, board)
    is_tight = not rules.covers(budgets, thrusters, ends, board)
    safe_within_envelope(
      thruster,
      readings[i],
      memories[i],
      commands[i],
      seconds,
      may_cut,
      is_tight,
    )
    if not may_cut {
      prove every j, other in thrusters {
        if other.switchboard == board { identical(ends[j], lowest[j]) }
      } by {
        ends_are_ramped(other, readings[j], memories[j], seconds)
      }

      power.same_draw(thrusters, ends, lowest, board, thrusters.size)
    }
  }
}
