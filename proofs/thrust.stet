// Why a tick's commands keep the rules.

part of thrust

// So the cutbacks that are decided from the envelopes are the ones that the rules call for.
proof fn envelopes_match_the_rules(
  envelopes: [Envelope],
  thrusters: [Thruster],
  readings: [Reading],
  memories: [Memory],
  seconds: F64,
) {
  require readings.size == thrusters.size, memories.size == thrusters.size
  require envelopes.size == thrusters.size, 0.0 < seconds <= 3600.0
  require every thruster in thrusters { rules.is_valid(thruster) }
  require every memory in memories { rules.is_in_range(memory) }
  require every i, thruster in thrusters {
    identical(envelopes[i], thruster.envelope(readings[i], memories[i], seconds))
  }

  spec ramp_ends = rules.all_ramp_ends(thrusters, readings, memories, seconds)
  spec lowest_steps = rules.all_lowest_steps(thrusters, readings, memories, seconds)
  claim identical(power.ramp_ends_of(envelopes), ramp_ends)
  claim identical(power.lowest_steps_of(envelopes, thrusters), lowest_steps)
  claim every i, envelope in envelopes { envelope.is_in_range(thrusters[i]) } by {
    envelope_is_in_range(thrusters[i], readings[i], memories[i], seconds)
  }

  prove every i in 0..thrusters.size {
    identical(power.ramp_ends_of(envelopes)[i], ramp_ends[i])
      and identical(power.lowest_steps_of(envelopes, thrusters)[i], lowest_steps[i])
  } by {
    ends_are_ramped(thrusters[i], readings[i], memories[i], seconds)
  }
}

proof fn safe_within_envelopes(
  thrusters: [Thruster],
  readings: [Reading],
  memories: [Memory],
  seconds: F64,
  cutbacks: [Cutback],
  commands: [Command],
) {
  require readings.size == thrusters.size, memories.size == thrusters.size
  require cutbacks.size == thrusters.size, commands.size == thrusters.size, 0.0 < seconds <= 3600.0
  require every thruster in thrusters { rules.is_valid(thruster) }
  require every memory in memories { rules.is_in_range(memory) }
  require every i, thruster in thrusters {
    thruster.envelope(readings[i], memories[i], seconds)
      .with_cutback(cutbacks[i])
      .in_steps(thruster)
      .allows(commands[i])
  }

  claim every i, thruster in thrusters {
    rules.is_safe(thruster, readings[i], memories[i], commands[i], seconds, cutbacks[i])
  } by {
    safe_within_envelope(thruster, readings[i], memories[i], commands[i], seconds, cutbacks[i])
  }
}
