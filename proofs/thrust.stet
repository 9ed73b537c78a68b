// Why a tick's commands keep the rules.

part of thrust

// So the cutbacks that are decided from the envelopes are the ones that the rules call for.
proof fn envelopes_match_the_rules(
  envelopes: [Envelope],
  thrusters: [Thruster],
  readings: [Reading],
  memories: [Memory],
  seconds: F64,
) {
  require readings.size == thrusters.size, memories.size == thrusters.size
  require envelopes.size == thrusters.size, 0.0 < seconds <= 3600.0
  require every thruster in thrusters { rules.is_valid(thruster) }
  require every memory in memories { rules.is_valid_memory(memory) }
  require every i, thruster in thrusters {
    identical(envelopes[i], thruster.envelope(readings[i], memories[i], seconds))
  }

  spec ramp_floors = rules.all_ramp_floors(thrusters, readings, memories, seconds)
  spec lowest_steps = rules.all_lowest_steps(thrusters, readings, memories, seconds)
  claim identical(power.ramp_floors_of(envelopes), ramp_floors)
  claim identical(power.lowest_steps_of(envelopes, thrusters), lowest_steps)
  claim every i, envelope in envelopes { envelope.fits(thrusters[i]) } by {
    envelope_fits(thrusters[i], readings[i], memories[i], seconds)
  }

  prove every i in 0..thrusters.size {
    identical(power.ramp_floors_of(envelopes)[i], ramp_floors[i])
      and identical(power.lowest_steps_of(envelopes, thrusters)[i], lowest_steps[i])
  } by {
    envelope_matches_the_rules(thrusters[i], readings[i], memories[i], seconds)
  }
}

proof fn safe_within_envelopes(
  thrusters: [Thruster],
  readings: [Reading],
  memories: [Memory],
  seconds: F64,
  cutbacks: [Cutback],
  commands: [Command],
) {
  require readings.size == thrusters.size, memories.size == thrusters.size
  require cutbacks.size == thrusters.size, commands.size == thrusters.size, 0.0 < seconds <= 3600.0
  require every thruster in thrusters { rules.is_valid(thruster) }
  require every memory in memories { rules.is_valid_memory(memory) }
  require every i, thruster in thrusters {
    thruster.envelope(readings[i], memories[i], seconds)
      .with_cutback(cutbacks[i])
      .in_steps(thruster)
      .allows(commands[i])
  }

  claim every i, thruster in thrusters {
    rules.is_safe(thruster, readings[i], memories[i], commands[i], seconds, cutbacks[i])
  } by {
    safe_within_envelope(thruster, readings[i], memories[i], commands[i], seconds, cutbacks[i])
  }
}
