// Takes each thrust to a whole number of its drive's steps. A thruster's limit and its ramp come
// first, so the step isn't always the nearest, and now and then there's none to be had.

import ./thruster { Command, Envelope, Thruster }

// A thrust counts as on a step that it misses by this share of its capacity. Otherwise floating
// point could keep the next step out of reach for good, when a step is a whole tick's ramp.
const slack = 1e-12

// Takes each command's thrust to the nearest step that its envelope allows.
pub fn round_thrusts(edit commands: [Command], thrusters: [Thruster], envelopes: [Envelope]) {
  require thrusters.size == commands.size, envelopes.size == commands.size

  for i, edit command in commands {
    command.thrust = stepped(command.thrust, thrusters[i].thrust_step, envelopes[i])
  }
}

// `thrust` is within the envelope, so if any step is, one of the two beside it is. If neither is,
// the thrust is left as it is.
fn stepped(thrust: F64, step: F64, envelope: Envelope) -> F64 {
  if step == 0.0 { return thrust }

  count = (thrust / step * (1.0 + slack)).floor()
  (below, above) = (count * step, (count + 1.0) * step)
  (nearer, further) = if above - thrust < thrust - below { (above, below) } else { (below, above) }
  within(nearer, envelope) else within(further, envelope) else thrust
}

fn within(thrust: F64, envelope: Envelope) -> F64? {
  allowed = envelope.nearest_thrust(thrust)
  if (allowed - thrust).abs() <= slack * envelope.capacity { allowed } else { none }
}
