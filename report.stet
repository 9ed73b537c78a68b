// Tells the controller what a tick's commands give, and what was given up.

import ./effort { Effort, Scale }
import ./power { Watts }

// How a part of the request stands. `catching_up` means that the thrusters can give it once they've
// swung and ramped. `given_up` means that waiting won't help.
pub type Outcome = met | catching_up | given_up

pub data Report {
  // What the commands produce.
  delivered: Effort,
  // The request, less what's delivered.
  shortfall: Effort,
  push: Outcome,
  turn: Outcome,
  // A part of this tick's request was NaN or beyond 1e18. The commands, and the rest of this
  // report, are those for a centered stick.
  is_request_unreadable: Bool,
  // The watts that the commands draw from each switchboard.
  draws: Watts,
}

// A smaller miss than this share of the thrusters' capacity isn't worth an alarm.
const tolerance = 0.005

// `planned` is what the thrusters will give if the request and their health stay as they are.
pub fn Report.new(
  request: Effort,
  delivered: Effort,
  planned: Effort,
  scale: Scale,
  is_request_unreadable: Bool,
  draws: Watts,
) -> Report {
  shortfall = request.minus(delivered)
  lasting = request.minus(planned)
  Report {
    delivered,
    shortfall,
    push: outcome(shortfall.push(), lasting.push(), scale.push_share(tolerance)),
    turn: outcome(shortfall.moment.abs(), lasting.moment.abs(), scale.moment_share(tolerance)),
    is_request_unreadable,
    draws,
  }
}

// The plan is held to the same tolerance as the commands. With a tighter one, the captain would be
// told to give up on something that's about to be met.
fn outcome(miss: F64, lasting_miss: F64, allowed: F64) -> Outcome {
  if miss <= allowed { :met } else if lasting_miss <= allowed { :catching_up } else { :given_up }
}
