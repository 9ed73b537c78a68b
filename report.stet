// Tells the controller what a tick's commands give, and what was given up.

import ./effort { Effort, Scale }
import ./power { Watts }

// How a part of the request stands. `catching_up` means that the thrusters can give it once they've
// swung and ramped. `given_up` means that waiting won't help.
pub type Outcome = met | catching_up | given_up

pub data Report {
  // What the commands produce.
  delivered: Effort,
  // The request, less what's delivered.
  shortfall: Effort,
  push: Outcome,
  turn: Outcome,
  // A part of this tick's request was NaN or beyond 1e18. The commands, and the rest of this
  // report, are those for a centered stick.
  is_request_unreadable: Bool,
  // The watts that the commands draw from each switchboard. None is ever over its budget.
  draws: Watts,
  // Once the thrusters had swung and ramped, unlimited power would give a better push or turn than
  // the budgets can, by more than `met` allows.
  is_short_of_power: Bool,
}

// A smaller miss than this share of the thrusters' capacity isn't worth an alarm.
const tolerance = 0.005

// `planned` is what the thrusters will give if the request, their health and the budgets stay as
// they are.
pub fn Report.new(
  request: Effort,
  delivered: Effort,
  planned: Effort,
  scale: Scale,
  is_request_unreadable: Bool,
  draws: Watts,
  is_short_of_power: Bool,
) -> Report {
  shortfall = request.minus(delivered)
  lasting = request.minus(planned)
  Report {
    delivered,
    shortfall,
    push: outcome(shortfall.push(), lasting.push(), scale.push_share(tolerance)),
    turn: outcome(shortfall.moment.abs(), lasting.moment.abs(), scale.moment_share(tolerance)),
    is_request_unreadable,
    draws,
    is_short_of_power,
  }
}

// The plan is held to the same tolerance as the commands. With a tighter one, the captain would be
// told to give up on something that's about to be met.
fn outcome(miss: F64, lasting_miss: F64, allowed: F64) -> Outcome {
  if miss <= allowed { :met } else if lasting_miss <= allowed { :catching_up } else { :given_up }
}

// A miss that's over what `met` allows by no more than this share of that is only rounding.
const tie_width = 1e-14

// Returns whether a push misses being `met` only in the last digits of its sum.
pub fn is_barely_unmet(request: Effort, delivered: Effort, scale: Scale) -> Bool {
  allowed = scale.push_share(tolerance)
  allowed < request.minus(delivered).push() <= allowed * (1.0 + tie_width)
}

// Returns whether one answer to a request falls further short than the best does, in push or in
// turn, by more than `met` allows.
pub fn is_worse(answer: Effort, best: Effort, request: Effort, scale: Scale) -> Bool {
  (miss, least_miss, loss) = (request.minus(answer), request.minus(best), best.minus(answer))

  // This compares the misses by the difference of their squares, since a huge request would leave
  // too few digits to subtract one from the other.
  both = miss.plus(least_miss)
  loss.surge * both.surge + loss.sway * both.sway
      > scale.push_share(tolerance) * (miss.push() + least_miss.push())
    or loss.moment * both.moment
      > scale.moment_share(tolerance) * (miss.moment.abs() + least_miss.moment.abs())
}
