// Decides what the thrusters should aim for, which is the request unless a turn forces some push.
//
// The solver gives up a lot of push to get a little nearer to the request's line. If a turn holds
// the push off that line, it would even push backwards to get nearer. So its answer is weighed
// against the least push that the turn forces. The thrusters can give any push between those two,
// and the goal is the one that's nearest to the request.

import ./effort { Effort, Scale }
import ./solver { Part }

// A smaller gain than this share of the capacity isn't worth looking for.
const least_gain = 1e-4

pub data Plan {
  // What the solver is asked for, in place of the request.
  goal: Effort,
  // What the thrusters will give once they've swung and ramped, if their drives take any thrust.
  effort: Effort,
}

// Gives the parts the loads that serve a request best.
pub fn pursue(edit parts: [Part], request: Effort, scale: Scale) -> Plan {
  answer = solver.solve(edit parts, request, scale.lever())
  goal = better_goal(parts, request, answer, scale)
    else return Plan { goal: request, effort: answer }
  Plan { goal, effort: solver.solve(edit parts, goal, scale.lever()) }
}

// Returns none if the solver's answer to the request is as near as any on the way to the least
// push.
fn better_goal(parts: [Part], request: Effort, answer: Effort, scale: Scale) -> Effort? {
  // The least push is no larger than the answer's, so it can't beat one on the way to the request.
  detour = answer.push() + request.minus(answer).push() - request.push()
  if detour <= scale.push_share(least_gain) { return none }

  least = solver.would_give(parts, Effort { moment: request.moment }, scale.lever())
  way_back = least.minus(answer)
  overshoot = min(request.minus(answer).push_along(way_back), way_back.push())
  if not overshoot > scale.push_share(least_gain) { return none }

  Effort { ..answer.plus(way_back.times(overshoot / way_back.push())), moment: request.moment }
}
