// A draft of some commands: a swing and a thrust for each thruster, and the limits that they're
// chosen within. A tick drafts its own commands, and those that the thrusters will settle on, in
// the same way. That's why its forecasts come true.

import ./effort { Effort, Scale }
import ./goal { Plan }
import ./heading
import ./nudges
import ./power { Watts }
import ./report
import ./rules
import ./solver { Part }
import ./steps
import ./thruster { Command, Envelope, Thruster, produced_by }

pub data Draft {
  envelopes: List<Envelope>,
  swings: List<F64>,
  thrusts: List<F64>,
  // While the thrusters take up a nudge, the push's size counts as much as its direction.
  is_taking_up_nudge: Bool = false,
} where swings.size == envelopes.size and thrusts.size == envelopes.size

pub fn Draft.new(count: Size) -> Draft {
  Draft {
    envelopes: List.filled(count, Envelope { status: :unreadable, angle: 0.0 }),
    swings: List.filled(count, 0.0),
    thrusts: List.filled(count, 0.0),
  }
}

// Finds the thrusts that come nearest to the plan after these swings, and that leave enough power
// for their rounding. It works in `parts`.
pub fn Draft.share_out(
  edit self,
  edit parts: [Part],
  thrusters: [Thruster],
  budgets: Watts,
  plan: Plan,
  scale: Scale,
) {
  require parts.size == @envelopes.size, thrusters.size == @envelopes.size
  proved require @suits(thrusters)
  claim identical(@envelopes, old @envelopes) and @holds_its_thrusts()

  for i, edit part in parts { part = heading.after_swing(part, @envelopes[i], @swings[i]) }
  @solve(edit parts, plan, scale)
  if steps.lack_room(@thrusts, thrusters, @envelopes, budgets) {
    steps.make_room(edit parts, thrusters, @envelopes)
    @solve(edit parts, plan, scale)
  }
}

fn Draft.solve(edit self, edit parts: [Part], plan: Plan, scale: Scale) {
  require parts.size == @envelopes.size

  nudges.share_out(edit parts, plan, @is_taking_up_nudge, scale)
  for i, edit thrust in @thrusts { thrust = @envelopes[i].nearest_thrust(parts[i].thrust()) }
}

// Takes the thrusts to whole steps.
pub fn Draft.round(edit self, thrusters: [Thruster], budgets: Watts, goal: Effort, scale: Scale) {
  require thrusters.size == @envelopes.size
  proved require @suits(thrusters) and @holds_its_thrusts()

  claim identical(@envelopes, old @envelopes)
  claim every i, thrust in @thrusts {
    steps.is_rounded(thrust, (old @thrusts)[i], thrusters[i], @envelopes[i])
  }

  if not steps.are_used(thrusters) { return }

  steps.round_thrusts(edit @thrusts, thrusters, @envelopes, budgets)
  @break_tie(thrusters, goal, scale)
}

// This many radians are enough to change a sine's last digits, and too few for a drive to notice.
const tie_swing = 1e-12
const max_tie_breaks = 20

// Whole steps can miss by exactly what `met` allows, and then a sine's last digit would raise the
// alarm on some ticks and not others. A little more swing gives it another digit.
fn Draft.break_tie(edit self, thrusters: [Thruster], goal: Effort, scale: Scale) {
  require thrusters.size == @envelopes.size

  for _ in 0..max_tie_breaks {
    if not report.is_barely_unmet(goal, @effort(thrusters), scale) { return }

    for i, edit swing in @swings {
      if @thrusts[i] > 0.0 { swing += tie_swing }
    }
  }
}

// What its commands would give, once its thrusts have been rounded.
pub fn Draft.effort(self, thrusters: [Thruster]) -> Effort {
  require thrusters.size == @envelopes.size

  produced_by(thrusters, i => @command(i, thrusters[i]))
}

pub fn Draft.write(self, edit commands: [Command], thrusters: [Thruster]) {
  require commands.size == @envelopes.size, thrusters.size == @envelopes.size
  proved require every i, thrust in @thrusts { @envelopes[i].allows_step(thrusters[i], thrust) }
  claim every i, command in commands { @envelopes[i].in_steps(thrusters[i]).allows(command) }
  claim identical(rules.thrusts_of(commands), @thrusts)

  for i, edit command in commands { command = @command(i, thrusters[i]) }
}

fn Draft.command(self, i: Size, thruster: Thruster) -> Command {
  require i < @envelopes.size

  @envelopes[i].in_steps(thruster).command(@swings[i], @thrusts[i])
}

spec fn Draft.suits(self, thrusters: [Thruster]) -> Bool {
  thrusters.size == @envelopes.size
    and every i, thruster in thrusters { rules.is_valid(thruster) and @envelopes[i].fits(thruster) }
}

spec fn Draft.holds_its_thrusts(self) -> Bool {
  every i, thrust in @thrusts { @envelopes[i].allows_thrust(thrust) }
}
