# Notes

## Open questions about the spec
1. **Does rule 12 allow for the steps, as rule 5 does?** The ticket says so only of rule 5. Below about
   a quarter of their thrust, the thrusters' steps can add up to more than a nudge, and the others
   needn't make up for rounding. So rule 12 is taken to allow for them too.

## Rules that must always hold
1. No command is over its thruster's limit, or more than one tick's ramp or swing from its starting
   point (which README.md defines), except to be dropped or cut back. It's cut back only to its
   weakened limit, or when one tick's ramp down can't bring its switchboard within its budget.
   Where no step fits its limit, its ramp and its budget, a stepped thruster gets the step below. So
   it may then fall further, by less than one step.
2. A failed thruster is dropped on the same tick, whatever the request holds.
3. The force and moment that I'm told are the ones that the commands produce, steps and all.
4. When there's too little thrust or power, my heading comes first, and I'm told what was given up.
5. If the thrusters can give what I ask within the budgets, and I hold the stick there, I get it, to
   within a nudge, or about the sum of their steps if that's more.
6. A small nudge of the stick doesn't send the thrusters spinning around, and nor does a budget that
   wobbles by a few percent.
7. While a thruster keeps working, its commanded thrust never rises by more than one tick's ramp,
   whatever its sensors say.
8. On every tick, the commands on a switchboard draw no more than its budget. The draw that I'm told
   is theirs, and is never over the budget, even by rounding.
9. Lack of power never drops a thruster.
10. If every budget since setup has covered its thrusters' rated powers, the commands are exactly
    those of thrusters that draw nothing.
11. A step of zero rounds nothing.
12. Once settled, asking for a push never leaves me over a nudge worse off than the least push that
    my turn forces within the budgets. It's no further from my request, and has no less in my
    request's direction.
13. A stepped drive is only ever sent whole steps, within its limit and its budget.

## Other rules that a user would notice
The owner has settled these.
- The power limit that's given at setup is each thruster's greatest thrust, in newtons. What they
  draw together is limited only by their switchboards' budgets.
- A command draws rated power × (thrust ÷ greatest thrust)^1.5, weakened or not. Steering is free.
- A budget is infinite after setup, and holds until it's replaced. One that's NaN or negative, or for
  a switchboard outside 0 to 7, is refused and changes nothing.
- A switchboard's thrusters share its budget in whatever way serves the request best: the heading,
  then the push's direction, then its size. Switchboards never lend to each other.
- Staying ready and staying calm may together cost at most a nudge of push, in power as in thrust.
- I'm short of power when the best answer within the budgets is worse than the best with unlimited
  power, in push or in turn, by more than `met` allows. It's judged afresh on each tick, as if the
  thrusters had already swung and ramped.
- When a turn forces some push, any of the push that I asked for may be given up to keep the unasked
  push small, as far as rule 12 allows.
- Every thruster swivels all the way round, and pushes one way.
- A nudge is 2% of what the working thrusters can give, whatever the budgets. One that creeps in
  over many ticks may swing them by up to about 80 degrees where 40 would have done.
- While nothing changes, I get one forecast, and it comes true.
- The heading comes first during a swing too, even if that brings unasked push, which is reported.
- Take a nudge of push from a met request to a possible one, with the same moment, that swings no
  thruster past 40 degrees. Meanwhile, the push in my direction should stay no more than a nudge
  below the smaller request. Above 60% of the ferry's greatest push, with all four or one out, fewer
  than 1 in 200 may fail that.
- Calm steering comes before saving thrust.
- Thrusters that start or recover after the stick's first move stay calm where they point.
- On every tick, a thrust is chosen as if there were no steps, and then taken to the nearest whole
  number of its thruster's steps. A tie may go either way, the others needn't make up for the
  difference, and angles aren't stepped. The stepped thrust is the command, and `met` keeps its
  tolerance.

The rest are the library's own choices.
- Rules 5 and 6 can conflict. Up to a nudge of push is then given up, and reported, to save a large
  swing. Beyond that, or for the heading, the thrusters swing as far as they need to. That happens
  mostly just after setup, near their limits, or with only one or two left.
- After setup the thrusters stay within 10 degrees of where they were, unless they can't do what's
  asked. The first time that the stick is more than a nudge from center, however slowly it got
  there, they may swing any distance. Push and turn both count toward that, and a tick on which no
  thruster can push doesn't.
- When a thruster drops out, the others may swing any distance. One that recovers is used again on
  the same tick, from where it points. Nothing is latched.
- A change of budget doesn't free the thrusters to swing as a failure does. So up to a nudge of push
  may be `given_up` for calm while I'm not short of power, even after the power has returned.
- While no thruster has any power, they don't follow the stick, and only finish any swing under way.
- When a ramp down can't meet a budget, any thruster on that switchboard may be cut back as far as
  serves the request, even one that's rated at zero.
- The rules above outrank the nearest step. If it's past a thruster's limit or its ramp, the step on
  the other side is taken. If the nearest steps are over a budget, that switchboard's thrusters are
  rounded down, except those rated at zero. If a ramp keeps one from that, the others make room.
  If even their lowest steps are over the budget, each gets the step below unless the budget can
  spare it, in the order of setup.
- If rounding would take a push that's within a nudge beyond it, less is given up for calm, so the
  thrusters may swing further than they would with no steps.
- Whole steps that miss by exactly a nudge are within a nudge, and those that miss by exactly what
  `met` allows are `met`. For the second, an angle may be moved by a few trillionths of a radian.
- A miss that only comes of the steps is `given_up`, and doesn't make me short of power.
- A stepped thrust rises only to a step that's within a ramp of its starting point. So a lagging drive
  or a low reading can lose up to a step of each tick's ramp, unless its thrust error covers that.
- A dropped thruster is counted as giving no thrust, even if its propeller is still running down.
- A dropped thruster's command has the angle that was just read. A drive that went on steering to it
  would wander with its sensor's error, so steer only the thrusters whose status is `working`.
- A thruster is unreadable if its thrust isn't finite, its angle is NaN or beyond 1e9 radians, or
  its weakened share is outside 0 to 1. If the angle is unreadable, its command has the last angle
  that was read, or 0 if there was none.
- A thruster that's weakened to a share of 0 still counts as working, so it ramps up from nothing.
- A command leads its reading by at most its error and one tick's ramp or swing, so a sluggish drive
  may move more slowly than its setup says. A falling thrust doesn't wait for the drive.
- Setup refuses a position beyond 10 km, a greatest thrust outside 0.001 to 1e9 N, a ramp speed
  over 1e12 N/s, a swivel speed over 1e6 rad/s, a tick over an hour, and a speed or a tick that
  isn't above zero. It also refuses a thrust error outside 0 to that thruster's greatest thrust, an
  angle error outside 0 to 0.5 radians, a rated power outside 0 to 1e12 W, and a switchboard outside
  0 to 7. A thrust step is either 0, or from a millionth to a 200th of the greatest thrust and at most
  half of one tick's ramp, with a trillionth allowed for rounding. If the tick is bad, a step isn't
  blamed for being over that. There's no limit on the number of thrusters.
