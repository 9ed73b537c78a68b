# Notes

## Rules that must always hold
1. Every command is one that its thruster can carry out. It's within the thruster's limit, a whole
   number of any steps that it has, and within one tick's swing and ramp of its starting point, which
   README.md defines. While the thruster keeps working, its thrust also never rises more than a ramp
   above its last command, whatever its sensors say. A thrust falls faster than its ramp only:
   - when the thruster is dropped, or is cut back to its weakened limit;
   - when one tick's ramp down can't bring its switchboard within its budget;
   - to the step below, so by less than a step, when no step fits its limit, its ramp and its budget.
2. On every tick, the commands on a switchboard draw no more than its budget, even by rounding.
3. A failed thruster is dropped on the same tick, whatever the request holds. Lack of power never
   drops one.
4. The force, the moment and the draws that I'm told are those of the commands, steps and all.
5. When there's too little thrust or power, my heading comes first, and I'm told what was given up.
6. If I hold the stick, I get what I ask whenever the thrusters can give it within the budgets. And
   asking for a push never leaves me worse off than the least push that my turn forces within them:
   it's no further from my request, and has no less in my request's direction. Each of these holds
   to within a nudge, or about the sum of the thrusters' steps if that's more.
7. A small nudge of the stick doesn't send the thrusters spinning around, and nor does a budget that
   wobbles by a few percent.

## Other rules that a user would notice
The owner has settled these.
- The power limit in SPEC.md is each thruster's greatest thrust, in newtons. What they draw together
  is limited only by their switchboards' budgets.
- A weakened thruster draws what a healthy one would at the same thrust. Steering draws nothing.
- A switchboard's thrusters share its budget in whatever way serves the request best. Switchboards
  never lend to each other.
- A nudge is the same size whatever the budgets.
- Staying ready and staying calm may together cost at most a nudge of push, in power as in thrust.
- When a turn forces some push, any of the push that I asked for may be given up to keep the unasked
  push small, as far as rule 6 allows.
- While nothing changes, I get one forecast, and it comes true, apart from README.md's known limits.
- Calm steering comes before saving thrust.
- A nudge that creeps in over many ticks may swing the thrusters by up to about 80 degrees where 40
  would have done.
- Take a nudge of push from a met request to a possible one, with the same moment, that swings no
  thruster past 40 degrees. Meanwhile, the push in my direction should stay no more than a nudge
  below the smaller request. Above 60% of the ferry's greatest push, with all four or one out, fewer
  than 1 in 200 may fail that.
- Thrusters that start or recover after the stick's first move stay calm where they point.
- A thrust is chosen as if there were no steps, and then rounded. A tie may go either way, the other
  thrusters needn't make up for the difference, and angles aren't stepped.

The rest are the library's own choices.
- Where rules 6 and 7 conflict, up to a nudge of push is given up, and reported, to keep a nudge's
  swing within 40 degrees. Wobbling the stick doesn't add up. If that would cost more push, or over
  0.2% of the greatest moment, the thrusters are let out 10 degrees at a time up to 90, and only then
  are they free to turn round.
- After setup the thrusters stay within 10 degrees of where they were, unless they can't do what's
  asked. The first time that the stick is more than a nudge from center, however slowly it got there,
  they may swing any distance. Push and turn both count toward that, and a tick on which no thruster
  can push doesn't.
- Within four nudges of the plan, the push's size isn't given up to keep its direction.
- When a thruster drops out, the others may swing any distance. One that recovers is used again on
  the same tick, from where it points. Nothing is latched.
- A change of budget doesn't free the thrusters to swing as a failure does. So up to a nudge of push
  may be `given_up` for calm while I'm not short of power, even after the power has returned.
- While no thruster has any power, they don't follow the stick, and only finish any swing under way.
- When a ramp down can't meet a budget, any thruster on that switchboard may be cut back as far as
  serves the request, even one that's rated at zero.
- If the nearest step is past a thruster's limit or its ramp, the one on the other side is taken. If the
  nearest steps are over a budget, that switchboard's thrusts are rounded down, except those rated at
  zero. If a ramp keeps one from that, the others make room. If even their lowest steps are over the
  budget, each gets the step below unless the budget can spare it, in the order of setup.
- If rounding would take a push that's within a nudge beyond it, less is given up for calm, so the
  thrusters may swing further than they would with no steps.
- Whole steps that miss by exactly a nudge are within a nudge, and those that miss by exactly what
  `met` allows are `met`. For the second, an angle may be moved by a few trillionths of a radian.
- A miss that only comes of the steps doesn't make me short of power.
- A dropped thruster is counted as giving no thrust, even if its propeller is still running down.
- A command's angle is in the same turn as its reading's, and swings go the shorter way round.
- A thruster is unreadable if its thrust isn't finite, its angle is NaN or beyond 1e9 radians, or
  its weakened share is outside 0 to 1. If no angle has ever been read, its command's is 0.
- A thruster that's weakened to a share of 0 still counts as working, so it ramps up from nothing.
- A sluggish drive may move more slowly than its setup says, since a command can't lead its reading by
  much. A falling thrust doesn't wait for the drive.
- Setup refuses a position beyond 10 km, a greatest thrust outside 0.001 to 1e9 N, a ramp speed
  over 1e12 N/s, a swivel speed over 1e6 rad/s, a tick over an hour, and a speed or a tick that
  isn't above zero. It also refuses a thrust error outside 0 to that thruster's greatest thrust, an
  angle error outside 0 to 0.5 radians, a rated power outside 0 to 1e12 W, and a switchboard or a step
  outside README.md's ranges. A step may be a trillionth over half a ramp, for rounding, and isn't
  blamed for being over that if the tick is bad. There's no limit on the number of thrusters.
- Setting a budget for a switchboard outside 0 to 7 is refused, and a refused budget changes nothing.
