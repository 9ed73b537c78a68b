# thrust

A library, called from C, that turns a ferry captain's requested push and turn into commands for
swiveling thrusters. It keeps within each thruster's limits and the generators' power, drops a failed
one at once, holds the heading first when thrust or power runs short, and says what it gave up.

## Try it
```sh
stet build --lib c thrust.stet -o dist/c
cc -O2 -iquote dist/c hosts/c/dock.c hosts/c/docking.c hosts/c/ferry.c dist/c/libthrust.a -lm -o dist/dock
dist/dock squall
```
That docks a simulated 80 m ferry in a crosswind. A stern thruster quits, and then a squall blows
her back. Part of the log:
```text
time    gap heading  sideways kN   each thruster's kN, and its angle in degrees
   s      m degrees  asked given      bow port     bow stbd   stern port   stern stbd
  50   21.8    -0.4    120   120    58 at  112   25 at  153   53 at   66   21 at   17
  60   18.9    -0.3    151   132    56 at  109   38 at  138   57 at   69      dropped  THRUSTER FAILED
  70   16.2    -0.2    137   137    65 at  107   15 at  135   70 at   66      dropped
 120   14.3    -0.0    514   253   100 at  127  100 at   47  100 at   94      dropped  PUSH GIVEN UP
 160   14.9     0.1    144   144    67 at  107   17 at  131   74 at   68      dropped
 223    0.2    -0.0    126   126    62 at  107   14 at  143   65 at   63      dropped  alongside
```
The other runs are `calm`, `crosswind`, `failure`, `onshore`, `worn` and `generator`. In the last, a
generator trips in the crosswind, and returns 40 seconds later:
```text
time    gap heading  sideways kN   each thruster's kN, and its angle in degrees         power in kW
   s      m degrees  asked given      bow port     bow stbd   stern port   stern stbd   draw budget
  60   18.9    -0.3    151   151    58 at  109   41 at  138   54 at   69   33 at   34    778   2400
  60   18.9    -0.3    151    99    46 at  108   19 at  137   34 at   70   18 at   35    400    400  SHORT OF POWER  PUSH GIVEN UP
  70   16.9    -0.2    202   121    33 at   90   33 at   91   27 at   90   27 at   91    400    400  SHORT OF POWER  PUSH GIVEN UP
 100   13.4    -0.0    260   131    36 at   91   36 at   92   30 at   88   30 at   89    450   2400
 163    0.2     0.0    120   120    58 at  111   25 at  151   53 at   65   22 at   15    631   2400  alongside
```

## Call it
Start from [hosts/c/example.c](hosts/c/example.c). The header, dist/c/thrust.h, describes each field.
```sh
cc -O2 -iquote dist/c hosts/c/example.c dist/c/libthrust.a -lm -o dist/example
dist/example
```

| Call | Takes | Gives |
|-|-|-|
| `thrust_Propulsion_new` | each thruster's position, greatest thrust, ramp speed, swivel speed, sensor errors, rated power, switchboard and thrust step, and the length of a tick | a handle, for one thread at a time |
| `thrust_Propulsion_set_budget` | a switchboard, and the power that its thrusters may draw together | nothing, or why it was refused |
| `thrust_Propulsion_tick` | the requested force and moment, and each thruster's angle, thrust and health | a command for each thruster, and a report |
| `thrust_drop_Propulsion` | the handle | |

Units are meters, newtons, watts, seconds and radians. x is ahead and y is to starboard. Angles and
moments are clockwise, seen from above, and a thruster's angle is the way that it pushes the boat.

The report has what the commands deliver, and the shortfall. It marks the push and the turn each as
`met` (to within 0.5% of what the working thrusters can give), `catching_up` while they swing and
ramp, or `given_up` if waiting won't help.

A request with any part NaN or beyond 1e18 counts as a centered stick, in all three parts. That
tick's report has `is_request_unreadable` set. Raise an alarm on it, since the rest of the report is
about the centered stick, and may say `met`. A reading that's unreadable only drops its thruster.

A tick is refused if the arrays are the wrong size, and then writes no commands. A valid
`health.kind` is the caller's duty, and one that isn't among the three aborts the program.

A tick takes about 40 microseconds with four thrusters, and 5 ms with a thousand. Budgets that bind
make it two or three times slower. Steps add about a third, and a turn that forces some push up to
two thirds. With all of those, the slowest of a million ticks of four thrusters took about 1 ms.

## Power
At setup, give each thruster its `rated_power`, which is what it draws at its greatest thrust (0 to
1e12 W), and its `switchboard` (0 to 7). Both default to zero. A command draws
rated power × (thrust ÷ greatest thrust)^1.5.

Before any tick, set a switchboard's budget, from zero to `INFINITY`, which it is after setup. It
holds until it's replaced. A NaN or negative budget, or a switchboard outside 0 to 7, is refused.
- **A lower budget is obeyed on the very next tick.** If one tick's ramp down isn't enough, that
  switchboard's thrusters are cut back faster. When power returns, they ramp up as usual.
- **`draws.data[n]`,** in the report, is what the commands draw from switchboard n.
- **`is_short_of_power`** is the cue to start a standby generator. It means that unlimited power
  would give a better push or turn, by more than `met` allows, once the thrusters had swung and
  ramped. It's judged afresh on each tick, so a request on the edge can make it flicker.

A controller that sets no budget need only recompile.

## Steps
If a drive takes its thrust in whole steps, set its `thrust_step` at setup, in newtons:
```c
{.x = 30, .y = -5, .max_thrust = 100e3, .ramp_speed = 25e3, .swivel_speed = 0.26, .thrust_step = 500}
```
It defaults to zero, which means any thrust, so a controller that sets none need only recompile. Any
other step must be from a millionth to a 200th of `max_thrust`, and no more than **half of one tick's
ramp**, which is `ramp_speed` × the tick ÷ 2. Setup refuses a larger one as a bad thruster, since it
could stall her. A controller that's too fast for its steps can tick less often: steps of 500 N at
25 kN/s need a tick of at least 0.04 s.

On every tick, each thrust is chosen as usual and then taken to the nearest whole number of steps.
That's the command, and the report describes it. `met` keeps its tolerance, so the steps of a badly
weakened thruster can leave a push or a turn `given_up`.
- **Limits, ramps and budgets come first.** If the nearest step is past a limit or a ramp, the one on
  the other side is taken. So a ramp of 2,500 N a tick moves by 2,250 N in steps of 450 N. If the
  nearest steps are over a budget, that switchboard's thrusts are rounded down.
- **Every command is a whole number of steps.** Where none fits its limit, its ramp and its budget, it
  gets the step below, and so falls further than its ramp by less than a step. A thruster that's
  weakened from 100 kN to 33,300 N gets 33,000 N.
- **Set a `thrust_error`** that covers the drive's lag as well as its sensor, or the thrust rises more
  slowly than it could. With a reading that stays low by most of a tick's ramp, it may not rise at all.
- To count a command's steps, divide and round to the nearest, since it's only whole to within a
  trillionth of `max_thrust`.

## Sensors
At setup, say how far each thruster's readings may be off: `thrust_error`, from 0 to its greatest
thrust, and `angle_error`, from 0 to 0.5 radians. Zero means exact. One tick's ramp and swing are
measured from these starting points:
- **Thrust:** its last command, or its reading plus its thrust error, whichever is less. A reading
  below zero counts as zero. So a high reading never forces a command up.
- **Angle:** of the angles within its angle error of the reading, the one nearest to its last
  command, the shorter way round. The command stays in the reading's own turn.

**A first reading is believed.** On the first tick, and on the first after it was failed or
unreadable, a thruster starts from its reading. A wild one then can command full thrust.

**Spotting jammed steering, or a sensor that's worse than its setup says, is the controller's job.**
Report that thruster as failed. The library doesn't notice, and its report describes the commands,
whether or not the drives carry them out. Beyond its error, a thrust that reads low pulls the command
down at once, and an angle that reads wrong can stall a swing or pull it aside.

## How it decides
1. **Plan** (solver.stet). It shares the request out as if the thrusters could turn at once. The
   moment comes first, then the force's direction, then its size. Where a budget binds, its power
   gets a price (ration.stet), so that it goes to the thrusters that do the most with it. Where a
   turn forces some push, the plan is never worse than the least that it forces (goal.stet).
2. **Stay ready** (ready.stet). The plan starts from a pattern in which the thrusters point in
   toward each other, so a small request only tilts them.
3. **Stay calm** (steering.stet). A nudge, of 2% of what the thrusters can give, swings none by more
   than 40 degrees, and wobbling the stick doesn't add up. The exception is when holding them back
   would cost more than a nudge of push, or over 0.2% of the greatest moment. They're then let out
   10 degrees at a time, up to 90, and only after that are they free to turn round. They're also
   free the first time that the stick is more than a nudge from center, however slowly it got there.
4. **Swing** (heading.stet), as fast as each can, unless that would cost the heading. Within four
   nudges of the plan, they swing in step with the slowest (nudges.stet).
5. **Push** (thrust.stet). At the new angles, it finds the thrusts that come nearest to the request.
   Within four nudges of the plan, the push's size isn't given up to keep its direction.
6. **Round** (steps.stet) to the drives' steps. The plan is rounded too, for the report's forecast.
   If that takes its push from within a nudge to beyond one, less is given up for calm.
7. **Check the steps and the draws** (steps.stet, power.stet). If those thrusts were ever over a
   budget, that switchboard's thrusters would get the least whole steps that they may have instead.

The heading comes first while the thrusters swing, too, so for a while she can get a push that nobody
asked for, or less than she asked for. It shows in the report. This is what was measured on the
ferry, on the way from a met request to a possible one that's a nudge of push away, above 60% of her
greatest push. There were about 95,000 nudges for each row.

| | A nudge | Lost more than a nudge | Worst loss | Worst unasked push |
|-|-:|-:|-:|-:|
| All four | 8 kN | 1 in 2,300 | 15 kN | 32 kN |
| One out | 6 kN | 1 in 8,500 | 10 kN | 26 kN |

The loss is how far the push in her direction fell below the smaller request. At any load, and with
nudges of the turn too, the worst unasked push was 33 kN with all four, 26 kN with one out, and
about 70 kN with two out.

## What it costs in thrust
Staying ready and staying calm both spend thrust, most of all on a small push with thrusters out.
This is what the demo ferry's thrusters give in all, for a sideways push from rest in the pattern:

| Push | All four | One stern thruster out | Both out |
|-:|-:|-:|-:|
| none | 0 kN | 0 kN | 0 kN |
| 100 N | under 1 kN | 50 kN | 44 kN |
| 1 kN | 1 kN | 89 kN | 60 kN |
| 8 kN | 11 kN | 90 kN | 195 kN |
| 145 kN | 181 kN | 157 kN | out of reach |

On a light load, the pattern adds up to 30% of what the working thrusters can give, however small
the push is. Holding back a swing has no such limit: the thrusters may work against each other at
full thrust instead, which is where the 195 kN comes from.

## What's proved
These hold for any layout, request and readings, and those about commands and the report hold on
every tick that isn't refused, with steps or without. rules.stet has their exact wording.
- No thruster is asked for more than its limit, or its weakened limit, or for less than nothing.
- None is asked to swing or ramp faster than it can, from its starting point (see Sensors). A thrust
  may fall faster only when it's dropped, when it's cut back to its limit, or when one tick's ramp
  down would leave its own switchboard over its budget. A stepped one may also fall further by less
  than a step, but only if no step is within its limit and its ramp, or if the lowest steps that its
  switchboard's thrusters can ramp down to are over their budget.
- A stepped thruster's command is a whole number of steps, to within a trillionth of `max_thrust`.
- The commands on a switchboard never draw more than its budget, and the reported draw is theirs.
- A budget is infinite after setup, and only setting it changes it. That's refused just when it's
  NaN or negative, or the switchboard is outside 0 to 7, and then nothing changes.
- While a thruster keeps working, its commanded thrust never rises by more than one tick's ramp,
  whatever its sensors say.
- A working thruster's command never runs away from its readings. Its angle is within its angle error
  and one tick's swing of the reading. Its thrust is at most its thrust error and one tick's ramp
  above the reading.
- A thruster that's failed or unreadable gets no thrust on that same tick, whatever the request
  holds. No other is marked as dropped, whatever the budgets.
- A dropped thruster isn't swung: its command has the last angle that could be read, or 0 if there
  was none. No command holds a NaN or an infinity.
- The reported force and moment are the sum of the commands, and the shortfall is the rest of the request.
- The push is `met` just when its shortfall is within 0.5% of the working thrusters' thrust, and the
  turn just when its shortfall is within 0.5% of their greatest moment. Whether a miss is
  `catching_up` or `given_up` is only tested, and so is `is_short_of_power`.
- A setup is refused just when it has no thrusters, or a number outside the ranges here and in NOTES.md.
- A request is marked unreadable just when a part is NaN or beyond 1e18, and the shortfall is then
  measured from a centered stick.
- A tick is refused only if the arrays are the wrong size, and then changes nothing.
- A tick always ends, never panics and never allocates. C has to pass true sizes and a valid
  `health.kind`, and keep the commands apart from the other arguments.

The proofs are about the commands, and not about what the drives then do. They leave these gaps:
- **Which commands are chosen** within those limits. A library that never pushed, and said so, would
  pass them.
- **Steps.** That a command is the nearest step is only tested. What's proved is that rounding one
  thrust moves it by at most 1.00001 steps, and that the rounding itself leaves angles, and thrusts
  with no step, alone (steps.stet). But setting a step can also change the plan that's rounded. So
  any thruster's angle and thrust may be far from what they'd be with no steps.
- **Arithmetic.** The sums are as floating point works them out, and that they're finite is only
  tested. So is the formula for the shorter way round, which is the same in the claims and the code.

## What's only tested
That the commands are any *good* is only tested, on hundreds of random vessels and failures. The
tests use ticks of 0.03 to 3 seconds and sluggish drives, as well as ideal ones, and some have noisy
sensors. They compare with limits that are worked out separately (bounds.tests).
- **Requests** (layouts.tests, heading.tests). A possible one is met to within a nudge, the heading
  comes first, and no more push is given up than has to be. The solver converges (solver.tests).
- **Forced pushes** (goal.tests). Once settled, a push is no further from the request than the least
  push that the turn forces, and has no less in the request's direction, each to within a nudge.
- **Sensors** (sensors.tests). After a true first reading, and with drives that do as they're told,
  sensors within their errors get the same commands as exact ones. So does a thrust that reads high.
  That leaves out ties, in which rounding decides whether a swing waits a tick for the heading.
- **The first move** (steering.tests). The first request past a nudge is met if it's possible,
  however the stick got there. The next two points leave that move out.
- **Nudges** (steering.tests). One that comes in a single tick doesn't swing a thruster past 40
  degrees if 40 could give the moment, and the push in its line to within 1.9%. If it takes up to
  90, the swing is at most 10 degrees more than it takes. For a request that's out of reach, large
  swings are only counted. About one nudge in 20 swings past 40 degrees, mostly with few thrusters
  left or near their limits, and about one in three just after setup.
- **Push during a nudge** (nudges.tests). Near the ferry's limit, with all four or one out, fewer than
  1 in 200 lose more than a nudge of push on the way. That's also so with steps or a budget.
- **Slow nudges.** One that's spread over many ticks is judged a tick at a time. So one or two in a
  hundred swing past 40 degrees when they needn't have, though in the tests never past 80. That's
  over 20 ticks. Over 300, about one in 20 was measured to.
- **Forecasts** (report.tests, heading.tests). With the stick held, what's `catching_up` ends up met,
  and what's `given_up` doesn't. A miss of almost exactly 0.5% could go either way. And very rarely,
  a push that was given up to save a swing is met after all, by a thruster that's held back for the
  heading.
- **Budgets** (budgets.tests, power.tests). A request that they can cover is met to within a nudge,
  and at most a nudge more is given up than they call for. The heading comes first, even on the tick
  of a cut. The forecasts allow for them, and the alarm is raised when more power would help. Budgets
  that cover the rated powers change no command.
- **Calm on a budget** (steering.tests). A nudge in a single tick is held to the same swings as
  above. With the stick held, budgets that wobble by 3% either way swing no thruster past 20 degrees.
- **Steps** (steps.tests, thrust.tests). A command is the nearest step wherever the limits, ramps and
  budgets allow. None falls past its ramp if its budget could spare it. The forecasts allow for
  steps, even on round requests whose miss is exactly a nudge or exactly what `met` allows.
  A possible or a forced push holds to within a nudge, unless the thrusters are so weakened that their
  steps come to about that much. On the ferry, a possible one is also tested on budgets, with the
  coarsest steps that setup accepts and with lagging drives (budgets.tests). The other points in this
  list are tested without steps, unless they say so.
- **Garbled requests** (layouts.tests). One has just the effect of a centered stick, then and later.
- **Recovery** (layouts.tests). Extreme numbers in one tick don't spoil later ones.
- **Thrust spent** (ready.tests). The table above, and the pattern's limit of 30%.

test/hosts.sh also plays all seven docking runs from C. In each, she comes alongside at under
0.15 m/s, and after the first 25 seconds her heading stays within half a degree.

Thrust is taken to act as commanded. Wash on the hull or on another thruster isn't modeled.
