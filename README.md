# thrust

This library turns a ferry captain's requested push and turn into commands for swiveling thrusters.
A docking controller, written in C, calls it on every tick. It keeps within each thruster's limits
and the generators' power, and drops a failed thruster at once. When thrust or power runs short, it
holds the heading first, and says what it gave up.

The joystick, the alarms and the drives stay with the controller. Before you connect it to any, read
[Using it safely](#using-it-safely).

## Run a docking
These commands build the library, and dock a simulated 80 m ferry in a crosswind. A stern thruster
quits, and then a squall blows her back. The last one picks a few lines out of the log.
```sh
stet build --lib c thrust.stet -o dist/c
cc -O2 -iquote dist/c hosts/c/dock.c hosts/c/docking.c hosts/c/ferry.c dist/c/libthrust.a -lm -o dist/dock
dist/dock squall | sed -n '1,2p;8,9p;16p;21p;$p'
```
```text
time    gap heading  sideways kN   each thruster's kN, and its angle in degrees
   s      m degrees  asked given      bow port     bow stbd   stern port   stern stbd
  60   18.9    -0.3    151   151    58 at  109   41 at  138   54 at   69   33 at   34
  60   18.9    -0.3    151   132    56 at  109   38 at  138   57 at   69      dropped  THRUSTER FAILED
 120   14.3    -0.0    514   253   100 at  127  100 at   47  100 at   94      dropped  PUSH GIVEN UP
 160   14.9     0.1    144   144    67 at  107   17 at  131   74 at   68      dropped
 223    0.2    -0.0    126   126    62 at  107   14 at  143   65 at   63      dropped  alongside
```
The other runs are `calm`, `crosswind`, `failure`, `onshore`, `worn` and `generator`.

## Call it
Set the thrusters up once, and then call `tick` with the request and each thruster's reading. This
program asks two thrusters for more sideways push than they have.
```c
#include "thrust.h"
#include <stdio.h>

int main(void) {
  const thrust_Thruster thrusters[2] = {
      {.x = 30, .max_thrust = 100e3, .ramp_speed = 25e3, .swivel_speed = 0.26},
      {.x = -30, .max_thrust = 60e3, .ramp_speed = 25e3, .swivel_speed = 0.26},
  };
  thrust_PropulsionOrSetupProblem setup = thrust_Propulsion_new((thrust_ThrusterSlice){thrusters, 2}, 0.1);
  if (setup.kind != thrust_PropulsionOrSetupProblem_ok) return 1;

  thrust_Reading readings[2] = {{.health.kind = thrust_Health_healthy}, {.health.kind = thrust_Health_healthy}};
  thrust_Command commands[2] = {0};
  thrust_Report report;
  for (int tick = 0; tick < 200; tick++) {
    thrust_ReportOrTickProblem result = thrust_Propulsion_tick(
        &setup.ok, &(thrust_Effort){.sway = 150e3}, (thrust_ReadingSlice){readings, 2},
        (thrust_MutableCommandSlice){commands, 2});
    if (result.kind != thrust_ReportOrTickProblem_ok) return 1;
    report = result.ok;

    // A real controller sends the commands to the drives, and reads their sensors.
    for (int i = 0; i < 2; i++) readings[i].angle = commands[i].angle, readings[i].thrust = commands[i].thrust;
  }

  printf("%.0f kN to starboard\n", report.delivered.sway / 1e3);
  if (report.turn == thrust_Outcome_met) puts("The heading is held.");
  if (report.push == thrust_Outcome_given_up) puts("The rest of the push is given up.");
  thrust_drop_Propulsion(&setup.ok);
}
```
Save it as dist/first.c, and run it.
```sh
cc -O2 -iquote dist/c dist/first.c dist/c/libthrust.a -lm -o dist/first
dist/first
```
```text
120 kN to starboard
The heading is held.
The rest of the push is given up.
```
The header, dist/c/thrust.h, describes every call and field, and
[hosts/c/example.c](hosts/c/example.c) adds a failure and a garbled request.

Units are meters, newtons, watts, seconds and radians. x is ahead and y is to starboard. Angles and
moments are clockwise, seen from above, and a thruster's angle is the way that it pushes the boat.
Each thruster swivels all the way round, and pushes one way.

The report says what the commands deliver, and what's missing. It marks the push and the turn each
as `met`, as `catching_up` while the thrusters swing and ramp, or as `given_up` if waiting won't
help. `met` means within 0.5% of what the working thrusters can give. A *nudge* is 2% of that.

A tick takes about 40 microseconds with four thrusters, and 5 ms with a thousand. Budgets, steps and
hard turns can make it several times slower, and the slowest seen with four took about 1 ms.

## Using it safely
### Calls
- Use a handle from one thread at a time. Pass true array sizes, and keep the commands apart from the
  other arguments. A tick without one reading and one command for each thruster is refused.
- A `health.kind` that isn't `healthy`, `weakened` or `failed` aborts the program.
- **Raise an alarm on `is_request_unreadable`.** A request with any part NaN or beyond 1e18 counts as a
  centered stick, so the rest of that report may say `met`.
- **Steer only the thrusters whose status is `working`.** One that has failed, or whose reading is
  unreadable, is dropped. Its command has no thrust and the last angle that could be read, so a drive
  that followed it would wander with its sensor.

### Sensors
At setup, say how far each thruster's readings may be off, in `thrust_error` and `angle_error`. One
tick's ramp and swing are measured from the thruster's *starting point*. For thrust, that's its last
command, or its reading plus its error if that's less, with a negative reading counted as zero. For
angle, it's the one nearest to its last command that's within the error of its reading.
- **A first reading is believed.** On the first tick, and on the first after it was dropped, a thruster
  starts from its reading. A wild reading then can command full thrust.
- **The controller has to spot jammed steering, or a sensor that's worse than its setup says,** and
  report that thruster as failed. The library doesn't notice, and its report describes the commands,
  whether or not the drives carry them out. Beyond its error, a low thrust reading pulls the command
  down at once, and a wrong angle can stall a swing or pull it aside.

### Power
Give each thruster its `switchboard`, from 0 to 7, and its `rated_power`. A command draws
rated power × (thrust ÷ greatest thrust)^1.5, and the report's `draws` has each switchboard's total.
`thrust_Propulsion_set_budget` limits that total until the budget is replaced. Budgets are infinite
after setup, and one that's NaN or negative is refused.
- **A lower budget is obeyed on the very next tick,** even if that switchboard's thrusts have to fall
  faster than their ramps. When power returns, they ramp up as usual.
- **`is_short_of_power` is the cue to start a standby generator.** It means that unlimited power would
  give a better push or turn, by more than `met` allows, once the thrusters had swung and ramped. It's
  judged afresh on each tick, so a request on the edge can make it flicker.

### Steps
If a drive takes its thrust in whole steps, set its `thrust_step`, which is otherwise zero. A step must
be from a millionth to a 200th of `max_thrust`, and at most **half of one tick's ramp**, since a larger
one could stall the ferry. So steps of 500 N at 25 kN/s need a tick of at least 0.04 s.
- Each thrust is taken to its nearest step, unless that would break a limit, a ramp or a budget. `met`
  keeps its tolerance, so the steps of a badly weakened thruster can leave a request `given_up`.
- **Set a `thrust_error` that covers the drive's lag** as well as its sensor. Otherwise the thrust rises
  more slowly than it could, and with a reading that's low by most of a tick's ramp, it may not rise.
- To count a command's steps, divide and round to the nearest, since it's whole only to within a
  trillionth of `max_thrust`.

### Known limits
- **A thrust can alternate for good.** With a step of half a tick's ramp, and a budget that only just
  covers the request, a thrust can in rare cases keep going up and down by a step or two. The push can
  then alternate between `met` and `catching_up`. That happens on the demo ferry with steps of 500 N,
  ticks of 0.04 s, the bow port and stern starboard thrusters failed, 1,025 kW shared, and a request
  for (141 kN, -106 kN, -1,198 kN m). With ticks of 0.1 s, she comes to rest.
- **The heading comes first during a swing,** so for a while she can get less push than was asked for,
  or a push that nobody asked for. The report shows it. After a nudge, the worst that were measured on
  the ferry, with at most one thruster out, were a loss of 15 kN and an unasked push of 33 kN. With two
  out, the unasked push reached about 70 kN.
- **A nudge sometimes takes a large swing.** About one in 20 swings a thruster past 40 degrees, mostly
  with few thrusters left or near their limits, and about one in three does just after setup.
- **A forecast can be wrong,** though very rarely. A miss of almost exactly 0.5% could go either way,
  and a push that was given up to save a swing may be met after all.
- **Calm steering costs thrust.** The thrusters lean against each other so that they needn't turn
  round, which adds up to 30% of what they can give to a light load. To save a swing, they may even
  work against each other at full thrust. This is what the ferry's give in all, for a sideways push:

  | Push | All four | One stern thruster out | Both out |
  |-:|-:|-:|-:|
  | none | 0 kN | 0 kN | 0 kN |
  | 100 N | under 1 kN | 50 kN | 44 kN |
  | 1 kN | 1 kN | 89 kN | 60 kN |
  | 8 kN | 11 kN | 90 kN | 195 kN |
  | 145 kN | 181 kN | 157 kN | out of reach |
- **Wash isn't modeled,** whether on the hull or on another thruster.

## How it decides
`tick`, in thrust.stet, goes through six stages. NOTES.md has the rules that they keep.
1. **Find the limits** (thruster.stet, power.stet). It works out what each thruster can do in this tick,
   and how far its budget lets its thrust fall.
2. **Plan** (steering.stet, solver.stet). It shares the request out as if the thrusters could turn at
   once. The moment comes first, then the force's direction, and then its size. The plan keeps the
   thrusters leaning in toward each other and near to where they point, so that they stay calm.
3. **Swing** (nudges.stet, heading.stet). Each thruster turns toward the plan as fast as it can, unless
   that would cost the heading. When the plan is near, they swing in step.
4. **Share out** (draft.stet). At the new angles, it finds the thrusts that come nearest to the request.
5. **Round** (steps.stet). It takes those thrusts to the drives' steps, and that's the answer.
6. **Guard the budgets** (power.stet). If a switchboard were ever over its budget, its thrusters would
   get the least thrust that they may have instead.

## What's proved
`stet prove` shows that these hold for any layout, request and readings. rules.stet has their exact
wording, apart from the one on rounding, which is in steps.stet.
- No thruster is asked for less than nothing, or for more than its limit or its weakened limit.
- None is asked to swing or ramp faster than it can from its starting point. A thrust falls faster only
  when it's dropped, when it's cut back to its limit, or when a ramp down would leave its switchboard
  over its budget. Where no step fits its limit, its ramp and its budget, it may also fall further by
  less than a step.
- While a thruster keeps working, its commanded thrust never rises by more than one tick's ramp,
  whatever its sensors say. Nor does a command run away from its reading: its angle is within the error
  and one tick's swing of it, and its thrust is at most the error and one tick's ramp above it.
- A thruster that's failed or unreadable gets no thrust on that same tick, and isn't swung. No other is
  dropped, and no command holds a NaN or an infinity.
- A stepped thruster's command is a whole number of steps. The rounding stage moves no thrust by more
  than 1.00001 steps, and leaves alone any that has no step.
- The commands on a switchboard never draw more than its budget. That's checked on every tick, by the
  last stage. A budget is infinite after setup, and changes only when a valid one is set.
- The reported force, moment and draws are those of the commands, and the shortfall is the rest of the
  request. The push and the turn are each `met` just when their shortfall is within 0.5%.
- A request is marked unreadable just when a part is NaN or beyond 1e18.
- A setup is refused just when it has no thrusters, or a number outside the ranges in NOTES.md. A tick
  is refused just when its arrays are the wrong size, and then changes nothing.
- A tick that's called as described above always ends, never panics and never allocates.

The proofs are about the commands, and not about what the drives then do. They don't say which commands
are chosen within those limits, so a library that never pushed, and said so, would pass them. Setting a
step can also change the plan, so the commands may be far from what they'd be with no steps.

## What's only tested
`stet test --scripts` checks that the commands are any good. It tries hundreds of random vessels and
failures, with ticks of 0.03 to 3 seconds, and with sluggish drives and noisy sensors as well as ideal
ones. Where a point doesn't mention steps, it's tested without them.
- A possible request is met to within a nudge, the heading comes first, and at most a nudge more is
  given up than has to be, with or without budgets (layouts.tests, heading.tests, budgets.tests).
- A push is never over a nudge worse than the least that the turn forces, with or without steps
  (goal.tests).
- With the stick held, what's `catching_up` ends up met, and what's `given_up` doesn't, with or without
  steps (report.tests). `is_short_of_power` is set when more power would help, and budgets that cover
  the rated powers change no command (budgets.tests).
- Apart from the stick's first move, a nudge in a single tick swings no thruster past 40 degrees if 40
  would do. One that's spread over 20 ticks seldom does, and budgets that wobble by 3% swing none past
  20 (steering.tests). Near the ferry's limit, fewer than 1 nudge in 200 loses more than a nudge of
  push on the way (nudges.tests).
- A command is the nearest step wherever the limits, ramps and budgets allow. With steps, a possible
  request is met to within a nudge, or about the sum of the steps (thrust.tests, steps.tests).
- After a true first reading, sensors within their errors get the same commands as exact ones, apart
  from ties (sensors.tests).
- A garbled request does just what a centered stick does, the report's sums are finite, and extreme
  numbers don't spoil later ticks (layouts.tests). The formula for the shorter way round is only tested
  too, since the claims use the same one (thruster.tests).
- In all seven dockings, she comes alongside at under 0.15 m/s, and after the first 25 seconds her
  heading stays within half a degree (test/hosts.sh). That script also runs this page's examples.
