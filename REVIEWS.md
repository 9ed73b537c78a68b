# Reviews

## 2027-01-07, at 40d774f
Two bugs were found, both with thrust steps.

**What was tried,** from C callers that aren't committed:
- 80,000 requests built from known answers, on the ferry and on random vessels, with and without
  steps, budgets, failures and weakening. Ticks were 0.02 to 1 s.
- Round requests up to and past the limits, each against the same vessel with no steps. That took in
  lagging drives, and thrusters in line, all in one place, or far from the reference point.
- Nudges, a shaking stick and wobbling budgets, with steps. None swung a thruster too far.
- The gaps that README.md and NOTES.md name, and the table of thrust spent, which is right.
- 180,000 ticks with no steps were bit for bit those of the build before steps. With steps, the
  slowest of as many took 1.2 ms.

Each case below begins just after setup, on the demo ferry, with each thruster rated at 600 kW and
given a step of 500 N. Sensors are exact and the drives carry out each command, unless it says
otherwise. Requests are (ahead, to starboard, moment).

### Bug 1: on a budget, the thrusters can stop for good, well short of a push that they could give
- **Input.** Ticks are 0.02 s, so a step is one tick's ramp, which setup allows. The bow starboard
  thruster is failed, and all four share a budget of 1,100 kW. Hold (-160 kN, 0, -4,200 kN m).
- **Right answer.** The push to within a nudge, which is 6 kN here (rule 5 in NOTES.md). It's possible
  in these steps: with ticks of 0.1 s, they settle at 99,500, 0, 73,500 and 33,500 N, which gives
  -158,924 N for 1,090 kW, and is `met`. And what's `catching_up` has to end up met.
- **What it did.** After 9.4 s the commands stop changing, at 100,000, 0, 13,500 and 84,500 N. That
  gives -143,771 N, which is 16 kN short. An hour later they're the same, the push is still
  `catching_up`, and `is_short_of_power` is false, so nothing raises an alarm. A `thrust_error` of
  5 kN, README.md's cure for such a step, changes nothing. With no steps, the push is met.
- **A larger miss.** The same ticks and failure, with the bow on 800 kW and the stern on a
  switchboard of 500 kW. Hold (-130 kN, 5 kN, 4,400 kN m) for 60 s, and then (160 kN, 0, 4,400 kN m).
  It stays at 128,530 N, 31 kN short and `catching_up`. With no steps, it gives 159,989 N.
- **Out of reach, it gives up too much.** The same, but the bow has 550 kW. Hold (-5 kN, -15 kN,
  -4,500 kN m) for 60 s, and then (-170 kN, 40 kN, -4,500 kN m). It stays at 122 kN of push, where no
  steps give 156 kN. At most a nudge more should be given up.
- **How often.** About 1 in 400 possible requests near the budgets' limit stayed `catching_up`, at
  0.02 s. It was also seen at 0.1 s with ramps of 5 kN/s, up to 14 kN short. It wasn't seen on the
  ferry without a budget, or with a step of 0.8 of a tick's ramp or less.

### Bug 2 (minor): a push is reported as given up, and then met
- **Input.** Ticks are 0.1 s, there's no budget, and both stern thrusters are failed. Hold
  (0, 0, 100 kN m).
- **Right answer.** One forecast, since nothing changes. `given_up` means that waiting won't help.
  With no steps it's `given_up` for good, and one thruster swings 50 degrees and gives 3,817 N.
- **What it did.** The push is `given_up` on ticks 1 and 2, `catching_up` from tick 3, and `met` from
  tick 77, with a shortfall of 0. So there's a false alarm. The thrusters end at 72 and -108 degrees,
  with 31,500 N each.

### For the owner to decide
README.md or NOTES.md names each of these, and each could hurt. Ticks are 0.1 s unless it says so.
1. **Should setup accept a step that's a whole tick's ramp?** Apart from bug 1, it's fragile. At 0.02 s,
   with no `thrust_error`, ask for 200 kN ahead. If the thrusts read just 1 N low, she has 1.8 kN after
   a minute. If the drives make a tenth of each change in a tick, she has 26 kN, where no steps give
   all 200. Both say `catching_up`.
2. **Should a first reading be believed after a fault?** With the stick centered, a thrust that reads
   NaN on one tick and 1e6 on the next gets a command of 100 kN on that tick.
3. **May a command be between steps?** This is the first open question in NOTES.md, and it can last
   longer than one tick. At 0.02 s and full ahead, a limit that fell by 610 N a tick put 98 of 100
   commands between steps. A controller that rounds those has a report that its drives don't match.
4. **May rounding cost the heading, or more than a nudge?** With only the bow port thruster left, at
   40%, (0, 20,240 N, 607.2 kN m) has its turn `given_up`, and with no steps it's met. With all four at
   10%, 26.2 kN ahead came out 858 N short, and a nudge is 800 N. Both are reported.
5. **Is it enough to leave jammed steering to the controller?** With the bow port thruster stuck
   ahead and read as such, 145 kN to starboard is `met`. But the commands keep 48 kN on that thruster,
   and take 240 kN in all, where 181 kN is usual.
6. **Should a garbled request be able to say `met`?** A NaN in the moment alone takes a push of 145 kN
   down to nothing, with both parts `met`. Only `is_request_unreadable` shows it.
7. **Is calm worth this much thrust?** With both stern thrusters out, 8 kN sideways takes 195 kN.

## 2027-01-07, second review, at c6174e2
Three more bugs were found, of which the first is serious. The code hasn't changed since the review
above, so its two bugs still stand. This one looked mostly at drives with no steps.

**What was tried,** from C callers that aren't committed:
- Which way she's pushed when the push is given up, and while the thrusters swing. That found bugs 1
  and 2.
- 140,000 held requests, most built from known answers, on the ferry and on vessels with very unequal
  thrusters, with and without budgets. None stalled, and no forecast was wrong.
- 6,000 slow sweeps of the stick. The worst miss was 2.003%, where a nudge is 2%.
- 24,000 wobbling sticks and budgets, on up to four switchboards. None kept a thruster swinging more
  than 40 degrees.
- Drives that lag by up to 2 s, readings up to five ticks late, biased sensors and flickering faults.
- Sticks, budgets and weakened shares that fade toward zero. The slowest of 1.5 million ticks took
  1.1 ms.
- The C interface under valgrind: four handles on four threads, null arrays, a setup array that's
  then freed, and flush-to-zero arithmetic. All were fine.

Each case below begins just after setup, on the demo ferry, with no steps or budgets and ticks of
0.1 s. Sensors are exact and the drives carry out each command. Requests are (ahead, to starboard,
moment), in kN and kN m, and each is held for 60 s.

### Bug 1: when a turn forces some push, asking to go ahead can drive her hard astern
- **Input.** Both bow thrusters are failed. Ask for (100, 50, 3,000).
- **Right answer.** The whole turn, and a push that's no further from the request than if she hadn't
  asked for one. After the heading comes the push's direction (NOTES.md, and step 1 in README.md). The
  turn forces some push to port, but none astern: (0, 0, 3,000) gives 0 ahead and 69 kN to port, and
  (100, -90, 3,000) is `met`. Both are nearer to the request, in direction and in shortfall.
- **What it did.** It gives **115 kN astern** and 86 kN to port, which is 170 degrees from the request,
  and an hour later it's the same. The report's figures are true, with the push `given_up` and the
  turn `met`. But the captain would be better off asking for no push at all.
- **With all four healthy.** The same happens if the bow has its own switchboard, with a budget of 0.
  Steps of 500 N make no difference.
- **With one stern thruster out,** as in SPEC.md. Stern starboard is failed, and (-100, -50, 8,000)
  gives 31 kN ahead. The turn alone gives 1 kN ahead, and (-80, 80, 8,000) is `met`.
- **With only the bow port thruster left.** (20, 0, -300) gives 10 kN ahead, but (100, 0, -300) gives
  18 kN astern. (96, -26, -300) is `met`, and is only 15 degrees off that request.
- **How often.** On a grid of round pushes and turns, asking for the push drove her over a nudge the
  wrong way, beyond what the turn alone does, in 40 of 2,592 requests with one thruster out, 234 of
  2,016 with both stern ones out, and 373 of 1,440 with one left. It wasn't seen with all four and no
  budget, or with one left at each end.

### Bug 2: near her limit, a nudge for more push takes a fifth of it away for a while
- **Input.** All four are healthy. Ask for (16, -256, 4,190), which is `met`, and then for
  (16, -264, 4,190), which is one nudge more.
- **Right answer.** A push that stays near 256 to 264 kN to port. The heading doesn't call for less,
  since the moment is unchanged and the old commands already gave it. README.md's worst case for
  unasked push after a nudge is about 10 kN, and that's with a thruster out.
- **What it did.** All four thrusters ramp down, and after 0.7 s she has 205 kN to port and 9 kN
  astern, which is 64 kN from the request. The push is `catching_up`, and `met` again within 3.5 s.
- **With stern starboard failed.** (0, -284, -3,400) and then (0, -290, -3,400) dips to 247 kN. With
  no turn at all, (0, -197, 0) and then (0, -203, 0) dips to 185 kN.
- **How often.** Above 60% of the push that she can give, about 1 nudge in 400 left her over 5% of her
  thrust short, with all four. With one out, it was up to 1 in 100.

### Bug 3 (minor): setup refuses some steps that are exactly one tick's ramp
- **Input.** Ticks are 0.018 s, and a thruster that ramps at 25,000 N/s has a step of 450 N.
- **Right answer.** It's accepted, since a step may be as much as one tick's ramp, which is 450 N.
- **What it did.** It's refused as `bad_thruster`. So is 225 N at 0.009 s. This is moot if the owner
  rules out such steps (the first question in the review above).

### For the owner to decide
1. **Should a flickering fault be latched?** NOTES.md says that nothing is. At (0, 145, 0), let stern
   starboard be failed for one tick in every 20, losing its thrust each time. It's loaded up again
   after each, so the turn isn't `met` on 15% of ticks, and is off by up to 560 kN m. If it stays
   failed, the other three hold the turn exactly.
2. **When a turn forces a sideways push, should she still get the push that she asked for?** With both
   stern thrusters failed, (-100, 0, 2,000) gives only 4 kN astern, with 34 kN to starboard.
   (-100, 60, 2,000) is `met`. So nearly all her braking is given up to save 26 kN sideways, though
   that leaves the push 84 degrees off the request instead of 31.
