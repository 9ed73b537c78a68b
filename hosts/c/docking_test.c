// Plays every docking run, and checks each tick and how the ferry fared.
#include "check.h"
#include "docking.h"
#include <math.h>
#include <string.h>

static const double DEGREE = M_PI / 180;

// She has turned to her heading, and her thrusters have left their first angles, by this time.
static const double SETTLED_AT = 25;

typedef struct {
  double docked_at, docking_speed;
  double furthest_east, worst_heading;
  double push_given_up_for, turn_given_up_for;
  double swing;  // Of all the thrusters together.
} Summary;

// The ferry's setup gives no sensor errors, so none is allowed for here.
static void check_tick(const Docking *docking, const thrust_Command last_commands[]) {
  for (int i = 0; i < THRUSTER_COUNT; i++) {
    thrust_Thruster thruster = ferry_thrusters[i];
    thrust_Reading reading = docking->readings[i];
    thrust_Command command = docking->commands[i];
    CHECK(0 <= command.thrust && command.thrust <= thruster.max_thrust);
    CHECK(fabs(command.angle - reading.angle) <= thruster.swivel_speed * TICK_SECONDS + 1e-12);
    if (reading.health.kind == thrust_Health_failed) {
      CHECK(command.status == thrust_Status_failed && command.thrust == 0);
    } else {
      CHECK(command.status == thrust_Status_working);
      double start = fmax(reading.thrust, 0);
      if (last_commands[i].status == thrust_Status_working) start = fmin(start, last_commands[i].thrust);
      CHECK(fabs(command.thrust - start) <= thruster.ramp_speed * TICK_SECONDS + 1e-6);
    }
  }

  // Drives that do as they're told give just what was reported.
  if (!docking->run->is_worn) {
    thrust_Effort real = ferry_thrust(&docking->ferry), told = docking->report.delivered;
    CHECK(hypot(real.surge - told.surge, real.sway - told.sway) < 1e-6);
    CHECK(fabs(real.moment - told.moment) < 1e-4);
  }
}

// Docks her, and holds her there until five minutes are up.
static Summary play(const Run *run) {
  Summary summary = {.furthest_east = -INFINITY};
  Docking docking = docking_begin(run);
  while (docking_time(&docking) < 300) {
    thrust_Command last_commands[THRUSTER_COUNT];
    memcpy(last_commands, docking.commands, sizeof last_commands);
    docking_tick(&docking);
    check_tick(&docking, last_commands);
    if (docking_time(&docking) < SETTLED_AT) continue;

    if (summary.docked_at == 0 && docking_is_alongside(&docking)) {
      summary.docked_at = docking_time(&docking);
      summary.docking_speed = hypot(docking.ferry.surge, docking.ferry.sway);
    }
    summary.furthest_east = fmax(summary.furthest_east, docking.ferry.east);
    summary.worst_heading = fmax(summary.worst_heading, fabs(docking.ferry.heading));
    if (docking.report.push == thrust_Outcome_given_up) summary.push_given_up_for += TICK_SECONDS;
    if (docking.report.turn == thrust_Outcome_given_up) summary.turn_given_up_for += TICK_SECONDS;
    for (int i = 0; i < THRUSTER_COUNT; i++) {
      summary.swing += fabs(docking.commands[i].angle - docking.readings[i].angle);
    }
  }

  CHECK(docking_is_alongside(&docking));
  docking_end(&docking);
  return summary;
}

int main(void) {
  for (int i = 0; i < RUN_COUNT; i++) {
    Summary summary = play(&runs[i]);
    printf("%-9s docked in %.0f s at %.2f m/s, overshot by %.2f m, heading within %.2f degrees, "
           "push given up for %.0f s, swung %.0f degrees\n",
           runs[i].name, summary.docked_at, summary.docking_speed, summary.furthest_east,
           summary.worst_heading / DEGREE, summary.push_given_up_for, summary.swing / DEGREE);

    CHECK(summary.docked_at > 0 && summary.docked_at < (i == SQUALL ? 240 : 180));
    CHECK(summary.docking_speed < 0.15);
    CHECK(summary.furthest_east < 0.5);  // The fenders take half a meter.
    CHECK(summary.worst_heading < 0.5 * DEGREE);
    CHECK(summary.turn_given_up_for == 0);
    CHECK(i == SQUALL ? summary.push_given_up_for > 30 : summary.push_given_up_for == 0);

    // In a calm, the request hovers around zero, which is where thrusters are apt to spin.
    if (i == CALM) CHECK(summary.swing < THRUSTER_COUNT * 30 * DEGREE);
  }
  return 0;
}
