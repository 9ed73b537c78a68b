// Plays every docking run, and checks each tick and how the ferry fared.
#include "check.h"
#include "docking.h"
#include <math.h>
#include <string.h>

static const double DEGREE = M_PI / 180;

// She has turned to her heading, and her thrusters have left their first angles, by this time.
static const double SETTLED_AT = 25;

typedef struct {
  double docked_at, docking_speed;
  double furthest_east, worst_heading;
  double push_given_up_for, turn_given_up_for, short_of_power_for;
  double swing;  // Of all the thrusters together.
} Summary;

// The ferry's setup gives no sensor errors, so none is allowed for here.
static double starting_thrust(thrust_Reading reading, thrust_Command last) {
  double start = fmax(reading.thrust, 0);
  return last.status == thrust_Status_working ? fmin(start, last.thrust) : start;
}

static double watts_at(thrust_Thruster thruster, double thrust) {
  return thruster.rated_power * pow(thrust / thruster.max_thrust, 1.5);
}

static bool can_ramp_within_budget(const Docking *docking, const thrust_Command last_commands[]) {
  double draw = 0;
  for (int i = 0; i < THRUSTER_COUNT; i++) {
    if (docking->readings[i].health.kind == thrust_Health_failed) continue;
    double start = starting_thrust(docking->readings[i], last_commands[i]);
    draw += watts_at(ferry_thrusters[i], fmax(start - ferry_thrusters[i].ramp_speed * TICK_SECONDS, 0));
  }
  return draw <= docking->budget;
}

static void check_tick(const Docking *docking, const thrust_Command last_commands[]) {
  double draw = 0;
  for (int i = 0; i < THRUSTER_COUNT; i++) {
    thrust_Thruster thruster = ferry_thrusters[i];
    thrust_Reading reading = docking->readings[i];
    thrust_Command command = docking->commands[i];
    CHECK(0 <= command.thrust && command.thrust <= thruster.max_thrust);
    CHECK(fabs(command.angle - reading.angle) <= thruster.swivel_speed * TICK_SECONDS + 1e-12);
    if (reading.health.kind == thrust_Health_failed) {
      CHECK(command.status == thrust_Status_failed && command.thrust == 0);
    } else {
      CHECK(command.status == thrust_Status_working);
      double rise = command.thrust - starting_thrust(reading, last_commands[i]);
      double ramp = thruster.ramp_speed * TICK_SECONDS + 1e-6;
      CHECK(rise <= ramp);
      CHECK(rise >= -ramp || !can_ramp_within_budget(docking, last_commands));
    }
    draw += watts_at(thruster, command.thrust);
  }

  CHECK(draw <= docking->budget);
  CHECK(fabs(draw - docking->report.draws.data[MAIN_SWITCHBOARD]) < 1e-6);
  if (docking->report.is_short_of_power) {
    double time = docking_time(docking);
    CHECK(docking->run->trip_at < time && time <= docking->run->return_at);
  }

  // Drives that do as they're told give just what was reported.
  if (!docking->run->is_worn) {
    thrust_Effort real = ferry_thrust(&docking->ferry), told = docking->report.delivered;
    CHECK(hypot(real.surge - told.surge, real.sway - told.sway) < 1e-6);
    CHECK(fabs(real.moment - told.moment) < 1e-4);
  }
}

// Docks her, and holds her there until five minutes are up.
static Summary play(const Run *run) {
  Summary summary = {.furthest_east = -INFINITY};
  Docking docking = docking_begin(run);
  while (docking_time(&docking) < 300) {
    thrust_Command last_commands[THRUSTER_COUNT];
    memcpy(last_commands, docking.commands, sizeof last_commands);
    docking_tick(&docking);
    check_tick(&docking, last_commands);
    if (docking_time(&docking) < SETTLED_AT) continue;

    if (summary.docked_at == 0 && docking_is_alongside(&docking)) {
      summary.docked_at = docking_time(&docking);
      summary.docking_speed = hypot(docking.ferry.surge, docking.ferry.sway);
    }
    summary.furthest_east = fmax(summary.furthest_east, docking.ferry.east);
    summary.worst_heading = fmax(summary.worst_heading, fabs(docking.ferry.heading));
    if (docking.report.push == thrust_Outcome_given_up) summary.push_given_up_for += TICK_SECONDS;
    if (docking.report.turn == thrust_Outcome_given_up) summary.turn_given_up_for += TICK_SECONDS;
    if (docking.report.is_short_of_power) summary.short_of_power_for += TICK_SECONDS;
    for (int i = 0; i < THRUSTER_COUNT; i++) {
      summary.swing += fabs(docking.commands[i].angle - docking.readings[i].angle);
    }
  }

  CHECK(docking_is_alongside(&docking));
  docking_end(&docking);
  return summary;
}

int main(void) {
  for (int i = 0; i < RUN_COUNT; i++) {
    Summary summary = play(&runs[i]);
    printf("%-9s docked in %.0f s at %.2f m/s, overshot by %.2f m, heading within %.2f degrees, "
           "push given up for %.0f s, swung %.0f degrees\n",
           runs[i].name, summary.docked_at, summary.docking_speed, summary.furthest_east,
           summary.worst_heading / DEGREE, summary.push_given_up_for, summary.swing / DEGREE);

    CHECK(summary.docked_at > 0 && summary.docked_at < (i == SQUALL ? 240 : 180));
    CHECK(summary.docking_speed < 0.15);
    CHECK(summary.furthest_east < 0.5);  // The fenders take half a meter.
    CHECK(summary.worst_heading < 0.5 * DEGREE);
    CHECK(summary.turn_given_up_for == 0);
    CHECK(i == SQUALL || i == GENERATOR ? summary.push_given_up_for > 30 : summary.push_given_up_for == 0);
    CHECK(i == GENERATOR ? summary.short_of_power_for > 30 : summary.short_of_power_for == 0);

    // In a calm, the request hovers around zero, which is where thrusters are apt to spin.
    if (i == CALM) CHECK(summary.swing < THRUSTER_COUNT * 30 * DEGREE);
  }
  return 0;
}
