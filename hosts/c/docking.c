#include "docking.h"
#include <math.h>
#include <stdio.h>
#include <stdlib.h>

const Run runs[RUN_COUNT] = {
    [CALM] = {.name = "calm"},
    [CROSSWIND] = {.name = "crosswind", .wind = -18},
    [FAILURE] = {.name = "failure", .wind = -18, .failure_at = 60},
    [ONSHORE] = {.name = "onshore", .wind = 18, .failure_at = 110},
    [SQUALL] = {.name = "squall", .wind = -18, .failure_at = 60, .squall_at = 80},
    [WORN] = {.name = "worn", .wind = -18, .failure_at = 60, .is_worn = true},
    [GENERATOR] = {.name = "generator", .wind = -18, .trip_at = 60, .return_at = 100},
};

// The watts that each generator can spare for the thrusters.
static const double LARGE_GENERATOR = 2000e3, SMALL_GENERATOR = 400e3;

static void give_up(const char *why) {
  fprintf(stderr, "%s\n", why);
  exit(1);
}

Docking docking_begin(const Run *run) {
  thrust_PropulsionOrSetupProblem setup =
      thrust_Propulsion_new((thrust_ThrusterSlice){ferry_thrusters, THRUSTER_COUNT}, TICK_SECONDS);
  if (setup.kind != thrust_PropulsionOrSetupProblem_ok) give_up("the setup was refused");

  // She begins 30 m off and a little askew, with her thrusters idle and pointing ahead.
  Docking docking = {
      .run = run,
      .propulsion = setup.ok,
      .ferry = {.north = -4, .east = -30, .heading = 0.03},
      .mark = -30,
      .felt_wind = run->wind,
      .budget = INFINITY,
  };
  for (int i = 0; i < THRUSTER_COUNT; i++) docking.ferry.thrusters[i].health.kind = thrust_Health_healthy;
  return docking;
}

void docking_end(Docking *docking) { thrust_drop_Propulsion(&docking->propulsion); }

double docking_time(const Docking *docking) { return docking->ticks * TICK_SECONDS; }

bool docking_is_alongside(const Docking *docking) {
  const Ferry *ferry = &docking->ferry;
  return fabs(ferry->east) < 0.25 && fabs(ferry->north) < 0.5 && fabs(ferry->heading) < 0.01;
}

static double wind_at(const Run *run, double time) {
  double gusts = 0.06 * sin(time / 4.3) + 0.04 * sin(time / 1.7 + 1);
  double into_squall = run->squall_at > 0 ? time - run->squall_at : -1;
  double squall = fmax(0, fmin(1, fmin(into_squall, 60 - into_squall) / 8));
  return run->wind * (1 + gusts + 0.5 * squall);
}

// The mark slows down well before the berth, so that she doesn't overrun it, and waits for her if
// she falls behind. While she's short of power it keeps to her pace, or the trim would wind up as she
// made up the ground afterward, and carry her into the fenders.
static void move_mark(Docking *docking) {
  double wanted_speed = fmin(0.25, -docking->mark / 28);
  docking->mark_speed += (wanted_speed - docking->mark_speed) * TICK_SECONDS / 4;
  double pace = docking->report.is_short_of_power ? docking->ferry.sway : docking->mark_speed;
  docking->mark += pace * TICK_SECONDS;
  if (docking->mark > docking->ferry.east + 2) {
    docking->mark = docking->ferry.east + 2;
    docking->mark_speed = 0;
  }
}

// A critically damped PID loop, which answers in about 1 / `rate` seconds. It doesn't learn from an
// error that comes of the thrusters falling short.
static double correction(double error, double speed_error, double rate, double mass, double *trim,
                         thrust_Outcome outcome) {
  double spring = mass * rate * rate * error;
  if (outcome == thrust_Outcome_met) *trim += spring * rate / 6 * TICK_SECONDS;
  return spring + 2 * mass * rate * speed_error + *trim;
}

static thrust_Effort choose_request(Docking *docking) {
  const Ferry *ferry = &docking->ferry;
  const thrust_Report *last = &docking->report;
  double c = cos(ferry->heading), s = sin(ferry->heading);
  double north = -ferry->north, east = docking->mark - ferry->east;

  thrust_Effort air = ferry_wind_load(ferry, docking->felt_wind), *trim = &docking->trim;
  double surge = correction(c * north + s * east, s * docking->mark_speed - ferry->surge, 0.08,
                            ferry_inertia.surge, &trim->surge, last->push);
  double sway = correction(c * east - s * north, c * docking->mark_speed - ferry->sway, 0.1,
                           ferry_inertia.sway, &trim->sway, last->push);
  double moment =
      correction(-ferry->heading, -ferry->turn, 0.15, ferry_inertia.moment, &trim->moment, last->turn);
  return (thrust_Effort){
      .surge = surge - air.surge, .sway = sway - air.sway, .moment = moment - air.moment};
}

// Returns a number from -1 to 1, in the same sequence on every machine.
static double next_noise(Docking *docking) {
  docking->noise = docking->noise * 1664525u + 1013904223u;
  return (docking->noise >> 8) / (double)(1 << 23) - 1;
}

static void read_sensors(Docking *docking) {
  for (int i = 0; i < THRUSTER_COUNT; i++) {
    docking->readings[i] = docking->ferry.thrusters[i];
    if (docking->run->is_worn) {
      docking->readings[i].angle += 0.005 * next_noise(docking);
      docking->readings[i].thrust += 500 * next_noise(docking);
    }
  }
}

static void update_budget(Docking *docking) {
  const Run *run = docking->run;
  double time = docking_time(docking);
  bool is_tripped = time >= run->trip_at && (run->return_at == 0 || time < run->return_at);
  docking->budget = SMALL_GENERATOR + (is_tripped ? 0 : LARGE_GENERATOR);

  thrust_NothingOrBudgetProblem result =
      thrust_Propulsion_set_budget(&docking->propulsion, MAIN_SWITCHBOARD, docking->budget);
  if (result.kind != thrust_NothingOrBudgetProblem_ok) give_up("a budget was refused");
}

void docking_tick(Docking *docking) {
  const Run *run = docking->run;
  double time = docking_time(docking), wind = wind_at(run, time);
  if (run->failure_at > 0 && time >= run->failure_at) {
    docking->ferry.thrusters[STERN_STARBOARD].health.kind = thrust_Health_failed;
  }

  if (run->trip_at > 0) update_budget(docking);
  read_sensors(docking);
  docking->felt_wind += (wind - docking->felt_wind) * TICK_SECONDS / 3;
  move_mark(docking);
  docking->request = choose_request(docking);

  thrust_ReportOrTickProblem result = thrust_Propulsion_tick(
      &docking->propulsion, &docking->request, (thrust_ReadingSlice){docking->readings, THRUSTER_COUNT},
      (thrust_MutableCommandSlice){docking->commands, THRUSTER_COUNT});
  if (result.kind != thrust_ReportOrTickProblem_ok) give_up("a tick was refused");
  docking->report = result.ok;

  ferry_drive(&docking->ferry, docking->commands, run->is_worn ? 0.6 : 1);
  ferry_advance(&docking->ferry, wind, TICK_SECONDS);
  docking->ticks++;
}
