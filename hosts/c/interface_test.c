// Tries what the docking runs don't reach from C: refusals, faulty inputs, and a tick's speed.
#include "check.h"
#include "ferry.h"
#include <math.h>
#include <time.h>

typedef struct {
  size_t count;
  thrust_Propulsion propulsion;
  thrust_Reading *readings;
  thrust_Command *commands;
} Bench;

static Bench bench_begin(const thrust_Thruster *thrusters, size_t count, double tick_seconds) {
  thrust_PropulsionOrSetupProblem setup =
      thrust_Propulsion_new((thrust_ThrusterSlice){thrusters, count}, tick_seconds);
  CHECK(setup.kind == thrust_PropulsionOrSetupProblem_ok);

  Bench bench = {count, setup.ok, calloc(count, sizeof(thrust_Reading)),
                 calloc(count, sizeof(thrust_Command))};
  CHECK(bench.readings && bench.commands);
  for (size_t i = 0; i < count; i++) bench.readings[i].health.kind = thrust_Health_healthy;
  return bench;
}

static void bench_end(Bench *bench) {
  thrust_drop_Propulsion(&bench->propulsion);
  free(bench->readings);
  free(bench->commands);
}

static thrust_ReportOrTickProblem try_tick(Bench *bench, thrust_Effort request, size_t count) {
  return thrust_Propulsion_tick(&bench->propulsion, &request,
                                (thrust_ReadingSlice){bench->readings, count},
                                (thrust_MutableCommandSlice){bench->commands, count});
}

// Holds a request for some ticks, with thrusters that do as they're told.
static thrust_Report hold(Bench *bench, thrust_Effort request, int ticks) {
  thrust_ReportOrTickProblem result;
  do {
    result = try_tick(bench, request, bench->count);
    CHECK(result.kind == thrust_ReportOrTickProblem_ok);
    for (size_t i = 0; i < bench->count; i++) {
      bench->readings[i].angle = bench->commands[i].angle;
      bench->readings[i].thrust = bench->commands[i].thrust;
    }
  } while (--ticks > 0);
  return result.ok;
}

static void test_refusals(void) {
  thrust_Thruster thrusters[] = {ferry_thrusters[0], {.x = 1}};
  thrust_PropulsionOrSetupProblem setup = thrust_Propulsion_new((thrust_ThrusterSlice){thrusters, 2}, 0.1);
  CHECK(setup.kind == thrust_PropulsionOrSetupProblem_failed);
  CHECK(setup.failed.kind == thrust_SetupProblem_bad_thruster && setup.failed.bad_thruster == 1);

  Bench bench = bench_begin(ferry_thrusters, THRUSTER_COUNT, 0.1);
  thrust_ReportOrTickProblem result = try_tick(&bench, (thrust_Effort){0}, 3);
  CHECK(result.kind == thrust_ReportOrTickProblem_failed);
  CHECK(result.failed == thrust_TickProblem_wrong_count);
  bench_end(&bench);
}

static void set_budget(Bench *bench, int switchboard, double watts) {
  thrust_NothingOrBudgetProblem result = thrust_Propulsion_set_budget(&bench->propulsion, switchboard, watts);
  CHECK(result.kind == thrust_NothingOrBudgetProblem_ok);
}

static thrust_BudgetProblem budget_problem(Bench *bench, int switchboard, double watts) {
  thrust_NothingOrBudgetProblem result = thrust_Propulsion_set_budget(&bench->propulsion, switchboard, watts);
  CHECK(result.kind == thrust_NothingOrBudgetProblem_failed);
  return result.failed;
}

static void test_refused_budgets(void) {
  Bench bench = bench_begin(ferry_thrusters, THRUSTER_COUNT, 0.1);
  set_budget(&bench, 0, 300e3);
  CHECK(budget_problem(&bench, 0, NAN) == thrust_BudgetProblem_bad_budget);
  CHECK(budget_problem(&bench, 0, -1) == thrust_BudgetProblem_bad_budget);
  CHECK(budget_problem(&bench, 8, 1e6) == thrust_BudgetProblem_bad_switchboard);
  CHECK(budget_problem(&bench, -1, 1e6) == thrust_BudgetProblem_bad_switchboard);

  thrust_Report report = hold(&bench, (thrust_Effort){.sway = 300e3}, 300);
  CHECK(report.is_short_of_power && 299e3 < report.draws.data[0] && report.draws.data[0] <= 300e3);
  bench_end(&bench);
}

static void test_garbled_request(void) {
  Bench bench = bench_begin(ferry_thrusters, THRUSTER_COUNT, 0.1);
  thrust_Effort request = {.sway = 145e3};
  hold(&bench, request, 300);

  bench.readings[STERN_STARBOARD].health.kind = thrust_Health_failed;
  CHECK(hold(&bench, (thrust_Effort){.surge = 50e3, .sway = NAN}, 1).is_request_unreadable);
  thrust_Command command = bench.commands[STERN_STARBOARD];
  CHECK(command.status == thrust_Status_failed && command.thrust == 0);
  CHECK(!hold(&bench, request, 1).is_request_unreadable);
  bench_end(&bench);
}

static void test_faulty_readings(void) {
  Bench bench = bench_begin(ferry_thrusters, THRUSTER_COUNT, 0.1);
  thrust_Effort full_ahead = {.surge = 1e6};
  hold(&bench, full_ahead, 100);

  bench.readings[0] = (thrust_Reading){0};
  bench.readings[1].thrust = NAN;
  bench.readings[2].health = (thrust_Health){.kind = thrust_Health_weakened, .weakened = 0.5};
  hold(&bench, full_ahead, 1);
  CHECK(bench.commands[0].status == thrust_Status_failed && bench.commands[0].thrust == 0);
  CHECK(bench.commands[1].status == thrust_Status_unreadable && bench.commands[1].thrust == 0);
  CHECK(bench.commands[2].status == thrust_Status_working && bench.commands[2].thrust == 50e3);
  bench_end(&bench);
}

// Thrust reads 5% low and angles are in whole degrees, 40 times a second.
static void test_sensor_errors(void) {
  const double degree = M_PI / 180;
  thrust_Thruster thrusters[THRUSTER_COUNT];
  for (int i = 0; i < THRUSTER_COUNT; i++) {
    thrusters[i] = ferry_thrusters[i];
    thrusters[i].thrust_error = 5e3;
    thrusters[i].angle_error = degree;
  }

  Bench bench = bench_begin(thrusters, THRUSTER_COUNT, 0.025);
  for (int tick = 1; tick <= 800; tick++) {
    thrust_Report report = hold(&bench, (thrust_Effort){.sway = -360e3}, 1);
    CHECK(tick < 400 || report.push == thrust_Outcome_met);
    for (int i = 0; i < THRUSTER_COUNT; i++) {
      bench.readings[i].angle = round(bench.readings[i].angle / degree) * degree;
      bench.readings[i].thrust *= 0.95;
    }
  }
  bench_end(&bench);
}

static void test_steps(void) {
  thrust_Thruster thrusters[THRUSTER_COUNT];
  for (int i = 0; i < THRUSTER_COUNT; i++) {
    thrusters[i] = ferry_thrusters[i];
    thrusters[i].thrust_step = 500;
  }

  Bench bench = bench_begin(thrusters, THRUSTER_COUNT, 0.1);
  thrust_Report report = hold(&bench, (thrust_Effort){.sway = 145e3}, 300);
  for (int i = 0; i < THRUSTER_COUNT; i++) CHECK(bench.commands[i].thrust == (i % 2 ? 34500 : 56000));
  CHECK(fabs(report.delivered.sway - 144915) <= 5 && fabs(report.draws.data[0] - 746049) <= 50);
  bench_end(&bench);

  thrusters[2].thrust_step = 501;
  thrust_PropulsionOrSetupProblem setup =
      thrust_Propulsion_new((thrust_ThrusterSlice){thrusters, THRUSTER_COUNT}, 0.1);
  CHECK(setup.kind == thrust_PropulsionOrSetupProblem_failed);
  CHECK(setup.failed.kind == thrust_SetupProblem_bad_thruster && setup.failed.bad_thruster == 2);
}

static void test_tick_lengths(void) {
  const double lengths[] = {0.001, 0.02, 1, 30};
  for (int i = 0; i < 4; i++) {
    Bench bench = bench_begin(ferry_thrusters, THRUSTER_COUNT, lengths[i]);
    thrust_Effort request = {.surge = -150e3, .sway = 100e3, .moment = 2e6};
    thrust_Report report = hold(&bench, request, (int)(30 / lengths[i]));
    CHECK(report.push == thrust_Outcome_met && report.turn == thrust_Outcome_met);
    bench_end(&bench);
  }
}

// Throws the stick about over thrusters in a ring, and then checks that they settle. They're on two
// switchboards, whose budgets are `power_share` of their rated powers.
static void test_speed(size_t count, int moves, double power_share, double step) {
  thrust_Thruster *thrusters = calloc(count, sizeof *thrusters);
  CHECK(thrusters);
  for (size_t i = 0; i < count; i++) {
    double around = 2 * M_PI * (i + 0.5) / count;
    thrusters[i] = ferry_thrusters[0];
    thrusters[i].x = 40 * cos(around);
    thrusters[i].y = 7 * sin(around);
    thrusters[i].switchboard = i % 2;
    thrusters[i].thrust_step = step;
  }

  Bench bench = bench_begin(thrusters, count, 0.1);
  for (int i = 0; i < 2; i++) set_budget(&bench, i, power_share * count / 2 * 600e3);
  double all = count * 100e3;
  clock_t start = clock();
  for (int i = 0; i < moves; i++) {
    hold(&bench, (thrust_Effort){all * sin(i) / 2, all * sin(i * 1.7), all * 15 * sin(i * 2.3)}, 20);
  }
  double seconds = (double)(clock() - start) / CLOCKS_PER_SEC / (moves * 20);
  printf("%zu thrusters on %.0f%% power, in steps of %.0f N: %.0f microseconds a tick\n", count,
         power_share * 100, step, seconds * 1e6);
  CHECK(seconds < count * 250e-6);

  thrust_Report report = hold(&bench, (thrust_Effort){.sway = all / 2}, 250);
  CHECK(report.push == thrust_Outcome_met && report.turn == thrust_Outcome_met);
  bench_end(&bench);
  free(thrusters);
}

int main(void) {
  test_refusals();
  test_refused_budgets();
  test_garbled_request();
  test_faulty_readings();
  test_sensor_errors();
  test_steps();
  test_tick_lengths();
  for (int step = 0; step <= 450; step += 450) {
    test_speed(4, 1000, 1, step);
    test_speed(4, 1000, 0.4, step);
    test_speed(1000, 10, 1, step);
    test_speed(1000, 10, 0.4, step);
  }
  return 0;
}
