// Plays one docking run, and prints the bridge's log.
#include "docking.h"
#include <math.h>
#include <stdio.h>
#include <string.h>

static double degrees(double radians) { return radians * 180 / M_PI; }

static void print_line(const Docking *docking, const char *note) {
  printf("%4.0f %6.1f %7.1f %6.0f %5.0f ", docking_time(docking), -docking->ferry.east,
         degrees(docking->ferry.heading), docking->request.sway / 1e3,
         docking->report.delivered.sway / 1e3);
  for (int i = 0; i < THRUSTER_COUNT; i++) {
    thrust_Command command = docking->commands[i];
    if (command.status == thrust_Status_working) {
      printf("  %3.0f at %4.0f", command.thrust / 1e3, degrees(remainder(command.angle, 2 * M_PI)));
    } else {
      printf("  %11s", "dropped");
    }
  }
  if (docking->run->trip_at > 0) {
    printf("  %5.0f %6.0f", docking->report.draws.data[MAIN_SWITCHBOARD] / 1e3, docking->budget / 1e3);
  }
  if (docking->report.is_short_of_power) printf("  SHORT OF POWER");
  printf("%s%s\n", *note ? "  " : "", note);
}

static const char *alarm_for(const Docking *docking) {
  if (docking->report.is_request_unreadable) return "REQUEST UNREADABLE";
  if (docking->report.turn == thrust_Outcome_given_up) return "CAN'T HOLD HEADING";
  if (docking->report.push == thrust_Outcome_given_up) return "PUSH GIVEN UP";
  return "";
}

static int play(const Run *run) {
  printf("time    gap heading  sideways kN   each thruster's kN, and its angle in degrees%s\n",
         run->trip_at > 0 ? "         power in kW" : "");
  printf("   s      m degrees  asked given      bow port     bow stbd   stern port   stern stbd%s\n",
         run->trip_at > 0 ? "   draw budget" : "");

  Docking docking = docking_begin(run);
  while (!docking_is_alongside(&docking) && docking_time(&docking) < 600) {
    const char *last_alarm = alarm_for(&docking);
    thrust_Status last_status = docking.commands[STERN_STARBOARD].status;
    bool was_short = docking.report.is_short_of_power;
    docking_tick(&docking);

    const char *alarm = alarm_for(&docking);
    if (last_status == thrust_Status_working && docking.commands[STERN_STARBOARD].status != last_status) {
      print_line(&docking, "THRUSTER FAILED");
    } else if (docking.ticks % 100 == 0 || strcmp(alarm, last_alarm) != 0 ||
               docking.report.is_short_of_power != was_short) {
      print_line(&docking, alarm);
    }
  }

  bool is_alongside = docking_is_alongside(&docking);
  print_line(&docking, is_alongside ? "alongside" : "DIDN'T DOCK");
  docking_end(&docking);
  return is_alongside ? 0 : 1;
}

int main(int argc, char **argv) {
  for (int i = 0; argc == 2 && i < RUN_COUNT; i++) {
    if (strcmp(argv[1], runs[i].name) == 0) return play(&runs[i]);
  }

  fputs("usage: dock RUN, where RUN is one of:", stderr);
  for (int i = 0; i < RUN_COUNT; i++) fprintf(stderr, " %s", runs[i].name);
  fputs("\n", stderr);
  return 2;
}
