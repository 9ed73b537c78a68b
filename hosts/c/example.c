// The smallest caller: asks for a sideways push that's too much once a stern thruster has failed.
// On one tick, the request is garbled.
#include "thrust.h"
#include <math.h>
#include <stdio.h>

enum { COUNT = 4 };

int main(void) {
  const thrust_Thruster thrusters[COUNT] = {
      {.x = 30, .y = -5, .max_thrust = 100e3, .ramp_speed = 25e3, .swivel_speed = 0.26},
      {.x = 30, .y = 5, .max_thrust = 100e3, .ramp_speed = 25e3, .swivel_speed = 0.26},
      {.x = -30, .y = -5, .max_thrust = 100e3, .ramp_speed = 25e3, .swivel_speed = 0.26},
      {.x = -30, .y = 5, .max_thrust = 100e3, .ramp_speed = 25e3, .swivel_speed = 0.26},
  };
  thrust_PropulsionOrSetupProblem setup =
      thrust_Propulsion_new((thrust_ThrusterSlice){thrusters, COUNT}, 0.1);
  if (setup.kind != thrust_PropulsionOrSetupProblem_ok) return 1;

  thrust_Reading readings[COUNT];
  for (int i = 0; i < COUNT; i++) readings[i] = (thrust_Reading){.health.kind = thrust_Health_healthy};

  const char *outcomes[] = {
      [thrust_Outcome_met] = "met",
      [thrust_Outcome_catching_up] = "catching up",
      [thrust_Outcome_given_up] = "given up",
  };

  for (int tick = 0; tick <= 400; tick++) {
    const thrust_Effort request = {.surge = 0, .sway = tick == 150 ? NAN : 300e3, .moment = 0};
    if (tick == 201) readings[3].health.kind = thrust_Health_failed;

    thrust_Command commands[COUNT] = {0};
    thrust_ReportOrTickProblem result =
        thrust_Propulsion_tick(&setup.ok, &request, (thrust_ReadingSlice){readings, COUNT},
                               (thrust_MutableCommandSlice){commands, COUNT});
    if (result.kind != thrust_ReportOrTickProblem_ok) return 1;

    // A real controller sends the commands to the drives, and reads their sensors.
    for (int i = 0; i < COUNT; i++) {
      readings[i].angle = commands[i].angle;
      readings[i].thrust = commands[i].thrust;
    }

    if (result.ok.is_request_unreadable) {
      printf("%4.1f s: REQUEST UNREADABLE, taken as a centered stick\n", tick * 0.1);
    }
    if (tick == 20 || tick == 200 || tick == 201 || tick == 400) {
      printf("%4.1f s: %3.0f kN to starboard, push %s, turn %s\n", tick * 0.1,
             result.ok.delivered.sway / 1e3, outcomes[result.ok.push], outcomes[result.ok.turn]);
    }
  }

  thrust_drop_Propulsion(&setup.ok);
  return 0;
}
