// A docking controller, which eases the simulated ferry sideways into her berth.
#ifndef DOCKING_H
#define DOCKING_H

#include "ferry.h"

#define TICK_SECONDS 0.1

// What the controller is up against. Times are in seconds, and a time of 0 means never.
typedef struct {
  const char *name;
  double wind;        // Meters a second toward the berth, so a negative one blows her off it.
  double failure_at;  // When the starboard stern thruster quits.
  double squall_at;   // When the wind rises by half, for a minute.
  double trip_at;     // When the larger of her two generators trips.
  double return_at;   // When it's back on the switchboard.
  bool is_worn;       // The drives are sluggish, and their sensors are noisy.
} Run;

enum { CALM, CROSSWIND, FAILURE, ONSHORE, SQUALL, WORN, GENERATOR, RUN_COUNT };
extern const Run runs[RUN_COUNT];

typedef struct {
  const Run *run;
  thrust_Propulsion propulsion;
  Ferry ferry;
  int ticks;
  unsigned noise;

  // The controller follows a mark that moves toward the berth, and learns what else acts on her.
  double mark, mark_speed, felt_wind;
  thrust_Effort trim;

  // What went into the library on the last tick, and what came out.
  double budget;
  thrust_Effort request;
  thrust_Reading readings[THRUSTER_COUNT];
  thrust_Command commands[THRUSTER_COUNT];
  thrust_Report report;
} Docking;

Docking docking_begin(const Run *run);
void docking_tick(Docking *docking);
double docking_time(const Docking *docking);
bool docking_is_alongside(const Docking *docking);
void docking_end(Docking *docking);

#endif
