// A simulated double-ended ferry: 80 m long, 1,500 t, with a swiveling thruster at each corner.
#ifndef FERRY_H
#define FERRY_H

#include "thrust.h"

enum { BOW_PORT, BOW_STARBOARD, STERN_PORT, STERN_STARBOARD, THRUSTER_COUNT };

// It feeds all four thrusters.
enum { MAIN_SWITCHBOARD };

extern const thrust_Thruster ferry_thrusters[THRUSTER_COUNT];

// Her mass along each axis, with the water that she drags along: kg, kg and kg m^2.
extern const thrust_Effort ferry_inertia;

// North is along the berth, and east is toward it. She's alongside when all three are 0.
typedef struct {
  double north, east, heading;  // Meters and radians.
  double surge, sway, turn;     // Her speeds along her own axes.
  thrust_Reading thrusters[THRUSTER_COUNT];
} Ferry;

// What a wind that blows toward the east at `wind` m/s does to her.
thrust_Effort ferry_wind_load(const Ferry *ferry, double wind);

// `response` is the share of each commanded change that the drives make, which is 1 at best.
void ferry_drive(Ferry *ferry, const thrust_Command commands[], double response);

// What her thrusters are doing to her now.
thrust_Effort ferry_thrust(const Ferry *ferry);

void ferry_advance(Ferry *ferry, double wind, double seconds);

#endif
