#include "ferry.h"
#include <math.h>

#define POD(ahead, starboard)                                                                      \
  {.x = ahead, .y = starboard, .max_thrust = 100e3, .ramp_speed = 25e3, .swivel_speed = M_PI / 12, \
   .rated_power = 600e3, .switchboard = MAIN_SWITCHBOARD}

const thrust_Thruster ferry_thrusters[THRUSTER_COUNT] = {
    POD(30, -5), POD(30, 5), POD(-30, -5), POD(-30, 5)};

const thrust_Effort ferry_inertia = {.surge = 1.65e6, .sway = 2.7e6, .moment = 1.1e9};

thrust_Effort ferry_wind_load(const Ferry *ferry, double wind) {
  double ahead = wind * sin(ferry->heading) - ferry->surge;
  double abeam = wind * cos(ferry->heading) - ferry->sway;
  double pressure = 0.5 * 1.225 * hypot(ahead, abeam);

  // She shows 180 m^2 end on and 700 m^2 side on. The side's center is 3 m forward of midships,
  // and moves toward whichever end is upwind.
  double sway = pressure * 0.9 * 700 * abeam;
  return (thrust_Effort){
      .surge = pressure * 0.7 * 180 * ahead,
      .sway = sway,
      .moment = sway * (3 - 12 * cos(atan2(abeam, ahead))),
  };
}

void ferry_drive(Ferry *ferry, const thrust_Command commands[], double response) {
  for (int i = 0; i < THRUSTER_COUNT; i++) {
    thrust_Reading *thruster = &ferry->thrusters[i];
    if (thruster->health.kind == thrust_Health_failed) {
      thruster->thrust = 0;
      continue;
    }

    // Like a real drive, it reports its angle within one turn.
    double swing = remainder(commands[i].angle - thruster->angle, 2 * M_PI);
    thruster->angle = remainder(thruster->angle + response * swing, 2 * M_PI);
    thruster->thrust += response * (commands[i].thrust - thruster->thrust);
  }
}

thrust_Effort ferry_thrust(const Ferry *ferry) {
  thrust_Effort total = {0};
  for (int i = 0; i < THRUSTER_COUNT; i++) {
    double surge = ferry->thrusters[i].thrust * cos(ferry->thrusters[i].angle);
    double sway = ferry->thrusters[i].thrust * sin(ferry->thrusters[i].angle);
    total.surge += surge;
    total.sway += sway;
    total.moment += ferry_thrusters[i].x * sway - ferry_thrusters[i].y * surge;
  }
  return total;
}

static double drag(double speed, double linear, double quadratic) {
  return speed * (linear + quadratic * fabs(speed));
}

void ferry_advance(Ferry *ferry, double wind, double seconds) {
  thrust_Effort thrust = ferry_thrust(ferry), air = ferry_wind_load(ferry, wind);
  const thrust_Effort mass = ferry_inertia;
  double u = ferry->surge, v = ferry->sway, r = ferry->turn;

  double surge = thrust.surge + air.surge - drag(u, 8e3, 6e3) + mass.sway * v * r;
  double sway = thrust.sway + air.sway - drag(v, 30e3, 110e3) - mass.surge * u * r;
  double moment = thrust.moment + air.moment - drag(r, 15e6, 1.7e9) - (mass.sway - mass.surge) * u * v;
  ferry->surge += seconds * surge / mass.surge;
  ferry->sway += seconds * sway / mass.sway;
  ferry->turn += seconds * moment / mass.moment;

  double c = cos(ferry->heading), s = sin(ferry->heading);
  ferry->north += seconds * (c * ferry->surge - s * ferry->sway);
  ferry->east += seconds * (s * ferry->surge + c * ferry->sway);
  ferry->heading += seconds * ferry->turn;
}
