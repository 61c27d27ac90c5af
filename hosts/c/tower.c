// Prints ten readings a second from a simulated tower block, for the logger.
//
//     tower DAYS [SEED [TRUTH [TOP_FLOOR]]]
//
// Its floors are 0 to 18, unless TOP_FLOOR chooses another of the buildings below.
//
// It begins on Monday 4 January 2027. The car jams between floors 7 and 8 on Wednesday at 10:00,
// the logger is off from 14:00 to 17:00 on Thursday, and the car is dead from 09:00 to 15:00 on
// Friday. The next Wednesday it jams again, and is wound down by hand. The file TRUTH gets each
// trip that the logger could see, and for how many seconds the car stood in each fault.
#include <math.h>
#include <stdbool.h>
#include <stdint.h>
#include <stdio.h>
#include <stdlib.h>

enum { JAMMED = -1, TICKS_PER_SECOND = 10, HOUR = 3600, DAY = 24 * HOUR };
static const int64_t START = 1799020800000;

// `up` is -1 if the accelerometer is mounted upside down. With a `weather` of 1 the pressure changes
// by up to 560 Pa an hour, which is a squall.
static const struct Building {
  int top_floor;
  double lobby, storey, top_speed, thrust, up, pressure, kelvin, weather;
} BUILDINGS[] = {
  {18, 4.2, 2.75, 1.6, 0.9, 1, 100500, 288, 1},
  {9, 3.0, 3.0, 0.63, 0.6, -1, 84000, 278, 0.5},  // Slow, evenly spaced, and in a cold mountain town.
  {29, 5.0, 2.9, 2.5, 1.1, 1, 101300, 301, 0.5},  // Fast, and in the tropics.
}, *building = BUILDINGS;

static const int ERRANDS_PER_HOUR[24] = {2,  1,  0,  0,  0,  2,  8,  30, 40, 18, 14, 14,
                                         16, 14, 12, 16, 22, 32, 30, 18, 12, 9,  6,  3};

static int64_t tick;
static int floor_now;
static double height, door_gust, arrived;
static bool has_failed;
static FILE *truth;

static double now(void) { return (double)tick / TICKS_PER_SECOND; }
static double noise(void) { return sqrt(-2 * log(1 - drand48())) * cos(2 * M_PI * drand48()); }
static double wave(double period) { return sin(2 * M_PI * now() / period); }
static bool is_logger_off(void) { return now() >= 3 * DAY + 14 * HOUR && now() < 3 * DAY + 17 * HOUR; }

static void sense(double acceleration) {
  double weather = 1800 * wave(3.3 * DAY) + 60 * wave(2 * HOUR) + 2 * wave(200);
  double ground = building->pressure + building->weather * weather;
  double kelvin = building->kelvin + 2.5 * wave(DAY) + 6 * wave(23 * DAY);
  double pressure = ground * exp(-height / (29.27 * kelvin)) + door_gust + 2 * noise();
  double felt = 9.78 + 0.02 * wave(DAY) + 1.02 * acceleration + 0.04 * noise();
  if (!is_logger_off()) {
    printf("%lld,%lld,%lld\n", (long long)(START + tick * (1000 / TICKS_PER_SECOND)),
           llround(pressure * 1000), llround(building->up * felt * 1000));
  }
  tick++;
}

static void stand(double seconds) {
  for (int i = 0; i < seconds * TICKS_PER_SECOND; i++) sense(0);
}

// The doors let in a draft, someone steps in or out, and the doors slam.
static void open_doors(void) {
  stand(1.5);
  door_gust = 5 * noise();
  stand(1);
  for (int i = 0; i < 20; i++) sense(0.4 * exp(-i / 8.0) * wave(0.31));
  stand(1 + 5 * drand48());
  door_gust = 0;
  sense(3 * noise());
  stand(1.5);
}

static void print_place(int floor) {
  if (floor == JAMMED) fputs("between 7 and 8", truth);
  else fprintf(truth, "floor %d", floor);
}

static double height_of(int floor) {
  if (floor == JAMMED) return height_of(7) + 1.5;
  return floor == 0 ? 0 : building->lobby + (floor - 1) * building->storey;
}

// Speeds up and brakes smoothly, each along half a sine wave.
static void ride_to(int floor) {
  if (floor == floor_now) return;
  if (truth && has_failed) fprintf(truth, "stood %.0f\n", now() - arrived);

  double target = height_of(floor), thrust = building->thrust;
  double way = target > height ? 1 : -1, start = height, distance = fabs(target - height);
  double speed = fmin(building->top_speed, sqrt(distance * thrust * 2 / M_PI));
  double ramp = speed / thrust * M_PI / 2, duration = distance / speed + ramp;
  for (double t = 0; t < duration; t += 1.0 / TICKS_PER_SECOND) {
    bool is_first_half = t < duration / 2;
    double edge = is_first_half ? t : duration - t, phase = M_PI * fmin(edge / ramp, 1);
    double covered = speed * (edge < ramp ? (edge - ramp / M_PI * sin(phase)) / 2 : edge - ramp / 2);
    height = start + way * (is_first_half ? covered : distance - covered);
    sense((is_first_half ? way : -way) * thrust * sin(phase) + 0.05 * noise());
  }

  if (truth && !is_logger_off()) {
    fputs("trip from ", truth);
    print_place(floor_now);
    fputs(" to ", truth);
    print_place(floor);
    fputc('\n', truth);
  }
  height = target;
  floor_now = floor;
  arrived = now();
  has_failed = floor == JAMMED;
}

// Moves the car at 5 cm/s, which is too slow for a trip.
static void wind_down(double meters) {
  for (int i = 0; i < meters / 0.05 * TICKS_PER_SECOND; i++) {
    height -= 0.05 / TICKS_PER_SECOND;
    sense(0);
  }
}

static void run_errand(void) {
  int top = building->top_floor;
  int home = 1 + lrand48() % top, other = drand48() < 0.9 ? 0 : lrand48() % top;
  bool is_leaving = drand48() < 0.5;
  ride_to(is_leaving ? home : other);
  open_doors();
  ride_to(is_leaving ? other : home);
  open_doors();
}

static bool is_near(double moment) { return fabs(now() - moment) < 150; }

static const struct Building *find_building(int top_floor) {
  for (size_t at = 0; at < sizeof BUILDINGS / sizeof *BUILDINGS; at++) {
    if (BUILDINGS[at].top_floor == top_floor) return &BUILDINGS[at];
  }
  return NULL;
}

int main(int argc, char **argv) {
  if (argc > 4) building = find_building(atoi(argv[4]));
  if (argc < 2 || argc > 5 || !building || (argc > 3 && !(truth = fopen(argv[3], "w")))) {
    fputs("usage: tower DAYS [SEED [TRUTH [TOP_FLOOR]]]\n", stderr);
    return 1;
  }
  srand48(argc > 2 ? atol(argv[2]) : 1);

  for (stand(10); now() < atof(argv[1]) * DAY; stand(1)) {
    int lie_in = (int)(now() / DAY) % 7 >= 5 ? 2 : 0, hour = (int)(now() / HOUR + 24 - lie_in) % 24;
    if (is_near(2 * DAY + 10 * HOUR)) {
      ride_to(JAMMED);
      stand(1.5 * HOUR);
    } else if (is_near(9 * DAY + 10 * HOUR)) {
      ride_to(JAMMED);
      stand(HOUR);
      wind_down(1.5);
      stand(0.5 * HOUR);
      ride_to(0);
      open_doors();
    } else if (is_near(4 * DAY + 9 * HOUR)) {
      has_failed = true;
      stand(6 * HOUR);
    } else if (is_near(3 * DAY + 14 * HOUR) || is_near(3 * DAY + 17 * HOUR)) {
      continue;  // No trip is half seen, so that TRUTH is exact.
    } else if (drand48() < ERRANDS_PER_HOUR[hour] / (double)HOUR) {
      run_errand();
    }
  }
}
