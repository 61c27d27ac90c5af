// Prints ten readings a second from a simulated tower block, with floors 0 to 18, for the logger.
//
//     tower DAYS [SEED [TRUTH]]
//
// It begins on Monday 4 January 2027. The car jams between floors 7 and 8 on Wednesday at 10:00,
// the logger is off from 14:00 to 17:00 on Thursday, and the car is dead from 09:00 to 15:00 on
// Friday. The next Wednesday it jams again, and is wound down by hand. The file TRUTH gets each
// trip that the logger could see.
#include <math.h>
#include <stdbool.h>
#include <stdint.h>
#include <stdio.h>
#include <stdlib.h>

enum { TOP_FLOOR = 18, JAMMED = -1, TICKS_PER_SECOND = 10, HOUR = 3600, DAY = 24 * HOUR };
static const int64_t START = 1799020800000;
static const double TOP_SPEED = 1.6, THRUST = 0.9;

static const int ERRANDS_PER_HOUR[24] = {2,  1,  0,  0,  0,  2,  8,  30, 40, 18, 14, 14,
                                         16, 14, 12, 16, 22, 32, 30, 18, 12, 9,  6,  3};

static int64_t tick;
static int floor_now;
static double height, door_gust;
static FILE *truth;

static double now(void) { return (double)tick / TICKS_PER_SECOND; }
static double noise(void) { return sqrt(-2 * log(1 - drand48())) * cos(2 * M_PI * drand48()); }
static double wave(double period) { return sin(2 * M_PI * now() / period); }
static bool is_logger_off(void) { return now() >= 3 * DAY + 14 * HOUR && now() < 3 * DAY + 17 * HOUR; }

static void sense(double acceleration) {
  double ground = 100500 + 1800 * wave(3.3 * DAY) + 60 * wave(2 * HOUR) + 2 * wave(200);
  double kelvin = 288 + 2.5 * wave(DAY) + 6 * wave(23 * DAY);
  double pressure = ground * exp(-height / (29.27 * kelvin)) + door_gust + 2 * noise();
  double felt = 9.78 + 0.02 * wave(DAY) + 1.02 * acceleration + 0.04 * noise();
  if (!is_logger_off()) {
    printf("%lld,%lld,%lld\n", (long long)(START + tick * (1000 / TICKS_PER_SECOND)),
           llround(pressure * 1000), llround(felt * 1000));
  }
  tick++;
}

static void stand(double seconds) {
  for (int i = 0; i < seconds * TICKS_PER_SECOND; i++) sense(0);
}

// The doors let in a draft, someone steps in or out, and the doors slam.
static void open_doors(void) {
  stand(1.5);
  door_gust = 5 * noise();
  stand(1);
  for (int i = 0; i < 20; i++) sense(0.4 * exp(-i / 8.0) * wave(0.31));
  stand(1 + 5 * drand48());
  door_gust = 0;
  sense(3 * noise());
  stand(1.5);
}

static void print_place(int floor) {
  if (floor == JAMMED) fputs("between 7 and 8", truth);
  else fprintf(truth, "floor %d", floor);
}

// Speeds up and brakes smoothly, each along half a sine wave.
static void ride_to(int floor) {
  if (floor == floor_now) return;

  double target = floor == JAMMED ? 22.2 : floor == 0 ? 0 : 4.2 + (floor - 1) * 2.75;
  double way = target > height ? 1 : -1, start = height, distance = fabs(target - height);
  double speed = fmin(TOP_SPEED, sqrt(distance * THRUST * 2 / M_PI));
  double ramp = speed / THRUST * M_PI / 2, duration = distance / speed + ramp;
  for (double t = 0; t < duration; t += 1.0 / TICKS_PER_SECOND) {
    bool is_first_half = t < duration / 2;
    double edge = is_first_half ? t : duration - t, phase = M_PI * fmin(edge / ramp, 1);
    double covered = speed * (edge < ramp ? (edge - ramp / M_PI * sin(phase)) / 2 : edge - ramp / 2);
    height = start + way * (is_first_half ? covered : distance - covered);
    sense((is_first_half ? way : -way) * THRUST * sin(phase) + 0.05 * noise());
  }

  if (truth && !is_logger_off()) {
    fputs("trip from ", truth);
    print_place(floor_now);
    fputs(" to ", truth);
    print_place(floor);
    fputc('\n', truth);
  }
  height = target;
  floor_now = floor;
}

// Moves the car at 5 cm/s, which is too slow for a trip.
static void wind_down(double meters) {
  for (int i = 0; i < meters / 0.05 * TICKS_PER_SECOND; i++) {
    height -= 0.05 / TICKS_PER_SECOND;
    sense(0);
  }
}

static void run_errand(void) {
  int home = 1 + lrand48() % TOP_FLOOR, other = drand48() < 0.9 ? 0 : lrand48() % TOP_FLOOR;
  bool is_leaving = drand48() < 0.5;
  ride_to(is_leaving ? home : other);
  open_doors();
  ride_to(is_leaving ? other : home);
  open_doors();
}

static bool is_near(double moment) { return fabs(now() - moment) < 150; }

int main(int argc, char **argv) {
  if (argc < 2 || argc > 4 || (argc == 4 && !(truth = fopen(argv[3], "w")))) {
    fputs("usage: tower DAYS [SEED [TRUTH]]\n", stderr);
    return 1;
  }
  srand48(argc > 2 ? atol(argv[2]) : 1);

  for (stand(10); now() < atof(argv[1]) * DAY; stand(1)) {
    int lie_in = (int)(now() / DAY) % 7 >= 5 ? 2 : 0, hour = (int)(now() / HOUR + 24 - lie_in) % 24;
    if (is_near(2 * DAY + 10 * HOUR)) {
      ride_to(JAMMED);
      stand(1.5 * HOUR);
    } else if (is_near(9 * DAY + 10 * HOUR)) {
      ride_to(JAMMED);
      stand(HOUR);
      wind_down(1.5);
      stand(0.5 * HOUR);
      ride_to(0);
      open_doors();
    } else if (is_near(4 * DAY + 9 * HOUR)) {
      stand(6 * HOUR);
    } else if (is_near(3 * DAY + 14 * HOUR) || is_near(3 * DAY + 17 * HOUR)) {
      continue;  // No trip is half seen, so that TRUTH is exact.
    } else if (drand48() < ERRANDS_PER_HOUR[hour] / (double)HOUR) {
      run_errand();
    }
  }
}
