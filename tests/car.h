// A simulated car with noisy sensors, and its diary, for the tests in C. Its units are meters,
// seconds and pascals. Tests are in C where they take days of readings, since a Stet test isn't optimized.
#include <math.h>
#include <stdio.h>
#include <stdlib.h>
#include <string.h>
#include "elevator.h"

#define CHECK(condition) \
  ((condition) ? (void)0 : (printf("%s:%d failed: %s\n", __FILE__, __LINE__, #condition), exit(1)))

enum { HOUR = 3600, DAY = 24 * HOUR, WEEK = 7 * DAY, MAX_FLOORS = 40 };

// Monday 4 January 2027, at midnight UTC.
static const int64_t START = 1799020800000;

// Both have a standard deviation of 1. The second is quicker to draw, and never beyond 3.
static inline double normal_noise(void) { return sqrt(-2 * log(1 - drand48())) * cos(2 * M_PI * drand48()); }
static inline double bounded_noise(void) { return 2 * (drand48() + drand48() + drand48() - 1.5); }

static struct Car {
  // The number of the next reading. There are ten a second.
  int64_t tick;
  double height, top_speed, thrust;

  // For how long the car approaches each stop at 0.25 m/s, if it has two speeds.
  double approach;

  // `weather` is how much the pressure rises in an hour.
  double ground_pressure, weather, pressure_noise;

  // The temperature swings this far each way in a day. `phase` is how far into that day it begins.
  double kelvin, swing, phase;
  double (*noise)(void);
} car = {
  .top_speed = 1, .thrust = 0.7, .ground_pressure = 101325, .pressure_noise = 1.5, .kelvin = 293,
  .noise = normal_noise,
};

// Each test says what becomes of a reading.
static void deliver(const elevator_Reading *reading);

static inline double now(void) { return car.tick / 10.0; }

static inline void sense(double acceleration) {
  car.ground_pressure += car.weather / (10 * HOUR);
  double kelvin = car.kelvin + (car.swing ? car.swing * sin(2 * M_PI * (now() / DAY + car.phase)) : 0);
  double pressure = car.ground_pressure * exp(-car.height / (29.27 * kelvin));

  elevator_Reading reading = {.time = START + 100 * car.tick++};
  reading.pressure = llround(1000 * (pressure + car.pressure_noise * car.noise()));
  reading.acceleration = llround(1000 * (9.81 + acceleration + 0.02 * car.noise()));
  deliver(&reading);
}

static inline void stand(double seconds) {
  for (int i = 0; i < seconds * 10; i++) sense(0);
}

// Speeds up, cruises and brakes to a stop at `target`, and then stands for some seconds.
static inline void ride_to(double target, double seconds) {
  double start = car.height, way = target > start ? 1 : -1, distance = fabs(target - start);
  double top = fmin(car.top_speed, sqrt(distance * car.thrust)), low = car.approach > 0 ? 0.25 : 0;
  double cruise = distance - (2 * top * top - low * low) / (2 * car.thrust) - low * car.approach - low * low / 2;
  const struct { double duration, thrust; } legs[] = {
    {top / car.thrust, car.thrust}, {cruise / top, 0}, {(top - low) / car.thrust, -car.thrust},
    {car.approach, 0}, {low, -1},
  };

  double t = 0, speed = 0, covered = 0;
  for (int leg = 0; leg < 5; leg++) {
    double duration = legs[leg].duration, thrust = legs[leg].thrust;
    for (; t < duration; t += 0.1) {
      car.height = start + way * (covered + speed * t + thrust * t * t / 2);
      sense(way * thrust);
    }
    t -= duration, covered += speed * duration + thrust * duration * duration / 2, speed += thrust * duration;
  }
  car.height = target;
  stand(seconds);
}

// Writes a reading as the logger takes it.
static inline void print_reading(FILE *file, const elevator_Reading *reading) {
  fprintf(file, "%lld,%lld,%lld\n", (long long)reading->time, (long long)reading->pressure,
          (long long)reading->acceleration);
}

static elevator_Diary diary;

// Begins a diary whose floors are numbered from 0.
static inline void begin_diary(int floor_count, const char *zone) {
  int64_t floors[MAX_FLOORS];
  for (int at = 0; at < floor_count; at++) floors[at] = at;
  elevator_DiaryOrBadSetup made =
    elevator_Diary_new((elevator_IntSlice){floors, floor_count}, (elevator_Str){zone, strlen(zone)}, START);
  CHECK(made.kind == elevator_DiaryOrBadSetup_ok);
  diary = made.ok;
}

// Shows each entry to `watch`, unless that's NULL, and frees them.
static inline void go_through(elevator_EntryList entries, void (*watch)(const elevator_Entry *)) {
  for (size_t at = 0; watch && at < entries.size; at++) watch(&entries.data[at]);
  elevator_drop_EntryList(&entries);
}

// Pushes a reading that has to be accepted, and goes through the entries that come out.
static inline void push(const elevator_Reading *reading, void (*watch)(const elevator_Entry *)) {
  elevator_EntryListOrRefusal pushed = elevator_Diary_push(&diary, reading);
  CHECK(pushed.kind == elevator_EntryListOrRefusal_ok);
  go_through(pushed.ok, watch);
}

enum { UNPLACED = -1 };

// Returns a floor's number, with a half added between floors. If those aren't known, it's equal to no number.
static inline double number_of(const elevator_Place *place) {
  if (place->kind == elevator_Place_floor) return place->floor;
  if (place->kind == elevator_Place_unplaced) return UNPLACED;
  return place->between.is_some ? place->between.value.below + 0.5 : NAN;
}
