// A block of six floors that runs errands all day, and the reports of its diary, for tests in C.
#include <math.h>
#include <stdio.h>
#include <stdlib.h>
#include <string.h>
#include "elevator.h"

// Times are in seconds since the diary began, and the days are its first week's.
enum { HOUR = 3600, DAY = 24 * HOUR };
enum { MON = 0, TUE = DAY, WED = 2 * DAY, THU = 3 * DAY, FRI = 4 * DAY, SAT = 5 * DAY };
static const int64_t START = 1799020800000;

#define HMS(hours, minutes, seconds) ((hours) * HOUR + (minutes) * 60 + (seconds))
#define CHECK(condition) \
  ((condition) ? (void)0 : (printf("Line %d failed: %s\n", __LINE__, #condition), exit(1)))

static elevator_Diary diary;
static int64_t tick;
static double height;

// Each test says what becomes of a reading.
static void deliver(const elevator_Reading *reading);

static double noise(void) { return sqrt(-2 * log(1 - drand48())) * cos(2 * M_PI * drand48()); }

static void sense(double acceleration) {
  elevator_Reading reading = {.time = START + 100 * tick++};
  reading.pressure = llround(1000 * (101325 * exp(-height / (29.27 * 293)) + 1.5 * noise()));
  reading.acceleration = llround(1000 * (9.81 + acceleration + 0.02 * noise()));
  deliver(&reading);
}

static void stand_until(int64_t time) {
  while (tick < time * 10) sense(0);
}

static void switch_off_until(int64_t time) { tick = time * 10; }

// For how many seconds the car creeps into each landing at 0.25 m/s, if it has two speeds.
static double creep;

// Rides at 1 m/s, and then stands for some seconds.
static void ride_to(double target, int seconds) {
  double start = height, way = target > start ? 1 : -1, low = creep > 0 ? 0.25 : 0;
  double cruise = fabs(target - start) - (2 - low * low) / 1.4 - low * creep - low * low / 2;
  const struct { double duration, thrust; } legs[] = {
    {1 / 0.7, 0.7}, {cruise, 0}, {(1 - low) / 0.7, -0.7}, {creep, 0}, {low, -1},
  };

  double t = 0, speed = 0, covered = 0;
  for (int leg = 0; leg < 5; leg++) {
    double duration = legs[leg].duration, thrust = legs[leg].thrust;
    for (; t < duration; t += 0.1) {
      height = start + way * (covered + speed * t + thrust * t * t / 2);
      sense(way * thrust);
    }
    t -= duration, covered += speed * duration + thrust * duration * duration / 2, speed += thrust * duration;
  }
  height = target;
  for (int i = 0; i < seconds * 10; i++) sense(0);
}

// An errand sets off at each interval from 07:00 until just before closing, to floors 1 to `top` in turn.
static struct { int interval, closing, top; } routine = {600, 22 * HOUR, 5};

// Runs those errands, on a clock that's `ahead` of UTC.
static void serve_ahead_until(int ahead, int64_t until) {
  int step = routine.interval;
  for (int64_t time = (tick + 10 * step - 1) / (10 * step) * step; time < until; time += step) {
    stand_until(time);
    int64_t clock = (time + ahead) % DAY;
    if (clock < 7 * HOUR || clock >= routine.closing) continue;
    ride_to(3 * ((clock - 7 * HOUR) / step % routine.top + 1), 10);
    ride_to(0, 0);
  }
  stand_until(until);
}

static void serve_until(int64_t until) { serve_ahead_until(0, until); }

// The block has the floors that the routine serves.
static void begin_in(const char *zone) {
  elevator_IntSlice floors = {(int64_t[]){0, 1, 2, 3, 4, 5, 6, 7, 8, 9}, routine.top + 1};
  elevator_DiaryOrBadSetup made = elevator_Diary_new(floors, (elevator_Str){zone, strlen(zone)}, START);
  CHECK(made.kind == elevator_DiaryOrBadSetup_ok);
  diary = made.ok, tick = 0, height = 0;
}

static void load(const char *path) {
  static uint8_t saved[1 << 20];
  FILE *file = fopen(path, "rb");
  CHECK(file);
  size_t size = fread(saved, 1, sizeof saved, file);
  elevator_DiaryOrNone restored = elevator_Diary_restore((elevator_Bytes){saved, size});
  CHECK(fclose(file) == 0 && restored.is_some);
  diary = restored.value;
}

// Saves the diary in a file, and goes on from the save.
static void restart(const char *path) {
  elevator_U8List saved = elevator_Diary_save(&diary);
  FILE *file = fopen(path, "wb");
  CHECK(file && fwrite(saved.data, 1, saved.size, file) == saved.size && fclose(file) == 0);
  elevator_drop_U8List(&saved);
  elevator_drop_Diary(&diary);
  load(path);
}

// The latest report.
static elevator_Report report;

static void ask(elevator_LocalDate first, elevator_LocalDate last) {
  static bool has_report;
  if (has_report) elevator_drop_Report(&report);
  elevator_ReportOrBadPeriod made = elevator_Diary_report(&diary, &first, &last);
  CHECK(made.kind == elevator_ReportOrBadPeriod_ok);
  report = made.ok, has_report = true;
}

static void ask_january(int first, int last) {
  ask((elevator_LocalDate){2027, 1, first}, (elevator_LocalDate){2027, 1, last});
}

static bool lasts(int64_t milliseconds, int64_t seconds) {
  return seconds == 0 ? milliseconds == 0 : llabs(milliseconds - 1000 * seconds) <= 5000;
}

static bool is_at(int64_t time, int64_t seconds) { return lasts(time - START, seconds); }

static bool has_totals(int covered, int trips, int breakdowns, int suspected, int standing) {
  return lasts(report.covered, covered) && report.trips == trips && report.breakdowns == breakdowns &&
         lasts(report.suspected, suspected) && lasts(report.standing, standing);
}
