// Stands a car for an hour high in a shaft of 40 floors, and counts the runs whose diary is right.
// It's in C because a Stet test isn't optimized, and the runs take over 100 million readings.
#include <math.h>
#include <stdio.h>
#include <stdlib.h>
#include "elevator.h"

enum { FLOORS = 40, RUNS = 100, MAX_TRIPS = 400 };
static const int64_t START = 1799020800000;

// `weather` is in Pa an hour, and begins with the ride to `height`. A jam `is_lowered` to floor 37.
static const struct Case {
  const char *title;
  double height, weather, noise, top_speed, thrust;
  bool is_jam, is_lowered;
  int min_right;
} CASES[] = {
  {"a jam in rising pressure", 102.3, 200, 1.5, 2.5, 1, true, false, 90},
  {"the same, lowered slowly", 102.3, 200, 1.5, 2.5, 1, true, true, 90},
  {"a jam with a noisy barometer", 102.45, 0, 4, 2.5, 1, true, false, 70},
  {"a landing in rising pressure", 101.1, 280, 1.5, 2.5, 1, false, false, 100},
  {"a landing in falling pressure", 101.1, -280, 1.5, 2.5, 1, false, false, 100},
  {"a slow car in rising pressure", 101.1, 280, 1.5, 1, 0.7, false, false, 97},
  {"a slow car in falling pressure", 101.1, -280, 1.5, 1, 0.7, false, false, 97},
};

// A place is a floor's number, with a half added between floors. Durations are in seconds.
static struct Run {
  const struct Case *setup;
  elevator_Diary diary;
  int64_t tick;
  double height, ground, weather, truth[MAX_TRIPS], suspected;
  int trips, written, misplaced, strandings, breakdowns;
} run;

static double noise(void) { return sqrt(-2 * log(1 - drand48())) * cos(2 * M_PI * drand48()); }
static double height_of(int floor) { return floor == 0 ? 0 : 1.2 + 2.7 * floor; }

static double number_of(const elevator_Place *place) {
  if (place->kind == elevator_Place_unplaced) return -1;
  return place->kind == elevator_Place_floor ? place->floor : place->between.value.below + 0.5;
}

static void count(elevator_EntryList entries) {
  for (size_t at = 0; at < entries.size; at++) {
    const elevator_Entry *entry = &entries.data[at];
    if (entry->kind == elevator_Entry_trip) {
      run.misplaced += run.written >= run.trips || number_of(&entry->trip.to) != run.truth[run.written];
      run.written++;
    } else if (entry->kind == elevator_Entry_stranding) {
      run.strandings++;
    } else if (entry->kind == elevator_Entry_breakdown) {
      run.breakdowns++;
      run.suspected += (entry->breakdown.until - entry->breakdown.from) / 1000.0;
    }
  }
  elevator_drop_EntryList(&entries);
}

static void sense(double acceleration) {
  run.ground += run.weather / 36000;
  double pressure = run.ground * exp(-run.height / (29.27 * 290)) + run.setup->noise * noise();
  elevator_Reading reading = {.time = START + 100 * run.tick++, .pressure = llround(1000 * pressure)};
  reading.acceleration = llround(1000 * (9.81 + acceleration + 0.02 * noise()));
  elevator_EntryListOrRefusal pushed = elevator_Diary_push(&run.diary, &reading);
  if (pushed.kind != elevator_EntryListOrRefusal_ok) abort();
  count(pushed.ok);
}

static void stand(double seconds) {
  for (int i = 0; i < seconds * 10; i++) sense(0);
}

static void move_to(double target, double top_speed, double thrust) {
  double start = run.height, way = target > start ? 1 : -1, distance = fabs(target - start);
  double speed = fmin(top_speed, sqrt(distance * thrust));
  double ramp = speed / thrust, duration = distance / speed + ramp;
  for (double t = 0; t < duration; t += 0.1) {
    double edge = fmin(t, duration - t);
    double covered = edge < ramp ? thrust * edge * edge / 2 : speed * (edge - ramp / 2);
    bool is_first_half = t < duration / 2;
    run.height = start + way * (is_first_half ? covered : distance - covered);
    sense(edge < ramp ? (is_first_half ? way : -way) * thrust : 0);
  }
  run.height = target;
}

static void call_at(double height, double place, double seconds) {
  move_to(height, run.setup->top_speed, run.setup->thrust);
  run.truth[run.trips++] = place;
  stand(seconds);
}

static void make_round(void) {
  for (int floor = 1; floor < FLOORS; floor++) {
    call_at(height_of(floor), floor, 10);
    call_at(0, 0, 10);
  }
}

static bool is_right(const struct Case *setup, int seed) {
  srand48(seed);
  run = (struct Run){.setup = setup, .ground = 100800};
  int64_t floors[FLOORS];
  for (int at = 0; at < FLOORS; at++) floors[at] = at;
  run.diary = elevator_Diary_new((elevator_IntSlice){floors, FLOORS}, (elevator_Str){"UTC0", 4}, START).ok;

  stand(10);
  for (int round = 0; round < 3; round++) make_round();
  run.weather = setup->weather;
  call_at(setup->height, setup->is_jam ? 37.5 : 37, 3600);
  if (setup->is_lowered) {
    move_to(height_of(37), 0.15, 0.3);
    stand(60);
  }
  call_at(0, 0, 10);
  make_round();
  count(elevator_Diary_preview(&run.diary));
  elevator_drop_Diary(&run.diary);

  double suspected = !setup->is_jam ? 0 : setup->is_lowered ? 59 * 60 + 8 : 58 * 60;
  return run.written == run.trips && run.misplaced == 0 && run.strandings == setup->is_jam &&
         run.breakdowns == setup->is_jam && fabs(run.suspected - suspected) <= 5;
}

int main(void) {
  int failed = 0;
  for (size_t at = 0; at < sizeof CASES / sizeof *CASES; at++) {
    int right = 0;
    for (int seed = 1; seed <= RUNS; seed++) right += is_right(&CASES[at], seed);
    printf("%s: %d of %d runs were right, and %d have to be\n", CASES[at].title, right, RUNS,
           CASES[at].min_right);
    failed += right < CASES[at].min_right;
  }
  return failed > 0;
}
