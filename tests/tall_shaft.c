// Stands a car for an hour high in a shaft of 40 floors, and counts the runs whose diary is right.
#include "car.h"

enum { FLOORS = 40, RUNS = 100, MAX_TRIPS = 400 };

// `weather` is in Pa an hour, and begins with the ride to `height`. A jam `is_lowered` to floor 37.
static const struct Case {
  const char *title;
  double height, weather, noise, top_speed, thrust;
  bool is_jam, is_lowered;
  int min_right;
} CASES[] = {
  {"a jam in rising pressure", 102.3, 200, 1.5, 2.5, 1, true, false, 90},
  {"a jam in rising pressure, lowered slowly", 102.3, 200, 1.5, 2.5, 1, true, true, 90},
  {"a jam with a noisy barometer", 102.45, 0, 4, 2.5, 1, true, false, 70},
  {"a landing in rising pressure", 101.1, 280, 1.5, 2.5, 1, false, false, 100},
  {"a landing in falling pressure", 101.1, -280, 1.5, 2.5, 1, false, false, 100},
  {"a slow car in rising pressure", 101.1, 280, 1.5, 1, 0.7, false, false, 97},
  {"a slow car in falling pressure", 101.1, -280, 1.5, 1, 0.7, false, false, 97},
};

// A place is a floor's number, with a half added between floors. Durations are in seconds.
static struct Run {
  double truth[MAX_TRIPS], suspected;
  int trips, written, misplaced, strandings, breakdowns;
} run;

static double height_of(int floor) { return floor == 0 ? 0 : 1.2 + 2.7 * floor; }

static void count(const elevator_Entry *entry) {
  if (entry->kind == elevator_Entry_trip) {
    run.misplaced += run.written >= run.trips || number_of(&entry->trip.to) != run.truth[run.written];
    run.written++;
  } else if (entry->kind == elevator_Entry_stranding) {
    run.strandings++;
  } else if (entry->kind == elevator_Entry_breakdown) {
    run.breakdowns++;
    run.suspected += (entry->breakdown.until - entry->breakdown.from) / 1000.0;
  }
}

static void deliver(const elevator_Reading *reading) { push(reading, count); }

static void call_at(double height, double place, double seconds) {
  ride_to(height, 0);
  run.truth[run.trips++] = place;
  stand(seconds);
}

// Moves the car at a rescuer's pace, and then stands for a minute.
static void lower_to(double height) {
  struct Car usual = car;
  car.top_speed = 0.15, car.thrust = 0.3;
  ride_to(height, 60);
  car.top_speed = usual.top_speed, car.thrust = usual.thrust;
}

static void make_round(void) {
  for (int floor = 1; floor < FLOORS; floor++) {
    call_at(height_of(floor), floor, 10);
    call_at(0, 0, 10);
  }
}

static bool is_right(const struct Case *setup, int seed) {
  srand48(seed);
  run = (struct Run){0};
  car = (struct Car){
    .top_speed = setup->top_speed, .thrust = setup->thrust, .ground_pressure = 100800,
    .pressure_noise = setup->noise, .kelvin = 290, .noise = normal_noise,
  };

  begin_diary(FLOORS, "UTC0");
  stand(10);
  for (int round = 0; round < 3; round++) make_round();
  car.weather = setup->weather;
  call_at(setup->height, setup->is_jam ? 37.5 : 37, 3600);
  if (setup->is_lowered) lower_to(height_of(37));
  call_at(0, 0, 10);
  make_round();
  go_through(elevator_Diary_preview(&diary), count);
  elevator_drop_Diary(&diary);

  double suspected = !setup->is_jam ? 0 : setup->is_lowered ? 59 * 60 + 8 : 58 * 60;
  return run.written == run.trips && run.misplaced == 0 && run.strandings == setup->is_jam &&
         run.breakdowns == setup->is_jam && fabs(run.suspected - suspected) <= 5;
}

int main(void) {
  int failed = 0;
  for (size_t at = 0; at < sizeof CASES / sizeof *CASES; at++) {
    int right = 0;
    for (int seed = 1; seed <= RUNS; seed++) right += is_right(&CASES[at], seed);
    printf("%s: %d of %d runs were right, and %d have to be\n", CASES[at].title, right, RUNS,
           CASES[at].min_right);
    failed += right < CASES[at].min_right;
  }
  return failed > 0;
}
