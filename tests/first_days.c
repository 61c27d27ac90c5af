// Draws tall blocks with random traffic, and checks a new diary's first four days in each. It's in C
// because a Stet test isn't optimized, and each block takes 3.5 million readings.
//
//     first_days BLOCKS
#include <math.h>
#include <stdio.h>
#include <stdlib.h>
#include "elevator.h"

enum { HOUR = 3600, DAY = 24 * HOUR, MAX_FLOORS = 40, MAX_TRIPS = 4000 };
static const int64_t START = 1799020800000;
static const double TOP_SPEED = 1.6, THRUST = 0.9, UNPLACED = -1;

// A place is a floor's number, with a half added between floors.
static struct Block {
  elevator_Diary diary;
  int64_t tick;
  int seed, trips, written, placed, faults;
  double lobby, swing, phase, place, truth[MAX_TRIPS];
} block;

static double now(void) { return block.tick / 10.0; }
static double noise(void) { return 2 * (drand48() + drand48() + drand48() - 1.5); }
static double height_of(double place) { return place == 0 ? 0 : block.lobby + 2.7 * (place - 1); }

// Only a landing may be unplaced, and only before the first stop that's placed.
static void check_trip(const elevator_Place *to) {
  double said = UNPLACED, truth = block.truth[block.written++];
  if (to->kind == elevator_Place_floor) said = to->floor;
  if (to->kind == elevator_Place_between) said = to->between.is_some ? to->between.value.below + 0.5 : NAN;

  if (said == truth) {
    block.placed++;
  } else if (said != UNPLACED || truth != floor(truth) || block.placed > 0) {
    if (!block.faults++) printf("block %d: trip %d ended at %g, not %g\n", block.seed, block.written, truth, said);
  }
}

static void check(elevator_EntryList entries) {
  for (size_t at = 0; at < entries.size; at++) {
    if (entries.data[at].kind == elevator_Entry_trip) check_trip(&entries.data[at].trip.to);
  }
  elevator_drop_EntryList(&entries);
}

static void sense(double height, double acceleration) {
  double kelvin = 290 + block.swing * sin(2 * M_PI * (now() / DAY + block.phase));
  elevator_Reading reading = {
    .time = START + 100 * block.tick++,
    .pressure = llround(1000 * (100800 * exp(-height / (29.27 * kelvin)) + 1.5 * noise())),
  };
  reading.acceleration = llround(1000 * (9.81 + acceleration + 0.02 * noise()));
  elevator_EntryListOrRefusal pushed = elevator_Diary_push(&block.diary, &reading);
  if (pushed.kind != elevator_EntryListOrRefusal_ok) abort();
  check(pushed.ok);
}

static void stand(double seconds) {
  for (int i = 0; i < seconds * 10; i++) sense(height_of(block.place), 0);
}

static void call_at(double place, double seconds) {
  if (place == block.place) return;

  double start = height_of(block.place), way = place > block.place ? 1 : -1;
  double distance = fabs(height_of(place) - start), speed = fmin(TOP_SPEED, sqrt(distance * THRUST));
  double ramp = speed / THRUST, duration = distance / speed + ramp;
  for (double t = 0; t < duration; t += 0.1) {
    double left = duration - t;
    if (t < ramp) sense(start + way * THRUST * t * t / 2, way * THRUST);
    else if (left < ramp) sense(start + way * (distance - THRUST * left * left / 2), -way * THRUST);
    else sense(start + way * speed * (t - ramp / 2), 0);
  }

  block.truth[block.trips++] = block.place = place;
  stand(seconds);
}

// Each block has a night of up to nine hours with no traffic, and every other one has a jam.
static bool is_right(int seed) {
  srand48(seed);
  block = (struct Block){.seed = seed, .swing = 3, .lobby = seed % 4 ? 3.9 : 2.7, .phase = drand48()};
  int count = seed % 3 ? MAX_FLOORS : 20 + lrand48() % 20;
  double night = 9 * HOUR * drand48(), jam_time = seed % 2 ? 2 * DAY * drand48() : INFINITY;

  int64_t floors[MAX_FLOORS];
  for (int at = 0; at < count; at++) floors[at] = at;
  block.diary = elevator_Diary_new((elevator_IntSlice){floors, count}, (elevator_Str){"UTC0", 4}, START).ok;

  for (stand(10); now() < 4 * DAY; stand(1)) {
    if (fmod(now(), DAY) < night || drand48() >= 18.0 / HOUR) continue;

    int home = 1 + lrand48() % (count - 1), other = drand48() < 0.9 ? 0 : lrand48() % count;
    bool is_leaving = drand48() < 0.5;
    if (now() >= jam_time) {
      call_at(1.5 + lrand48() % (count - 2), 1800);
      jam_time = INFINITY;
    }
    call_at(is_leaving ? home : other, 10);
    call_at(is_leaving ? other : home, 10);
  }

  check(elevator_Diary_preview(&block.diary));
  elevator_drop_Diary(&block.diary);
  if (block.written == block.trips && block.placed > block.trips / 2) return block.faults == 0;

  printf("block %d: of %d trips, %d were written and %d placed\n", seed, block.trips, block.written, block.placed);
  return false;
}

int main(int argc, char **argv) {
  if (argc != 2) return 2;

  int blocks = atoi(argv[1]), wrong = 0;
  for (int seed = 1; seed <= blocks; seed++) wrong += !is_right(seed);
  printf("%d of %d diaries were wrong\n", wrong, blocks);
  return wrong > 0;
}
