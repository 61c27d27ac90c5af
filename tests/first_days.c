// Draws tall blocks with random traffic, and checks a new diary's first four days in each.
//
//     first_days BLOCKS
#include "car.h"

enum { MAX_TRIPS = 4000 };

// A place is a floor's number, with a half added between floors.
static struct Block {
  int seed, trips, written, placed, faults;
  double lobby, place, truth[MAX_TRIPS];
} block;

static double height_of(double place) { return place == 0 ? 0 : block.lobby + 2.7 * (place - 1); }

// Only a landing may be unplaced, and only before the first stop that's placed.
static void check_trip(const elevator_Entry *entry) {
  if (entry->kind != elevator_Entry_trip) return;

  double said = number_of(&entry->trip.to), truth = block.truth[block.written++];
  if (said == truth) {
    block.placed++;
  } else if (said != UNPLACED || truth != floor(truth) || block.placed > 0) {
    if (!block.faults++) printf("block %d: trip %d ended at %g, not %g\n", block.seed, block.written, truth, said);
  }
}

static void deliver(const elevator_Reading *reading) { push(reading, check_trip); }

static void call_at(double place, double seconds) {
  if (place == block.place) return;

  block.truth[block.trips++] = block.place = place;
  ride_to(height_of(place), seconds);
}

// Each block has a night of up to nine hours with no traffic, and every other one has a jam.
static bool is_right(int seed) {
  srand48(seed);
  block = (struct Block){.seed = seed, .lobby = seed % 4 ? 3.9 : 2.7};
  car = (struct Car){
    .top_speed = 1.6, .thrust = 0.9, .ground_pressure = 100800, .pressure_noise = 1.5, .kelvin = 290,
    .swing = 3, .phase = drand48(), .noise = bounded_noise,
  };

  int count = seed % 3 ? MAX_FLOORS : 20 + lrand48() % 20;
  double night = 9 * HOUR * drand48(), jam_time = seed % 2 ? 2 * DAY * drand48() : INFINITY;

  begin_diary(count, "UTC0");
  for (stand(10); now() < 4 * DAY; stand(1)) {
    if (fmod(now(), DAY) < night || drand48() >= 18.0 / HOUR) continue;

    int home = 1 + lrand48() % (count - 1), other = drand48() < 0.9 ? 0 : lrand48() % count;
    bool is_leaving = drand48() < 0.5;
    if (now() >= jam_time) {
      call_at(1.5 + lrand48() % (count - 2), 1800);
      jam_time = INFINITY;
    }
    call_at(is_leaving ? home : other, 10);
    call_at(is_leaving ? other : home, 10);
  }

  go_through(elevator_Diary_preview(&diary), check_trip);
  elevator_drop_Diary(&diary);
  if (block.written == block.trips && block.placed > block.trips / 2) return block.faults == 0;

  printf("block %d: of %d trips, %d were written and %d placed\n", seed, block.trips, block.written, block.placed);
  return false;
}

int main(int argc, char **argv) {
  if (argc != 2) return 2;

  int blocks = atoi(argv[1]), wrong = 0;
  for (int seed = 1; seed <= blocks; seed++) wrong += !is_right(seed);
  printf("%d of %d diaries were wrong\n", wrong, blocks);
  return wrong > 0;
}
