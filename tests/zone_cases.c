// Changes a diary's zone in a day and a half of errands, and checks its summaries and reports. It
// leaves two files of readings in the current folder, for test/zones.sh to give the logger.
#include "errands.h"

static const char berlin[] = "CET-1CEST,M3.5.0,M10.5.0/3";

// The zone is changed right after the reading at this time.
static int64_t change_at;
static const char *change_to;

// Readings go to this file if there is one, and not to the diary.
static FILE *recording;

// Monday's summary, and the trip that departed at noon on Monday.
static elevator_Day monday;
static elevator_Trip noon_trip;

static void watch(const elevator_Entry *entry) {
  if (entry->kind == elevator_Entry_day && entry->day.date.day == 4) monday = entry->day;
  if (entry->kind == elevator_Entry_trip && is_at(entry->trip.departed, 12 * HOUR)) noon_trip = entry->trip;
}

static void deliver(const elevator_Reading *reading) {
  if (recording) {
    print_reading(recording, reading);
    return;
  }

  push(reading, watch);
  if (change_to && reading->time == START + 1000 * change_at) {
    elevator_Str zone = {change_to, strlen(change_to)};
    CHECK(elevator_Diary_set_zone(&diary, zone).kind == elevator_NothingOrBadSetup_ok);
  }
}

// Begins a diary whose zone will be changed, unless that's NULL. Each has the same noise.
static void begin(int64_t at, const char *zone) {
  srand48(1);
  begin_in("UTC0");
  change_at = at, change_to = zone;
  monday = (elevator_Day){0}, noon_trip = (elevator_Trip){0};
}

static void check_change(int64_t at, const char *zone, int monday_ends, bool restarts) {
  begin(at, zone);
  if (restarts) {
    serve_until(at + 1);
    restart("changed");
  }
  serve_until(TUE + 12 * HOUR);

  CHECK(monday.from == START && monday.until == START + 1000LL * monday_ends && monday.trips == 180);
  CHECK(noon_trip.from.kind == elevator_Place_floor && noon_trip.from.floor == 0);
  CHECK(noon_trip.to.kind == elevator_Place_floor && noon_trip.to.floor == 1);
  ask_january(5, 5);
  CHECK(has_totals(36 * HOUR - monday_ends, 60, 0, 0, 0));
  ask_january(4, 5);
  CHECK(has_totals(36 * HOUR, 240, 0, 0, 0) && report.unknown == 0);

  elevator_Str given = elevator_Diary_zone(&diary);
  CHECK(given.size == strlen(zone) && memcmp(given.data, zone, given.size) == 0);
  elevator_drop_Diary(&diary);
}

// There are no readings from the change until noon on 29 March.
static void check_spring(const char *zone, int hours) {
  begin(HMS(11, 55, 0), zone);
  serve_until(HMS(11, 55, 1));
  switch_off_until(84 * DAY + 12 * HOUR);
  stand_until(84 * DAY + HMS(12, 1, 0));

  ask((elevator_LocalDate){2027, 3, 28}, (elevator_LocalDate){2027, 3, 28});
  CHECK(report.covered == hours * HOUR * 1000 && report.unknown == report.covered);
  elevator_drop_Diary(&diary);
}

// Leaves a save from just after the change, and one from the end.
static void save_twice(const char *zone, const char *early, const char *late) {
  begin(HMS(11, 55, 0), zone);
  serve_until(HMS(11, 55, 1));
  restart(early);
  serve_until(TUE + 12 * HOUR);
  restart(late);
  elevator_drop_Diary(&diary);
}

// The logger is stopped at 11:55 on Monday, and the car stops between floors at 09:05 on Tuesday.
static void record_short_stop(void) {
  car.tick = 0, car.height = 0;
  CHECK((recording = fopen("before", "w")));
  serve_until(HMS(11, 55, 0));
  CHECK((recording = freopen("after", "w", recording)));
  serve_until(TUE + HMS(9, 5, 0));
  ride_to(10.5, 30);
  ride_to(0, 0);
  serve_until(TUE + 12 * HOUR);
  CHECK(fclose(recording) == 0);
}

int main(void) {
  check_change(HMS(11, 55, 0), berlin, 23 * HOUR, false);
  check_change(HMS(11, 55, 0), berlin, 23 * HOUR, true);
  check_change(HMS(11, 55, 0), "EST5", 29 * HOUR, false);
  check_change(HMS(23, 30, 0), berlin, HMS(23, 30, 0), false);
  check_change(HMS(12, 0, 2), berlin, 23 * HOUR, false);
  check_spring("GMT0BST,M3.5.0/1,M10.5.0", 23);
  check_spring(NULL, 24);
  save_twice("UTC0", "same_early", "same_late");
  save_twice(NULL, "untouched_early", "untouched_late");
  record_short_stop();
}
