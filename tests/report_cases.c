// Runs a block of six floors through days of errands and faults, and checks its reports. It leaves
// some saves in the current folder, for test/reports.sh to give the logger.
#include "errands.h"

static void deliver(const elevator_Reading *reading) { push(reading, NULL); }

static void begin(void) { begin_in("GMT0BST,M3.5.0/1,M10.5.0"); }

static bool is_above(elevator_NeighborsOrNone floors, int below) {
  return floors.is_some && floors.value.below == below && floors.value.above == below + 1;
}

// A place is a floor's number, with a half added between floors.
static bool has_outage(double place, int from, int until, elevator_Ending ending) {
  if (report.outages.size != 1) return false;
  const elevator_Outage *outage = report.outages.data;
  elevator_Place found = outage->place;
  bool is_there = place == floor(place) ? found.kind == elevator_Place_floor && found.floor == place
                                        : found.kind == elevator_Place_between && is_above(found.between, place);
  return is_there && is_at(outage->from, from) && is_at(outage->until, until) && outage->ending == ending;
}

static bool outage_lasts(int standing, int suspected, int unknown) {
  const elevator_Outage *outage = report.outages.data;
  return lasts(outage->standing, standing) && lasts(outage->suspected, suspected) &&
         lasts(outage->unknown, unknown);
}

static bool has_stop(int below, int at) {
  return report.strandings == 1 && report.stops.size == 1 && is_at(report.stops.data->at, at) &&
         is_above(report.stops.data->floors, below);
}

static void check_dead_morning(int first, int last, int hours, int trips, int breakdowns, int standing) {
  ask_january(first, last);
  CHECK(has_totals(hours * HOUR, trips, breakdowns, breakdowns * HMS(3, 9, 17), standing));
  CHECK(has_outage(0, WED + HMS(21, 50, 43), THU + 12 * HOUR, elevator_Ending_trip));
  CHECK(outage_lasts(HMS(14, 9, 17), HMS(3, 9, 17), 0));
  CHECK(report.is_final == (last < 8));
}

// There are no errands on Thursday before noon. Each early report is asked for again after a restart.
static void dead_morning(void) {
  begin();
  serve_until(THU + 6 * HOUR);
  for (int i = 0; i < 2; i++, restart("early")) {
    ask_january(6, 6);
    CHECK(report.outages.size == 0 && report.standing == 0 && !report.is_final);
  }

  stand_until(THU + 10 * HOUR);
  for (int i = 0; i < 2; i++, restart("ongoing")) {
    ask_january(6, 6);
    CHECK(lasts(report.standing, HMS(2, 9, 17)) && !report.is_final);
    CHECK(has_outage(0, WED + HMS(21, 50, 43), THU + 10 * HOUR, elevator_Ending_ongoing));
    CHECK(outage_lasts(HMS(12, 9, 17), HMS(1, 9, 17), 0));
  }

  stand_until(THU + 12 * HOUR);
  serve_until(THU + 13 * HOUR);
  for (int i = 0; i < 2; i++, restart("early")) check_dead_morning(6, 6, 24, 180, 0, HMS(2, 9, 17));

  serve_until(FRI + 12 * HOUR);
  check_dead_morning(6, 6, 24, 180, 0, HMS(2, 9, 17));
  check_dead_morning(7, 7, 24, 120, 1, 12 * HOUR);
  check_dead_morning(6, 7, 48, 300, 1, HMS(14, 9, 17));
  check_dead_morning(1, 31, 108, 720, 1, HMS(14, 9, 17));
  restart("dead_morning");
}

// After that, there are no readings until 1 October 2029, which is in summer time.
static void years_off(void) {
  int64_t midnight = 1001 * DAY - HOUR;
  switch_off_until(midnight);
  serve_ahead_until(HOUR, midnight + 12 * HOUR);
  restart("years_off");

  ask_january(1, 31);
  CHECK(has_totals(0, 0, 0, 0, 0) && report.outages.size == 0 && report.stops.size == 0);
  ask((elevator_LocalDate){2028, 1, 1}, (elevator_LocalDate){2028, 12, 31});
  CHECK(has_totals(366 * DAY, 0, 0, 0, 0) && report.unknown == report.covered && report.outages.size == 0);
  ask((elevator_LocalDate){2028, 3, 26}, (elevator_LocalDate){2028, 3, 26});
  CHECK(report.covered == 23 * HOUR * 1000);
  elevator_drop_Diary(&diary);
}

// The car jams at 09:00 on Wednesday, and there are no readings from 10:00 to 14:00.
static void jam_and_break(bool is_freed_unseen) {
  begin();
  serve_until(WED + 9 * HOUR);
  ride_to(7.5, 0);
  stand_until(WED + 10 * HOUR);
  switch_off_until(WED + 14 * HOUR);
  if (is_freed_unseen) car.height = 0;
  stand_until(WED + (is_freed_unseen ? 15 : 16) * HOUR);
  if (!is_freed_unseen) ride_to(0, 0);
  serve_until(FRI + 12 * HOUR);

  ask_january(6, 6);
  CHECK(has_stop(2, WED + HMS(9, 0, 9)) && lasts(report.unknown, 4 * HOUR));
  if (is_freed_unseen) {
    CHECK(has_totals(DAY, 109, 1, HMS(0, 57, 50), HMS(0, 59, 50)));
    CHECK(has_outage(2.5, WED + HMS(9, 0, 9), WED + 10 * HOUR, elevator_Ending_unseen));
    CHECK(outage_lasts(HMS(0, 59, 50), HMS(0, 57, 50), 0));
  } else {
    CHECK(has_totals(DAY, 96, 1, HMS(2, 55, 50), HMS(2, 59, 50)));
    CHECK(has_outage(2.5, WED + HMS(9, 0, 9), WED + 16 * HOUR, elevator_Ending_trip));
    CHECK(outage_lasts(HMS(2, 59, 50), HMS(2, 55, 50), 4 * HOUR));
  }
  restart(is_freed_unseen ? "freed_unseen" : "jam");
  elevator_drop_Diary(&diary);
}

static void short_stop(void) {
  begin();
  serve_until(WED + HMS(9, 5, 0));
  ride_to(10.5, 30);
  ride_to(0, 0);
  serve_until(FRI + 12 * HOUR);

  ask_january(6, 6);
  CHECK(has_totals(DAY, 182, 0, 0, 0) && has_stop(3, WED + HMS(9, 5, 12)) && report.outages.size == 0);
  elevator_drop_Diary(&diary);
}

static void dead_before_any_habits(void) {
  begin();
  serve_until(TUE);
  stand_until(FRI);
  serve_until(SAT + 12 * HOUR);

  ask_january(4, 8);
  CHECK(has_totals(5 * DAY, 360, 1, HMS(57, 9, 17), HMS(81, 9, 17)));
  CHECK(has_outage(0, MON + HMS(21, 50, 43), FRI + 7 * HOUR, elevator_Ending_trip));
  CHECK(outage_lasts(HMS(81, 9, 17), HMS(57, 9, 17), 0));
  elevator_drop_Diary(&diary);
}

int main(int argc, char **argv) {
  srand48(argc > 1 ? atoi(argv[1]) : 1);
  dead_morning();
  years_off();
  jam_and_break(false);
  jam_and_break(true);
  short_stop();
  dead_before_any_habits();
}
