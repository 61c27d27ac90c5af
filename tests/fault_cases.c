// Runs a block through weeks of errands, and checks that it's charged with just the faults that it had.
//
//     fault_cases CASE [SEED]
#include "errands.h"

// The start of a day in 2027.
#define JANUARY(day) (((day) - 4) * DAY)
#define FEBRUARY(day) JANUARY(31 + (day))

// Where the first trips ended.
static double stops[720];
static int trips;

static void watch(const elevator_Entry *entry) {
  if (entry->kind == elevator_Entry_trip && trips < 720) stops[trips++] = number_of(&entry->trip.to);
}

// A stuck sensor repeats its last value. `gust` is added to the pressure, in pascals.
static enum Sensor { NEITHER, BAROMETER, ACCELEROMETER } stuck;
static int gust;

static void deliver(const elevator_Reading *sensed) {
  static elevator_Reading reading;
  reading.time = sensed->time;
  if (stuck != BAROMETER) reading.pressure = sensed->pressure + 1000 * gust;
  if (stuck != ACCELEROMETER) reading.acceleration = sensed->acceleration;
  push(&reading, watch);
}

static void ask_february(int first, int last) {
  ask((elevator_LocalDate){2027, 2, first}, (elevator_LocalDate){2027, 2, last});
}

static bool is_clean(void) {
  return report.is_final && report.breakdowns == 0 && report.outages.size == 0 && report.standing == 0 &&
         report.strandings == 0;
}

static void new_routine(void) {
  begin_in("UTC0");
  routine.interval = 240;
  serve_until(JANUARY(18));
  routine.closing = 21 * HOUR;
  serve_until(FEBRUARY(29) + 8 * HOUR);
  ask_february(15, 28);
  CHECK(is_clean());
}

// An older library saved this at noon on 1 February, when it had accused that routine for two weeks.
static void accused_save(void) {
  load("accused.bin");
  switch_off_until(FEBRUARY(1) + 12 * HOUR);
  routine.interval = 240, routine.closing = 21 * HOUR;
  serve_until(FEBRUARY(23) + 8 * HOUR);
  ask_february(16, 22);
  CHECK(is_clean());
}

static void dead_for_weeks(void) {
  begin_in("UTC0");
  serve_until(JANUARY(18));
  stand_until(FEBRUARY(1) + 7 * HOUR);
  serve_until(FEBRUARY(2) + 8 * HOUR);
  stand_until(FEBRUARY(2) + 20 * HOUR);
  serve_until(FEBRUARY(3) + 8 * HOUR);

  ask((elevator_LocalDate){2027, 1, 4}, (elevator_LocalDate){2027, 2, 2});
  const elevator_Outage *outages = report.outages.data;
  CHECK(report.is_final && report.outages.size == 2);
  CHECK(lasts(outages[0].standing, HMS(345, 9, 17)) && lasts(outages[1].standing, HMS(12, 9, 41)));
  CHECK(is_at(outages[1].until - outages[1].suspected, FEBRUARY(2) + HMS(9, 50, 19)));
}

// The report has this outage, and it ended with a trip.
static void check_outage(size_t at, int from, int until, int suspected) {
  CHECK(report.is_final && at < report.outages.size);
  const elevator_Outage *outage = &report.outages.data[at];
  CHECK(is_at(outage->from, from) && is_at(outage->until, until) && outage->ending == elevator_Ending_trip);
  CHECK(lasts(outage->standing, until - from) && lasts(outage->suspected, suspected));
}

// A routine that leaves the car unused for over 24 hours is never learned.
static void empty_weekends(void) {
  begin_in("UTC0");
  for (int week = 0; week < 6; week++) {
    serve_until(week * WEEK + SAT);
    stand_until((week + 1) * WEEK);
  }
  serve_until(6 * WEEK + 8 * HOUR);

  ask((elevator_LocalDate){2027, 1, 4}, (elevator_LocalDate){2027, 2, 14});
  CHECK(report.outages.size == 6);
  for (int week = 0; week < 6; week++) {
    check_outage(week, week * WEEK + FRI + HMS(21, 50, 43), (week + 1) * WEEK + 7 * HOUR, HMS(33, 9, 17));
  }
}

static void die_from_nine_to_two(int day) {
  serve_until(day + 9 * HOUR);
  stand_until(day + 14 * HOUR);
}

// A fault that comes on five weekdays running is taken for a routine on the fifth. It's an outage again
// once the car has worked in those hours on five weekdays.
static void recurring_fault(int next, bool is_next_outage) {
  begin_in("UTC0");
  for (int day = 18; day <= 22; day++) die_from_nine_to_two(JANUARY(day));
  die_from_nine_to_two(next);
  serve_until(FEBRUARY(2) + 8 * HOUR);

  ask((elevator_LocalDate){2027, 1, 4}, (elevator_LocalDate){2027, 2, 1});
  CHECK(report.outages.size == (is_next_outage ? 5 : 4));
  for (size_t at = 0; at < report.outages.size; at++) {
    int day = at < 4 ? JANUARY(18 + (int)at) : next;
    check_outage(at, day + HMS(8, 50, 25), day + 14 * HOUR, HMS(3, 9, 35));
  }
}

static void fault_after_four_good_days(void) { recurring_fault(JANUARY(29), false); }
static void fault_after_five_good_days(void) { recurring_fault(FEBRUARY(1), true); }

static void break_on_wednesday(int until) {
  begin_in("UTC0");
  serve_until(WED + 3 * HOUR);
  switch_off_until(WED + until);
}

static bool is_above_2_or_unknown(elevator_NeighborsOrNone floors) {
  return !floors.is_some || (floors.value.below == 2 && floors.value.above == 3);
}

// The report has just one stop between floors and its outage, between 2 and 3 if it says where.
static void check_jam(int at, int standing, elevator_Ending ending) {
  CHECK(report.is_final && report.strandings == 1 && report.stops.size == 1);
  CHECK(report.breakdowns == 1 && report.outages.size == 1);

  const elevator_Outage *outage = report.outages.data;
  CHECK(is_at(report.stops.data->at, at) && is_at(outage->from, at) && outage->ending == ending);
  CHECK(lasts(outage->standing, standing) && lasts(outage->suspected, standing - 120));
  CHECK(outage->place.kind == elevator_Place_between);
  CHECK(is_above_2_or_unknown(outage->place.between) && is_above_2_or_unknown(report.stops.data->floors));
}

// Nobody rides to the top floor after the break, so nothing shows which floors the car is among.
static void without_top_floor(int off_until, bool has_jam) {
  break_on_wednesday(off_until);
  routine.top = 4;
  serve_until(FRI + HMS(10, 5, 0));
  if (has_jam) ride_to(7.5, 1800), ride_to(0, 0);
  serve_until(JANUARY(10) + 8 * HOUR);

  ask_january(8, 8);
  if (has_jam) check_jam(FRI + HMS(10, 5, 9), 1800, elevator_Ending_trip);
  else CHECK(is_clean());
}

static void jam_after_short_break(void) { without_top_floor(HMS(3, 3, 0), true); }
static void jam_after_long_break(void) { without_top_floor(6 * HOUR, true); }
static void no_jam_after_break(void) { without_top_floor(HMS(3, 3, 0), false); }

static void long_jam(int departure) {
  break_on_wednesday(HMS(3, 3, 0));
  serve_until(departure);
  ride_to(7.5, 26 * HOUR);
  ride_to(0, 0);
  serve_until(FRI + 12 * HOUR);
  ask_january(6, 7);
  check_jam(departure + 9, 26 * HOUR, elevator_Ending_trip);
}

static void long_jam_after_break(void) { long_jam(WED + HMS(7, 25, 0)); }

// Only the trips that follow can show that it was this stop, and not the one before, that was off.
static void long_jam_on_first_trip(void) { long_jam(WED + 7 * HOUR); }

// An older library saved this an hour into that jam, when it was waiting for those trips.
static void doubtful_save(void) {
  load("doubtful_jam.bin");
  switch_off_until(WED + 8 * HOUR);
  car.height = 7.5;
  stand_until(THU + HMS(9, 0, 9));
  ride_to(0, 0);
  serve_until(FRI + 12 * HOUR);
  ask_january(6, 7);
  check_jam(WED + HMS(7, 0, 9), 26 * HOUR, elevator_Ending_trip);
}

static void jam_between_breaks(void) {
  break_on_wednesday(HMS(3, 3, 0));
  serve_until(WED + HMS(7, 25, 0));
  ride_to(7.5, 1800);
  car.tick += 6000, car.height = 0;
  serve_until(FRI + 12 * HOUR);
  ask_january(6, 7);
  check_jam(WED + HMS(7, 25, 9), 1800, elevator_Ending_unseen);
  restart("unplaced_jam");
}

static void two_speeds(int seconds) {
  routine.top = 9, car.approach = seconds;
  begin_in("UTC0");
  serve_until(FRI + 12 * HOUR);
  ask_january(4, 7);
  CHECK(is_clean() && report.trips == 720);
  for (int at = 0; at < 720; at++) CHECK(stops[at] == (at % 2 ? 0 : at / 2 % 9 + 1));
}

static void approach_for_three(void) { two_speeds(3); }
static void approach_for_five(void) { two_speeds(5); }
static void approach_for_six(void) { two_speeds(6); }

// The car is dead from 09:00 to 14:00 on two days, and works in between.
static void two_faults(enum Sensor sensor, int pascals) {
  begin_in("UTC0");
  serve_until(JANUARY(20) + 9 * HOUR);
  stand_until(JANUARY(20) + 11 * HOUR);
  gust = pascals;
  stand_until(JANUARY(20) + HMS(11, 0, 20));
  gust = 0;
  stand_until(JANUARY(20) + 14 * HOUR);
  stuck = sensor;
  serve_until(JANUARY(22) + 9 * HOUR);
  stuck = NEITHER;
  stand_until(JANUARY(22) + 14 * HOUR);
  serve_until(JANUARY(23) + 8 * HOUR);

  ask_january(21, 21);
  CHECK(is_clean());
  ask_january(20, 22);
  CHECK(report.is_final && report.outages.size == 2 && report.breakdowns == 2);
  CHECK(report.outages.data[0].until <= START + 1000LL * (JANUARY(20) + HMS(14, 15, 0)));
  CHECK(is_at(report.outages.data[1].until, JANUARY(22) + 14 * HOUR));
}

static void stuck_barometer(void) { two_faults(BAROMETER, 0); }
static void stuck_accelerometer(void) { two_faults(ACCELEROMETER, 0); }
static void gust_in_outage(void) { two_faults(NEITHER, 90); }

static const Case cases[] = {
  CASE(new_routine),
  CASE(accused_save),
  CASE(dead_for_weeks),
  CASE(empty_weekends),
  CASE(fault_after_four_good_days),
  CASE(fault_after_five_good_days),
  CASE(jam_after_short_break),
  CASE(jam_after_long_break),
  CASE(no_jam_after_break),
  CASE(long_jam_after_break),
  CASE(long_jam_on_first_trip),
  CASE(doubtful_save),
  CASE(jam_between_breaks),
  CASE(approach_for_three),
  CASE(approach_for_five),
  CASE(approach_for_six),
  CASE(stuck_barometer),
  CASE(stuck_accelerometer),
  CASE(gust_in_outage),
  {0},
};

int main(int argc, char **argv) { return run_case(cases, argc, argv); }
