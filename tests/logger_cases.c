// Prints the readings of a case, for test/logger.sh to give the logger.
//
//     logger_cases CASE [SEED]
#include "errands.h"

static void deliver(const elevator_Reading *reading) { print_reading(stdout, reading); }

static void one_trip(void) {
  stand(10);
  ride_to(6, 10);
}

static void jam_over_midnight(void) {
  serve_until(HMS(23, 30, 0));
  ride_to(13.5, 0);
  stand_until(TUE + HMS(0, 30, 0));
  ride_to(0, 0);
  serve_until(TUE + 12 * HOUR);
}

static void break_on_wednesday(void) {
  serve_until(WED + 3 * HOUR);
  switch_off_until(WED + HMS(3, 3, 0));
}

static void dead_while_lost(void) {
  break_on_wednesday();
  stand_until(THU + 12 * HOUR);
  serve_until(FRI + 12 * HOUR);
}

static void jam_while_lost(void) {
  break_on_wednesday();
  routine.top = 4;
  serve_until(FRI + HMS(10, 5, 0));
  ride_to(7.5, 1800);
  ride_to(0, 0);
  serve_until(SAT + DAY + 12 * HOUR);
}

static void until_restart(void) { serve_until(TUE + HMS(11, 55, 0)); }

static void after_restart(void) {
  switch_off_until(TUE + HMS(11, 55, 0));
  serve_until(TUE + HMS(12, 5, 0));
}

static const Case cases[] = {
  CASE(one_trip),
  CASE(jam_over_midnight),
  CASE(dead_while_lost),
  CASE(jam_while_lost),
  CASE(until_restart),
  CASE(after_restart),
  {0},
};

int main(int argc, char **argv) { return run_case(cases, argc, argv); }
