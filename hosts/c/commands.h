// The logger's two commands that work on a saved diary, and take no readings.
#pragma once
#include "die.h"
#include "elevator.h"
#include "input.h"
#include "print_report.h"
#include "state.h"

static const char *const bad_periods[] = {
  [elevator_BadPeriod_bad_date] = "FIRST or LAST isn't a day in the calendar",
  [elevator_BadPeriod_reversed] = "LAST is before FIRST",
};

// Returns a copy of the diary's zone, for the caller to free.
static char *copy_zone(const elevator_Diary *diary) {
  elevator_Str rule = elevator_Diary_zone(diary);
  char *zone = strndup(rule.data, rule.size);
  if (!zone) die("out of memory");
  return zone;
}

// Prints a report on the dates from `first_text` to `last_text`, such as 2027-01-31, in the diary's own
// zone. It leaves STATE as it is.
static void run_report(const char *state, const char *first_text, const char *last_text) {
  elevator_LocalDate first = parse_date(first_text), last = parse_date(last_text);
  elevator_Diary diary;
  if (!load_diary(state, &diary)) die("STATE doesn't exist");
  elevator_ReportOrBadPeriod made = elevator_Diary_report(&diary, &first, &last);
  if (made.kind == elevator_ReportOrBadPeriod_failed) die(bad_periods[made.failed]);

  char *zone = copy_zone(&diary);
  if (setenv("TZ", zone, 1) != 0) die("out of memory");
  free(zone);
  tzset();

  printf("Elevator service report for %s to %s\n", first_text, last_text);
  print_report(&made.ok);
  elevator_drop_Report(&made.ok);
  elevator_drop_Diary(&diary);
  if (fflush(stdout) != 0 || ferror(stdout)) die("can't write the report");
}

// Changes the diary's own zone, from its last reading on. Stop any logger that's using STATE first, or
// its next save will undo the change.
static void run_zone(const char *state, const char *zone) {
  elevator_Str rule = parse_zone(zone);
  elevator_Diary diary;
  if (!load_diary(state, &diary)) die("STATE doesn't exist");
  char *old_zone = copy_zone(&diary);
  elevator_NothingOrBadSetup set = elevator_Diary_set_zone(&diary, rule);
  if (set.kind == elevator_NothingOrBadSetup_failed) die(bad_setups[set.failed]);
  if (strcmp(zone, old_zone) != 0) save_diary(state, &diary);

  printf("The diary's zone was %s and is now %s\n", old_zone, zone);
  free(old_zone);
  elevator_drop_Diary(&diary);
  if (fflush(stdout) != 0 || ferror(stdout)) die("the zone is set, but that can't be printed");
}
