// A small logger, to learn from. It reads its sensors from standard input, as lines of
// "TIME,PRESSURE,ACCELERATION" in ms, mPa and mm/s², and prints the diary.
//
//     logger FLOORS ZONE [STATE] < readings
//     logger report STATE FIRST LAST
//     logger zone STATE ZONE
//
// This file has the first form, which is the recording loop that every caller needs. The other two are
// in commands.h. The headers hold their own code, so this is the only file to compile.
//
// With a STATE file, it carries on the diary that's there, with that diary's own floors and zone.
// Times are still printed in ZONE.
#define _POSIX_C_SOURCE 200809L
#include "commands.h"
#include "die.h"
#include "elevator.h"
#include "input.h"
#include "print_diary.h"
#include "state.h"

enum { SAVE_INTERVAL = 600000, MAX_LEAP = 60000 };

typedef struct {
  const char *floor_list, *zone, *state;
  bool has_diary, is_holding;
  elevator_Diary diary;
  elevator_Reading held;
  int64_t saved_at;
} Logger;

static void resume(Logger *logger);
static void receive(Logger *logger, const elevator_Reading *reading);
static void release(Logger *logger, const elevator_Reading *next);
static void record(Logger *logger, const elevator_Reading *reading);
static void finish(Logger *logger);

// Records readings until the input ends. `state` may be NULL.
static void run_recording(const char *floor_list, const char *zone, const char *state) {
  Logger logger = {.floor_list = floor_list, .zone = zone, .state = state};
  setenv("TZ", zone, 1);
  tzset();

  elevator_Reading reading;
  if (!read_sensors(&reading)) die("there are no readings");
  resume(&logger);

  do receive(&logger, &reading);
  while (read_sensors(&reading));

  release(&logger, NULL);
  if (logger.has_diary) finish(&logger);
}

static elevator_Diary begin_diary(const char *floor_list, const char *zone, int64_t start) {
  elevator_IntSlice floors = parse_floors(floor_list);
  elevator_DiaryOrBadSetup made = elevator_Diary_new(floors, parse_zone(zone), start);
  free((void *)floors.data);
  if (made.kind == elevator_DiaryOrBadSetup_failed) die(bad_setups[made.failed]);
  return made.ok;
}

// Takes up the saved diary, if there is one. A new one isn't begun until the second reading, so its
// arguments are tried now.
static void resume(Logger *logger) {
  logger->has_diary = logger->state && load_diary(logger->state, &logger->diary);
  if (logger->has_diary) return;

  elevator_Diary trial = begin_diary(logger->floor_list, logger->zone, 0);
  elevator_drop_Diary(&trial);
}

static void warn_skipped(const elevator_Reading *reading, const char *reason) {
  fprintf(stderr, "logger: skipped the reading at %" PRId64 ": %s\n", reading->time, reason);
}

static const char *const refusals[] = {
  [elevator_Refusal_bad_time] = "its time is impossible",
  [elevator_Refusal_out_of_order] = "it's out of order",
  [elevator_Refusal_bad_pressure] = "its pressure is impossible",
  [elevator_Refusal_bad_acceleration] = "its acceleration is impossible",
};

// Returns true if the next reading has to confirm this one's time. The diary believes any time that
// it's given, and would refuse all the readings after one that was far ahead.
static bool is_doubtful(const Logger *logger, const elevator_Reading *reading) {
  if (!logger->has_diary) return true;
  elevator_IntOrNone last = elevator_Diary_last_reading(&logger->diary);
  return !last.is_some || reading->time - last.value > MAX_LEAP;
}

// Records a reading, or holds it back if its time is doubtful. An impossible one is skipped first, so
// that it can't begin a diary or confirm another's time.
static void receive(Logger *logger, const elevator_Reading *reading) {
  elevator_RefusalOrNone fault = elevator_fault_in(reading);
  if (fault.is_some) {
    warn_skipped(reading, refusals[fault.value]);
    return;
  }

  release(logger, reading);
  if (is_doubtful(logger, reading)) logger->held = *reading, logger->is_holding = true;
  else record(logger, reading);
}

// Records the reading that's been held back if `next` confirms its time, or else drops it.
static void release(Logger *logger, const elevator_Reading *next) {
  if (!logger->is_holding) return;
  logger->is_holding = false;
  if (next && next->time > logger->held.time) record(logger, &logger->held);
  else warn_skipped(&logger->held, "no later reading confirms its time");
}

// Adds a reading to the diary, which begins with it if there's none yet.
static void record(Logger *logger, const elevator_Reading *reading) {
  if (!logger->has_diary) {
    logger->diary = begin_diary(logger->floor_list, logger->zone, reading->time);
    logger->has_diary = true;
  }

  elevator_EntryListOrRefusal pushed = elevator_Diary_push(&logger->diary, reading);
  if (pushed.kind == elevator_EntryListOrRefusal_failed) {
    warn_skipped(reading, refusals[pushed.failed]);
    return;
  }

  // Saving after the entries means that a power cut can repeat some, but can't lose any.
  bool is_save_due = pushed.ok.size > 0 || reading->time - logger->saved_at >= SAVE_INTERVAL;
  print_entries(&pushed.ok);
  if (logger->state && is_save_due) {
    save_diary(logger->state, &logger->diary);
    logger->saved_at = reading->time;
  }
}

// Saves the diary, and prints what it still owes.
static void finish(Logger *logger) {
  if (logger->state) save_diary(logger->state, &logger->diary);

  puts("-- Not final yet:");
  elevator_EntryList rest = elevator_Diary_preview(&logger->diary);
  print_entries(&rest);
  print_landings(&logger->diary);
  elevator_drop_Diary(&logger->diary);
  if (fflush(stdout) != 0) die("can't write the diary");
}

static const char usage[] = "usage: logger FLOORS ZONE [STATE] < readings\n"
                            "           or: logger report STATE FIRST LAST\n"
                            "           or: logger zone STATE ZONE";

int main(int argc, char **argv) {
  if (argc > 1 && strcmp(argv[1], "report") == 0) {
    if (argc != 5) die(usage);
    run_report(argv[2], argv[3], argv[4]);
  } else if (argc > 1 && strcmp(argv[1], "zone") == 0) {
    if (argc != 4) die(usage);
    run_zone(argv[2], argv[3]);
  } else {
    if (argc != 3 && argc != 4) die(usage);
    run_recording(argv[1], argv[2], argv[3]);
  }
}
