// A small logger. It reads its sensors from standard input, as lines of "TIME,PRESSURE,ACCELERATION"
// in ms, mPa and mm/s², and prints the diary.
//
//     logger FLOORS ZONE [STATE] < readings
//     logger report STATE FIRST LAST
//     logger zone STATE ZONE
//
// With a STATE file, it carries on the diary that's there, with that diary's own floors and zone.
// Times are still printed in ZONE.
//
// A diary's first reading, and any that's over a minute after its last, is skipped unless the next
// reading is later still. An impossible reading is skipped before that, so it's never the next one.
//
// The second form prints a report on the dates from FIRST to LAST, such as 2027-01-31, in the diary's
// own zone. It takes no readings, and leaves STATE as it is.
//
// The third changes the diary's own zone, from its last reading on. It takes no readings either. Stop
// any logger that's using STATE first, or its next save will undo the change.
#define _POSIX_C_SOURCE 200809L
#include <ctype.h>
#include <errno.h>
#include <inttypes.h>
#include <stdio.h>
#include <stdlib.h>
#include <string.h>
#include <time.h>
#include <unistd.h>
#include "elevator.h"

enum { SAVE_INTERVAL = 600000, MAX_LEAP = 60000 };

static const char usage[] = "usage: logger FLOORS ZONE [STATE] < readings\n"
                            "           or: logger report STATE FIRST LAST\n"
                            "           or: logger zone STATE ZONE";

static _Noreturn void die(const char *message) {
  fprintf(stderr, "logger: %s\n", message);
  exit(1);
}

static void print_time_as(const char *format, int64_t milliseconds) {
  time_t seconds = milliseconds / 1000;
  char text[96];
  strftime(text, sizeof text, format, localtime(&seconds));
  fputs(text, stdout);
}

static void print_time(int64_t milliseconds) { print_time_as("%F %T", milliseconds); }

static void print_duration(int64_t milliseconds) {
  int64_t seconds = (milliseconds + 500) / 1000;
  printf("%" PRId64 ":%02d:%02d", seconds / 3600, (int)(seconds / 60 % 60), (int)(seconds % 60));
}

static void print_neighbors(const elevator_NeighborsOrNone *floors) {
  if (!floors->is_some) fputs("between floors that aren't known", stdout);
  else printf("between floors %" PRId64 " and %" PRId64, floors->value.below, floors->value.above);
}

static void print_place(const elevator_Place *place) {
  switch (place->kind) {
    case elevator_Place_floor:
      printf("floor %" PRId64, place->floor);
      break;
    case elevator_Place_between:
      if (!place->between.is_some) print_neighbors(&place->between);
      else printf("between %" PRId64 " and %" PRId64, place->between.value.below, place->between.value.above);
      break;
    case elevator_Place_unplaced:
      fputs("an unplaced stop", stdout);
      break;
  }
}

static void print_trip(const elevator_Trip *trip) {
  print_time(trip->departed);
  fputs(" trip from ", stdout);
  print_place(&trip->from);
  fputs(" to ", stdout);
  print_place(&trip->to);
  printf(", %+.1f m in ", trip->rise / 1000.0);
  print_duration(trip->arrived - trip->departed);
}

static void print_stranding(const elevator_Stranding *stop) {
  print_time(stop->at);
  fputs(" STOPPED ", stdout);
  print_neighbors(&stop->floors);
}

static void print_breakdown(const elevator_Breakdown *breakdown) {
  print_time(breakdown->from);
  fputs(breakdown->is_new ? " SUSPECTED BREAKDOWN for " : " breakdown goes on for ", stdout);
  print_duration(breakdown->until - breakdown->from);
  fputs(breakdown->place.kind == elevator_Place_between ? " " : " at ", stdout);
  print_place(&breakdown->place);
  fputs(", still since ", stdout);
  print_time(breakdown->still_since);
}

static void print_unknown(const elevator_Unknown *unknown) {
  print_time(unknown->from);
  fputs(" unknown for ", stdout);
  print_duration(unknown->until - unknown->from);
  fputs(unknown->reason == elevator_Reason_no_readings ? ", no readings" : ", unreadable", stdout);
}

static void print_day(const elevator_Day *day) {
  printf("%04d-%02d-%02d summary: %" PRId64 " trips, %" PRId64 " stops between floors",
         (int)day->date.year, (int)day->date.month, (int)day->date.day, day->trips, day->strandings);
  printf(", %" PRId64 " breakdowns; moving ", day->breakdowns);
  print_duration(day->moving);
  fputs(", idle ", stdout);
  print_duration(day->idle);
  fputs(", suspected ", stdout);
  print_duration(day->suspected);
  fputs(", unknown ", stdout);
  print_duration(day->unknown);
}

// Prints the entries, and frees them.
static void print_entries(elevator_EntryList *entries) {
  for (size_t i = 0; i < entries->size; i++) {
    const elevator_Entry *entry = &entries->data[i];
    switch (entry->kind) {
      case elevator_Entry_trip: print_trip(&entry->trip); break;
      case elevator_Entry_stranding: print_stranding(&entry->stranding); break;
      case elevator_Entry_breakdown: print_breakdown(&entry->breakdown); break;
      case elevator_Entry_unknown: print_unknown(&entry->unknown); break;
      case elevator_Entry_day: print_day(&entry->day); break;
    }
    putchar('\n');
  }
  if (entries->size > 0 && fflush(stdout) != 0) die("can't write the diary");
  elevator_drop_EntryList(entries);
}

// Reads the next sample, skipping any line that isn't one. Returns false at the end of the input.
static bool read_sensors(elevator_Reading *reading) {
  char *line = NULL, extra;
  size_t capacity = 0;
  bool is_found = false;
  while (!is_found && getline(&line, &capacity, stdin) > 0) {
    is_found = sscanf(line, "%18" SCNd64 ",%18" SCNd64 ",%18" SCNd64 " %c", &reading->time,
                      &reading->pressure, &reading->acceleration, &extra) == 3;
    if (!is_found) fputs("logger: skipped a line that isn't a reading\n", stderr);
  }
  free(line);
  if (ferror(stdin)) die("can't read the sensors");
  return is_found;
}

static const char *const refusals[] = {
  [elevator_Refusal_bad_time] = "its time is impossible",
  [elevator_Refusal_out_of_order] = "it's out of order",
  [elevator_Refusal_bad_pressure] = "its pressure is impossible",
  [elevator_Refusal_bad_acceleration] = "its acceleration is impossible",
};

// Reads a list such as "-1,0,1,2".
static elevator_IntSlice parse_floors(const char *text) {
  int64_t *floors = calloc(strlen(text) + 1, sizeof *floors);
  if (!floors) die("out of memory");

  size_t count = 0;
  char *end;
  do {
    floors[count++] = strtoll(text, &end, 10);
    if (end == text || (*end && *end != ',')) die("FLOORS has to be a list such as -1,0,1,2");
    text = end + 1;
  } while (*end);
  return (elevator_IntSlice){floors, count};
}

static const char *const bad_setups[] = {
  [elevator_BadSetup_bad_floors] = "FLOORS needs at least two floors, in rising order",
  [elevator_BadSetup_bad_zone] = "ZONE has to be a POSIX TZ string, such as GMT0BST,M3.5.0/1,M10.5.0",
  [elevator_BadSetup_bad_start] = "the first reading's time is impossible",
};

// No zone has a byte beyond ASCII, and the library would abort on text that isn't UTF-8.
static elevator_Str parse_zone(const char *zone) {
  for (const char *at = zone; *at; at++) {
    if ((unsigned char)*at > 127) die(bad_setups[elevator_BadSetup_bad_zone]);
  }
  return (elevator_Str){zone, strlen(zone)};
}

static elevator_Diary begin_diary(const char *floor_list, const char *zone, int64_t start) {
  elevator_IntSlice floors = parse_floors(floor_list);
  elevator_DiaryOrBadSetup made = elevator_Diary_new(floors, parse_zone(zone), start);
  free((void *)floors.data);
  if (made.kind == elevator_DiaryOrBadSetup_failed) die(bad_setups[made.failed]);
  return made.ok;
}

// Reports bad arguments at once, since a diary isn't begun until the second reading.
static void check_setup(const char *floor_list, const char *zone) {
  elevator_Diary trial = begin_diary(floor_list, zone, 0);
  elevator_drop_Diary(&trial);
}

static void print_landings(const elevator_Diary *diary) {
  elevator_LandingList landings = elevator_Diary_landings(diary);
  if (landings.size == 0) puts("The landings haven't all been found yet.");
  for (size_t i = 0; i < landings.size; i++) {
    printf("Floor %" PRId64 " is at %.1f m.\n", landings.data[i].floor, landings.data[i].height / 1000.0);
  }
  elevator_drop_LandingList(&landings);
}

// Returns false if there's no such file.
static bool load_diary(const char *path, elevator_Diary *diary) {
  FILE *file = fopen(path, "rb");
  if (!file && errno == ENOENT) return false;

  long size = file && fseek(file, 0, SEEK_END) == 0 ? ftell(file) : -1;
  uint8_t *saved = size < 0 ? NULL : malloc((size_t)size + 1);
  if (!saved || fseek(file, 0, SEEK_SET) != 0 || fread(saved, 1, size, file) != (size_t)size) {
    die("can't read STATE");
  }
  fclose(file);

  elevator_DiaryOrNone restored = elevator_Diary_restore((elevator_Bytes){saved, size});
  free(saved);
  if (!restored.is_some) die("STATE is damaged");
  *diary = restored.value;
  return true;
}

// Writes a new file and renames it, so that a power cut leaves one whole version or the other.
static void save_diary(const char *path, const elevator_Diary *diary) {
  // The entries have to reach the disk first. A pipe or a terminal can't be synced.
  if (fsync(STDOUT_FILENO) != 0 && errno != EINVAL) die("can't write the diary");

  char draft[4096];
  if (snprintf(draft, sizeof draft, "%s.new", path) >= (int)sizeof draft) die("STATE is too long");

  elevator_U8List saved = elevator_Diary_save(diary);
  FILE *file = fopen(draft, "wb");
  if (!file || fwrite(saved.data, 1, saved.size, file) != saved.size || fflush(file) != 0 ||
      fsync(fileno(file)) != 0 || fclose(file) != 0 || rename(draft, path) != 0) {
    die("can't write STATE");
  }
  elevator_drop_U8List(&saved);
}

// The zone's name tells apart the two hours that have the same times when the clocks go back.
static void print_report_time(int64_t milliseconds) { print_time_as("%a %F %T %Z", milliseconds); }

// Prints a line for a time, with its share of the watched time unless that's zero.
static void print_total(const char *label, int64_t time, int64_t watched) {
  printf("%s: ", label);
  print_duration(time);
  if (watched > 0) {
    int64_t hundredths = time * 10000 / watched;
    printf(" (%" PRId64 ".%02d%% of the watched time)", hundredths / 100, (int)(hundredths % 100));
  }
  putchar('\n');
}

static const char *const endings[] = {
  [elevator_Ending_trip] = "It ended when the car made a trip.",
  [elevator_Ending_ongoing] = "It was still going on when the record ended.",
  [elevator_Ending_unseen] = "Its end wasn't seen.",
};

static void print_outage(const elevator_Outage *outage) {
  fputs("  From ", stdout);
  print_report_time(outage->from);
  fputs(" to ", stdout);
  print_report_time(outage->until);
  fputs(", ", stdout);
  switch (outage->place.kind) {
    case elevator_Place_floor: printf("at floor %" PRId64, outage->place.floor); break;
    case elevator_Place_between: print_neighbors(&outage->place.between); break;
    case elevator_Place_unplaced: fputs("at a place that isn't known", stdout); break;
  }
  fputs(": ", stdout);
  print_duration(outage->standing);
  fputs(" standing, of which ", stdout);
  print_duration(outage->suspected);
  fputs(" suspected, and ", stdout);
  print_duration(outage->unknown);
  printf(" unknown. %s\n", endings[outage->ending]);
}

static const char report_terms[] =
  "How to read this report\n"
  "  Lengths of time are in hours, minutes and seconds. Percentages are rounded down.\n"
  "  Unknown time is when the logger was off, or its readings couldn't be used. It never counts as\n"
  "  standing or suspected. Watched time is the rest of the time covered.\n"
  "  A breakdown is suspected once the car has stood for unusually long, and counts on that day.\n"
  "  Suspected time runs from then on.\n"
  "  An outage is the whole of such a breakdown, from when the car stopped. Its standing time is all\n"
  "  of it that was watched. Standing time can include hours when nobody called the car.\n"
  "  Each outage is listed whole, but the totals count only what falls inside the time covered.";

static void print_report(const elevator_Report *report) {
  if (report->covered == 0) {
    puts("The diary covers none of this period, so this report says nothing about the elevator.");
  } else {
    fputs("The diary covers the time from ", stdout);
    print_report_time(report->from);
    fputs(" to ", stdout);
    print_report_time(report->until);
    puts(".");
  }
  puts(report->is_final ? "This report is final.\n" : "This report isn't final, and may still change.\n");

  int64_t watched = report->covered - report->unknown;
  print_total("Time covered", report->covered, 0);
  print_total("Unknown", report->unknown, 0);
  print_total("Watched", watched, 0);
  print_total("Moving", report->moving, 0);
  print_total("Idle, and not under suspicion", report->idle, 0);
  print_total("Suspected breakdown", report->suspected, watched);
  print_total("Standing in outages", report->standing, watched);
  printf("\nTrips: %" PRId64 "\n", report->trips);
  printf("Breakdowns first suspected in this period: %" PRId64 "\n", report->breakdowns);

  printf("\nOutages: %zu\n", report->outages.size);
  for (size_t i = 0; i < report->outages.size; i++) print_outage(&report->outages.data[i]);

  printf("\nStops between floors: %" PRId64 "\n", report->strandings);
  for (size_t i = 0; i < report->stops.size; i++) {
    fputs("  At ", stdout);
    print_report_time(report->stops.data[i].at);
    fputs(", ", stdout);
    print_neighbors(&report->stops.data[i].floors);
    puts(".");
  }
  printf("\n%s\n", report_terms);
}

// Reads a date such as "2027-01-31". The library says whether there's such a day.
static elevator_LocalDate parse_date(const char *text) {
  static const char shape[] = "0000-00-00";
  for (size_t i = 0; i < sizeof shape; i++) {
    bool fits = shape[i] == '0' ? isdigit((unsigned char)text[i]) : text[i] == shape[i];
    if (!fits) die("FIRST and LAST have to be dates such as 2027-01-31");
  }
  return (elevator_LocalDate){.year = atoi(text), .month = atoi(text + 5), .day = atoi(text + 8)};
}

static const char *const bad_periods[] = {
  [elevator_BadPeriod_bad_date] = "FIRST or LAST isn't a day in the calendar",
  [elevator_BadPeriod_reversed] = "LAST is before FIRST",
};

// Returns a copy of the diary's zone, for the caller to free.
static char *copy_zone(const elevator_Diary *diary) {
  elevator_Str rule = elevator_Diary_zone(diary);
  char *zone = strndup(rule.data, rule.size);
  if (!zone) die("out of memory");
  return zone;
}

static void run_report(const char *state, const char *first_text, const char *last_text) {
  elevator_LocalDate first = parse_date(first_text), last = parse_date(last_text);
  elevator_Diary diary;
  if (!load_diary(state, &diary)) die("STATE doesn't exist");
  elevator_ReportOrBadPeriod made = elevator_Diary_report(&diary, &first, &last);
  if (made.kind == elevator_ReportOrBadPeriod_failed) die(bad_periods[made.failed]);

  char *zone = copy_zone(&diary);
  if (setenv("TZ", zone, 1) != 0) die("out of memory");
  free(zone);
  tzset();

  printf("Elevator service report for %s to %s\n", first_text, last_text);
  print_report(&made.ok);
  elevator_drop_Report(&made.ok);
  elevator_drop_Diary(&diary);
  if (fflush(stdout) != 0 || ferror(stdout)) die("can't write the report");
}

static void run_zone(const char *state, const char *zone) {
  elevator_Str rule = parse_zone(zone);
  elevator_Diary diary;
  if (!load_diary(state, &diary)) die("STATE doesn't exist");
  char *old_zone = copy_zone(&diary);
  elevator_NothingOrBadSetup set = elevator_Diary_set_zone(&diary, rule);
  if (set.kind == elevator_NothingOrBadSetup_failed) die(bad_setups[set.failed]);
  if (strcmp(zone, old_zone) != 0) save_diary(state, &diary);

  printf("The diary's zone was %s and is now %s\n", old_zone, zone);
  free(old_zone);
  elevator_drop_Diary(&diary);
  if (fflush(stdout) != 0 || ferror(stdout)) die("the zone is set, but that can't be printed");
}

typedef struct {
  const char *floor_list, *zone, *state;
  bool has_diary, is_holding;
  elevator_Diary diary;
  elevator_Reading held;
  int64_t saved_at;
} Logger;

static void warn_skipped(const elevator_Reading *reading, const char *reason) {
  fprintf(stderr, "logger: skipped the reading at %" PRId64 ": %s\n", reading->time, reason);
}

// Returns true if the next reading has to confirm this one's time. The diary believes any time that
// it's given, and would refuse all the readings after one that was far ahead.
static bool is_doubtful(const Logger *logger, const elevator_Reading *reading) {
  if (!logger->has_diary) return true;
  elevator_IntOrNone last = elevator_Diary_last_reading(&logger->diary);
  return !last.is_some || reading->time - last.value > MAX_LEAP;
}

// Adds a reading to the diary, which begins with it if there's none yet.
static void record(Logger *logger, const elevator_Reading *reading) {
  if (!logger->has_diary) {
    logger->diary = begin_diary(logger->floor_list, logger->zone, reading->time);
    logger->has_diary = true;
  }

  elevator_EntryListOrRefusal pushed = elevator_Diary_push(&logger->diary, reading);
  if (pushed.kind == elevator_EntryListOrRefusal_failed) {
    warn_skipped(reading, refusals[pushed.failed]);
    return;
  }

  // Saving after the entries means that a power cut can repeat some, but can't lose any.
  bool is_save_due = pushed.ok.size > 0 || reading->time - logger->saved_at >= SAVE_INTERVAL;
  print_entries(&pushed.ok);
  if (logger->state && is_save_due) {
    save_diary(logger->state, &logger->diary);
    logger->saved_at = reading->time;
  }
}

// Records the reading that's been held back if `next` confirms its time, or else drops it.
static void release(Logger *logger, const elevator_Reading *next) {
  if (!logger->is_holding) return;
  logger->is_holding = false;
  if (next && next->time > logger->held.time) record(logger, &logger->held);
  else warn_skipped(&logger->held, "no later reading confirms its time");
}

static void receive(Logger *logger, const elevator_Reading *reading) {
  elevator_RefusalOrNone fault = elevator_fault_in(reading);
  if (fault.is_some) {
    warn_skipped(reading, refusals[fault.value]);
    return;
  }

  release(logger, reading);
  if (is_doubtful(logger, reading)) logger->held = *reading, logger->is_holding = true;
  else record(logger, reading);
}

int main(int argc, char **argv) {
  if (argc > 1 && strcmp(argv[1], "report") == 0) {
    if (argc != 5) die(usage);
    run_report(argv[2], argv[3], argv[4]);
    return 0;
  }

  if (argc > 1 && strcmp(argv[1], "zone") == 0) {
    if (argc != 4) die(usage);
    run_zone(argv[2], argv[3]);
    return 0;
  }

  if (argc != 3 && argc != 4) die(usage);
  Logger logger = {.floor_list = argv[1], .zone = argv[2], .state = argv[3]};
  setenv("TZ", logger.zone, 1);
  tzset();

  elevator_Reading reading;
  if (!read_sensors(&reading)) die("there are no readings");
  logger.has_diary = logger.state && load_diary(logger.state, &logger.diary);
  if (!logger.has_diary) check_setup(logger.floor_list, logger.zone);

  do receive(&logger, &reading);
  while (read_sensors(&reading));
  release(&logger, NULL);
  if (!logger.has_diary) return 0;
  if (logger.state) save_diary(logger.state, &logger.diary);

  puts("-- Not final yet:");
  elevator_EntryList rest = elevator_Diary_preview(&logger.diary);
  print_entries(&rest);
  print_landings(&logger.diary);
  elevator_drop_Diary(&logger.diary);
  if (fflush(stdout) != 0) die("can't write the diary");
}
