// A block of six floors that runs errands all day, and the reports of its diary, for tests in C.
#include "car.h"

// Times are in seconds since the diary began, and the days are its first week's.
enum { MON = 0, TUE = DAY, WED = 2 * DAY, THU = 3 * DAY, FRI = 4 * DAY, SAT = 5 * DAY };

#define HMS(hours, minutes, seconds) ((hours) * HOUR + (minutes) * 60 + (seconds))

static inline void stand_until(int64_t time) {
  while (car.tick < time * 10) sense(0);
}

static inline void switch_off_until(int64_t time) { car.tick = time * 10; }

// An errand sets off at each interval from 07:00 until just before closing, to floors 1 to `top` in turn.
static struct { int interval, closing, top; } routine = {600, 22 * HOUR, 5};

// Runs those errands, on a clock that's `ahead` of UTC.
static inline void serve_ahead_until(int ahead, int64_t until) {
  int step = routine.interval;
  for (int64_t time = (car.tick + 10 * step - 1) / (10 * step) * step; time < until; time += step) {
    stand_until(time);
    int64_t clock = (time + ahead) % DAY;
    if (clock < 7 * HOUR || clock >= routine.closing) continue;
    ride_to(3 * ((clock - 7 * HOUR) / step % routine.top + 1), 10);
    ride_to(0, 0);
  }
  stand_until(until);
}

static inline void serve_until(int64_t until) { serve_ahead_until(0, until); }

// The block has the floors that the routine serves.
static inline void begin_in(const char *zone) {
  begin_diary(routine.top + 1, zone);
  car.tick = 0, car.height = 0;
}

static inline void load(const char *path) {
  static uint8_t saved[1 << 20];
  FILE *file = fopen(path, "rb");
  CHECK(file);
  size_t size = fread(saved, 1, sizeof saved, file);
  elevator_DiaryOrNone restored = elevator_Diary_restore((elevator_Bytes){saved, size});
  CHECK(fclose(file) == 0 && restored.is_some);
  diary = restored.value;
}

// Saves the diary in a file, and goes on from the save.
static inline void restart(const char *path) {
  elevator_U8List saved = elevator_Diary_save(&diary);
  FILE *file = fopen(path, "wb");
  CHECK(file && fwrite(saved.data, 1, saved.size, file) == saved.size && fclose(file) == 0);
  elevator_drop_U8List(&saved);
  elevator_drop_Diary(&diary);
  load(path);
}

// The latest report.
static elevator_Report report;

static inline void ask(elevator_LocalDate first, elevator_LocalDate last) {
  static bool has_report;
  if (has_report) elevator_drop_Report(&report);
  elevator_ReportOrBadPeriod made = elevator_Diary_report(&diary, &first, &last);
  CHECK(made.kind == elevator_ReportOrBadPeriod_ok);
  report = made.ok, has_report = true;
}

static inline void ask_january(int first, int last) {
  ask((elevator_LocalDate){2027, 1, first}, (elevator_LocalDate){2027, 1, last});
}

static inline bool lasts(int64_t milliseconds, int64_t seconds) {
  return seconds == 0 ? milliseconds == 0 : llabs(milliseconds - 1000 * seconds) <= 5000;
}

static inline bool is_at(int64_t time, int64_t seconds) { return lasts(time - START, seconds); }

static inline bool has_totals(int covered, int trips, int breakdowns, int suspected, int standing) {
  return lasts(report.covered, covered) && report.trips == trips && report.breakdowns == breakdowns &&
         lasts(report.suspected, suspected) && lasts(report.standing, standing);
}

typedef struct {
  const char *name;
  void (*run)(void);
} Case;

#define CASE(name) {#name, name}

// Runs the case that the first argument names, with any second as its seed. With no arguments, it lists
// the cases, which end with an empty one.
static inline int run_case(const Case *cases, int argc, char **argv) {
  srand48(argc > 2 ? atoi(argv[2]) : 1);
  for (; cases->name; cases++) {
    if (argc == 1) puts(cases->name);
    else if (strcmp(argv[1], cases->name) == 0) return cases->run(), 0;
  }
  return argc > 1;
}
