// Reads the logger's arguments, and its sensors. A real logger has its own `read_sensors`.
#pragma once
#include <ctype.h>
#include <inttypes.h>
#include <string.h>
#include "die.h"
#include "elevator.h"

// Reads the next sample, skipping any line that isn't one. Returns false at the end of the input.
static bool read_sensors(elevator_Reading *reading) {
  char *line = NULL, extra;
  size_t capacity = 0;
  bool is_found = false;
  while (!is_found && getline(&line, &capacity, stdin) > 0) {
    is_found = sscanf(line, "%18" SCNd64 ",%18" SCNd64 ",%18" SCNd64 " %c", &reading->time,
                      &reading->pressure, &reading->acceleration, &extra) == 3;
    if (!is_found) fputs("logger: skipped a line that isn't a reading\n", stderr);
  }
  free(line);
  if (ferror(stdin)) die("can't read the sensors");
  return is_found;
}

// Reads a list such as "-1,0,1,2", for the caller to free.
static elevator_IntSlice parse_floors(const char *text) {
  int64_t *floors = calloc(strlen(text) + 1, sizeof *floors);
  if (!floors) die("out of memory");

  size_t count = 0;
  char *end;
  do {
    floors[count++] = strtoll(text, &end, 10);
    if (end == text || (*end && *end != ',')) die("FLOORS has to be a list such as -1,0,1,2");
    text = end + 1;
  } while (*end);
  return (elevator_IntSlice){floors, count};
}

static const char *const bad_setups[] = {
  [elevator_BadSetup_bad_floors] = "FLOORS needs at least two floors, in rising order",
  [elevator_BadSetup_bad_zone] = "ZONE has to be a POSIX TZ string, such as GMT0BST,M3.5.0/1,M10.5.0",
  [elevator_BadSetup_bad_start] = "the first reading's time is impossible",
};

// No zone has a byte beyond ASCII, and the library would abort on text that isn't UTF-8.
static elevator_Str parse_zone(const char *zone) {
  for (const char *at = zone; *at; at++) {
    if ((unsigned char)*at > 127) die(bad_setups[elevator_BadSetup_bad_zone]);
  }
  return (elevator_Str){zone, strlen(zone)};
}

// Reads a date such as "2027-01-31". The library says whether there's such a day.
static elevator_LocalDate parse_date(const char *text) {
  static const char shape[] = "0000-00-00";
  for (size_t i = 0; i < sizeof shape; i++) {
    bool fits = shape[i] == '0' ? isdigit((unsigned char)text[i]) : text[i] == shape[i];
    if (!fits) die("FIRST and LAST have to be dates such as 2027-01-31");
  }
  return (elevator_LocalDate){.year = atoi(text), .month = atoi(text + 5), .day = atoi(text + 8)};
}
