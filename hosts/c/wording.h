// How times and places are worded, in the diary and in reports.
#pragma once
#include <inttypes.h>
#include <stdio.h>
#include <time.h>
#include "elevator.h"

static void print_time_as(const char *format, int64_t milliseconds) {
  time_t seconds = milliseconds / 1000;
  char text[96];
  strftime(text, sizeof text, format, localtime(&seconds));
  fputs(text, stdout);
}

static void print_time(int64_t milliseconds) { print_time_as("%F %T", milliseconds); }

// The zone's name tells apart the two hours that have the same times when the clocks go back.
static void print_report_time(int64_t milliseconds) { print_time_as("%a %F %T %Z", milliseconds); }

static void print_duration(int64_t milliseconds) {
  int64_t seconds = (milliseconds + 500) / 1000;
  printf("%" PRId64 ":%02d:%02d", seconds / 3600, (int)(seconds / 60 % 60), (int)(seconds % 60));
}

// The words for each kind of place, in one kind of line. Floors' numbers follow the first two.
typedef struct {
  const char *floor, *between, *unplaced;
} Wording;

static const Wording IN_TRIP = {"floor", "between", "an unplaced stop"};
static const Wording IN_BREAKDOWN = {"at floor", "between", "at an unplaced stop"};
static const Wording IN_FULL = {"at floor", "between floors", "at a place that isn't known"};

static void print_place(elevator_Place place, Wording words) {
  switch (place.kind) {
    case elevator_Place_floor:
      printf("%s %" PRId64, words.floor, place.floor);
      break;
    case elevator_Place_between:
      if (!place.between.is_some) fputs("between floors that aren't known", stdout);
      else printf("%s %" PRId64 " and %" PRId64, words.between, place.between.value.below, place.between.value.above);
      break;
    case elevator_Place_unplaced:
      fputs(words.unplaced, stdout);
      break;
  }
}

static elevator_Place place_of(const elevator_Stranding *stop) {
  return (elevator_Place){.kind = elevator_Place_between, .between = stop->floors};
}
