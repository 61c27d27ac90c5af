// Prints a diary's entries, one to a line, and its landings.
#pragma once
#include "die.h"
#include "elevator.h"
#include "wording.h"

static void print_trip(const elevator_Trip *trip) {
  print_time(trip->departed);
  fputs(" trip from ", stdout);
  print_place(trip->from, IN_TRIP);
  fputs(" to ", stdout);
  print_place(trip->to, IN_TRIP);
  printf(", %+.1f m in ", trip->rise / 1000.0);
  print_duration(trip->arrived - trip->departed);
}

static void print_stranding(const elevator_Stranding *stop) {
  print_time(stop->at);
  fputs(" STOPPED ", stdout);
  print_place(place_of(stop), IN_FULL);
}

static void print_breakdown(const elevator_Breakdown *breakdown) {
  print_time(breakdown->from);
  fputs(breakdown->is_new ? " SUSPECTED BREAKDOWN for " : " breakdown goes on for ", stdout);
  print_duration(breakdown->until - breakdown->from);
  putchar(' ');
  print_place(breakdown->place, IN_BREAKDOWN);
  fputs(", still since ", stdout);
  print_time(breakdown->still_since);
}

static void print_unknown(const elevator_Unknown *unknown) {
  print_time(unknown->from);
  fputs(" unknown for ", stdout);
  print_duration(unknown->until - unknown->from);
  fputs(unknown->reason == elevator_Reason_no_readings ? ", no readings" : ", unreadable", stdout);
}

static void print_day(const elevator_Day *day) {
  printf("%04d-%02d-%02d summary: %" PRId64 " trips, %" PRId64 " stops between floors",
         (int)day->date.year, (int)day->date.month, (int)day->date.day, day->trips, day->strandings);
  printf(", %" PRId64 " breakdowns; moving ", day->breakdowns);
  print_duration(day->moving);
  fputs(", idle ", stdout);
  print_duration(day->idle);
  fputs(", suspected ", stdout);
  print_duration(day->suspected);
  fputs(", unknown ", stdout);
  print_duration(day->unknown);
}

// Prints the entries, and frees them.
static void print_entries(elevator_EntryList *entries) {
  for (size_t i = 0; i < entries->size; i++) {
    const elevator_Entry *entry = &entries->data[i];
    switch (entry->kind) {
      case elevator_Entry_trip: print_trip(&entry->trip); break;
      case elevator_Entry_stranding: print_stranding(&entry->stranding); break;
      case elevator_Entry_breakdown: print_breakdown(&entry->breakdown); break;
      case elevator_Entry_unknown: print_unknown(&entry->unknown); break;
      case elevator_Entry_day: print_day(&entry->day); break;
    }
    putchar('\n');
  }
  if (entries->size > 0 && fflush(stdout) != 0) die("can't write the diary");
  elevator_drop_EntryList(entries);
}

static void print_landings(const elevator_Diary *diary) {
  elevator_LandingList landings = elevator_Diary_landings(diary);
  if (landings.size == 0) puts("The landings haven't all been found yet.");
  for (size_t i = 0; i < landings.size; i++) {
    printf("Floor %" PRId64 " is at %.1f m.\n", landings.data[i].floor, landings.data[i].height / 1000.0);
  }
  elevator_drop_LandingList(&landings);
}
