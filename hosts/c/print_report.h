// Prints the council's report.
#pragma once
#include "elevator.h"
#include "wording.h"

// Prints a line for a time, with its share of the watched time unless that's zero.
static void print_total(const char *label, int64_t time, int64_t watched) {
  printf("%s: ", label);
  print_duration(time);
  if (watched > 0) {
    int64_t hundredths = time * 10000 / watched;
    printf(" (%" PRId64 ".%02d%% of the watched time)", hundredths / 100, (int)(hundredths % 100));
  }
  putchar('\n');
}

static const char *const endings[] = {
  [elevator_Ending_trip] = "It ended when the car made a trip.",
  [elevator_Ending_ongoing] = "It was still going on when the record ended.",
  [elevator_Ending_unseen] = "Its end wasn't seen.",
};

static void print_outage(const elevator_Outage *outage) {
  fputs("  From ", stdout);
  print_report_time(outage->from);
  fputs(" to ", stdout);
  print_report_time(outage->until);
  fputs(", ", stdout);
  print_place(outage->place, IN_FULL);
  fputs(": ", stdout);
  print_duration(outage->standing);
  fputs(" standing, of which ", stdout);
  print_duration(outage->suspected);
  fputs(" suspected, and ", stdout);
  print_duration(outage->unknown);
  printf(" unknown. %s\n", endings[outage->ending]);
}

static const char report_terms[] =
  "How to read this report\n"
  "  Lengths of time are in hours, minutes and seconds. Percentages are rounded down.\n"
  "  Unknown time is when the logger was off, or its readings couldn't be used. It never counts as\n"
  "  standing or suspected. Watched time is the rest of the time covered.\n"
  "  A breakdown is suspected once the car has stood for unusually long, and counts on that day.\n"
  "  Suspected time runs from then on.\n"
  "  An outage is the whole of such a breakdown, from when the car stopped. Its standing time is all\n"
  "  of it that was watched. Standing time can include hours when nobody called the car.\n"
  "  Each outage is listed whole, but the totals count only what falls inside the time covered.";

static void print_report(const elevator_Report *report) {
  if (report->covered == 0) {
    puts("The diary covers none of this period, so this report says nothing about the elevator.");
  } else {
    fputs("The diary covers the time from ", stdout);
    print_report_time(report->from);
    fputs(" to ", stdout);
    print_report_time(report->until);
    puts(".");
  }
  puts(report->is_final ? "This report is final.\n" : "This report isn't final, and may still change.\n");

  int64_t watched = report->covered - report->unknown;
  print_total("Time covered", report->covered, 0);
  print_total("Unknown", report->unknown, 0);
  print_total("Watched", watched, 0);
  print_total("Moving", report->moving, 0);
  print_total("Idle, and not under suspicion", report->idle, 0);
  print_total("Suspected breakdown", report->suspected, watched);
  print_total("Standing in outages", report->standing, watched);
  printf("\nTrips: %" PRId64 "\n", report->trips);
  printf("Breakdowns first suspected in this period: %" PRId64 "\n", report->breakdowns);

  printf("\nOutages: %zu\n", report->outages.size);
  for (size_t i = 0; i < report->outages.size; i++) print_outage(&report->outages.data[i]);

  printf("\nStops between floors: %" PRId64 "\n", report->strandings);
  for (size_t i = 0; i < report->stops.size; i++) {
    fputs("  At ", stdout);
    print_report_time(report->stops.data[i].at);
    fputs(", ", stdout);
    print_place(place_of(&report->stops.data[i]), IN_FULL);
    puts(".");
  }
  printf("\n%s\n", report_terms);
}
