// Picks one kind of entry out of a diary's, for the other tests.

import ./entries { Breakdown, Day, Entry, Stranding, Trip }

pub fn trips_of(entries: [Entry]) -> List<Trip> {
  entries.filter_map(entry => if entry is :trip(trip) { trip } else { none })
}

pub fn strandings_of(entries: [Entry]) -> List<Stranding> {
  entries.filter_map(entry => if entry is :stranding(stop) { stop } else { none })
}

pub fn breakdowns_of(entries: [Entry]) -> List<Breakdown> {
  entries.filter_map(entry => if entry is :breakdown(part) { part } else { none })
}

pub fn days_of(entries: [Entry]) -> List<Day> {
  entries.filter_map(entry => if entry is :day(day) { day } else { none })
}
