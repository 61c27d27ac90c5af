# Notes

## Open questions about the spec
None.

## Rules that must always hold
1. **Trips join up.** Within an unbroken recording, each trip starts where the previous one ended.
2. **Weather isn't travel.** Pressure changes without motion never create a trip.
3. **Silence isn't a breakdown.** Time with no readings is reported as unknown, and is never counted
   as a breakdown.
4. **Every moment counts once.** A day's moving, idle, suspected and unknown time add up to that
   day, and no two trips, breakdowns or unknown stretches overlap.
5. **A working elevator isn't accused.** A quiet night isn't a breakdown, and a stop at a landing
   isn't a stop between floors.
6. **A bad reading spoils nothing.** It's refused, and the diary stays as it was. In the C logger, an
   impossible one doesn't begin a diary, or confirm or refute another reading's time.
7. **A jam stays.** A jam of two minutes or more stays in the diary, however the car is freed, and
   even when its floors aren't known. No floor is made up for it, and it never costs the diary its landings.
8. **One wrong time doesn't end the diary.** The C logger sees to that, since the library trusts its times.
9. **Reports agree with the entries,** so the totals of two adjoining periods add up to those of the
   report for both.
10. **A final report never changes** while its days are kept.
11. **Unknown time is never standing or suspected,** and a quiet night alone is never an outage.
12. **Changing the zone loses nothing.** It costs no trip and no landing, and makes no unknown time.
13. **A refused zone changes nothing,** in the diary or in the logger's save.
14. **A working elevator isn't accused for good.** A new routine is learned within four weeks, and a car
    that's dead for days never teaches the diary that this is usual.
15. **Older saves still open,** and their final reports don't change.

Where the readings can't settle between rules 5 and 7, README.md gives the limits.

## Other rules
- The logger passes in the number of every landing, from the bottom up. The heights are learned.
- With up to 40 floors, and a daily swing of up to 3 °C each way, a stop at a landing isn't put between
  floors or at another floor, even in a diary's first days.
- A stop that can't be placed yet waits until later trips show where it was. If they never do, it's
  reported as unplaced, and no floor is made up.
- If the trips show that such a stop of two minutes or more was between floors, it counts as that and as a
  breakdown, with floors that aren't known. A later break doesn't take it away. A shorter one stays unplaced.
- A breakdown counts only from when the stillness became unusual, so the totals err in the
  landlord's favor.
- There's no calendar of holidays, so a weekday without its morning rush can be flagged.
- The C logger warns of each reading that it skips. If it's given none that can begin a diary, it prints
  and saves nothing, and still exits with 0.
- A reading is refused unless it's later than the last, from 1970 to 2199, from 300 to 1250 hPa, and
  within 16 g.
- A silence of over a second breaks the recording. The unknown time runs from the last rest before
  it to the first one after, so a trip that was partly missed isn't a trip. If the car hasn't rested
  since, a preview ends it at the last reading.
- A diary's time before its first rest is "unreadable", unless it has a silence in it. A first reading
  that's over a second after the start counts as one.
- A trip rises or falls at least 0.5 m, reaches 0.25 m/s, and starts with over 0.15 m/s². A stop
  has to last two or three seconds to be seen. A trip's rise leaves out sudden drafts. A move isn't a
  trip unless some push of over 0.15 m/s² wears off again, so tilting the logger isn't one.
- A ride that ends with up to six seconds at 0.25 m/s is one trip, which ends where the car comes to rest.
- A move that's too slow for a trip isn't one. After a jam, the next trip then starts between the floors, and
  suspicion lasts until that trip. If a parked car seems to creep to another landing, entries wait as
  they do for a lost car. Its next trip still starts where the last one ended, but ends at the right floor.
- Time is unknown and "unreadable" if the pressure jumps by 60 Pa with no motion felt, if it doesn't
  change at all while a ride is felt, or if the car doesn't rest for ten minutes. That doesn't break the
  recording, so by rule 1 the next trip starts where the last one ended, even if the car seems to have
  moved.
- A stop is at a floor if it's within 0.5 m of the landing, or up to 0.8 m in a noisy shaft, plus
  0.5% of the ride. After a ride of up to 50 seconds, that margin is at most 0.9 m. A stop beyond
  either end of the shaft is unplaced, until later trips put it at that end's landing. It gets no entry
  of its own, unless the car is lost and it passes for a jam. Landings are at least 2 m apart.
- Weather that changes by under 300 Pa an hour doesn't move a parked car off its landing, however long
  a break is. A car that's plainly between floors after a short break has jammed.
- The car is lost after unreadable time, or a break of over two minutes. Then, and after any stop away
  from a floor or any ride that the temperature may have put off by over 0.5 m, entries wait for at
  least eight more trips, and until only one route fits them. With evenly spaced floors, that can take
  a visit to both ends. If the stop that began the wait proves after two minutes to be at a floor,
  they leave then.
- Entries wait for a day at most, or until the car is lost. A stop between floors is then reported
  as it was measured, or as unplaced if the temperature could explain it. They wait for up to a week
  if the car seems to have jammed, and it takes more trips or a survey to show that.
- Losing the car also restarts an unfinished survey of the landings. Until a survey ends, the trips only show a
  jam if it leaves no room for a landing, and the other stops around it are at landings that have been seen.
- The landings are rechecked if the car twice stops 2 m or more from all of them, apart from jams of two
  minutes or more. Entries then wait, and the landings stay in use until a new survey replaces them.
  A recheck that finds none ends after 1,000 trips.
- If a spot where the car keeps stopping could be a landing or a jam, jams win: stops of two minutes
  there are jams.
- Stillness is suspect once 12 of the usual uses have been missed, or after two minutes between
  floors. A use is the trips within two minutes. An hour's usual number is the lower median of its
  last eight weekdays, or weekend days, which are Saturday and Sunday.
- An hour is learned if 45 minutes of it were watched, even under suspicion, but not in a jam. One with no use is
  only learned at the next ride, and only if that's within 24 hours of the last, counting any unknown time.
  A change of zone before that ride drops it.
- Once a diary has seen a trip, a car that has stood for 24 hours is suspect from then on, whatever the
  habits. That's so even if nobody called it, so rule 5 covers a night and not an empty weekend. The unknown
  time of a short break doesn't count toward those hours.
- Suspicion lasts until the next trip, even overnight, since a car that was wound to a landing is usually
  left switched off. It has to build up again if the car is lost, or moves in a break.
- A breakdown or a stop between floors counts once until a ride is seen, however often midnight or
  unknown time interrupts it. With one sensor stuck, a ride that the other shows is enough, and a gust or a knock
  isn't. That ride is unreadable and no trip, so the outage before it is one whose end wasn't seen.
- A trip and its stop count on the day that it departs. A stop between floors whose trip wasn't seen
  counts on the day that the car is found there.
- An outage is one counted breakdown with all its pieces, from the first one's "still since" to the last
  one's end, at the first one's place. All of it that isn't unknown is standing time.
- A trip ended an outage if it departed as the last piece ended. The outage is still going on if that
  piece reaches the end of the preview. Otherwise its end wasn't seen, even while suspicion builds up again.
- A report is for the local dates from a first to a last. It sums those days' summaries, lists the stops
  between floors that they count, and lists whole each outage that overlaps the time that they cover.
  Its standing time is only what's inside that time. Owed entries count as a preview gives them.
- A report is final once `push` has returned a trip that departed on a later date than its last.
- A period is refused if a date isn't in the calendar of the years 0 to 9999, or the last is before the first.
- Reports cover the latest 801 days, of which the last may be partial. A diary that was saved before
  there were reports covers the days after that of its last reading.
- The logger prints all of a report's times in the diary's latest zone, even those from before a change. A final
  report keeps its moments and totals, but its printed times change with the zone. Watched time is covered and
  not unknown. Suspected and standing time are percentages of it, rounded down to two decimals, unless it's
  zero.
- A change of zone is made at the last reading, or at the start if there's been none. Entries that are still
  owed for the time before it keep the old zone's days. Giving the same text as the diary's zone changes nothing.
- If the new zone's date is later, the day ends at the change, even if the zone is changed straight back. A
  date that's skipped, or is left with no time, has no summary.
- If the new zone's date is earlier, the day goes on until its own date ends there, so that by rule 10 no date
  comes twice. So it does if a zone's own clocks go back over midnight. A diary with no readings just takes the
  new zone's date.
- The tenants keep their habits when the zone changes, so by rule 5 the usual uses move with the clock. If an
  hour could match several old ones, it takes the quietest. That's so after a change by part of an hour, or within
  four weeks of the clocks going forward or back in just one of the zones. An hour that moves to another date
  is learned again.
