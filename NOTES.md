# Notes

## Open questions about the spec
- **Should a two-speed ride never be cut short?** README.md gives it as a limit, for up to 1 ride in 10,000. But the
  test "a ride ends where the car comes to rest…" in src/motion.tests allows no such ride, so it fails on a rare
  seed, such as 24623. A new title, or a longer search, can draw one. Mending that would change some answers.

## Rules that must always hold
1. **Trips join up.** Within an unbroken recording, each trip starts where the previous one ended.
2. **Weather isn't travel.** Pressure changes without motion never create a trip.
3. **A working elevator isn't accused.** Time with no readings is reported as unknown, and unknown time is
   never a breakdown, standing or suspected. A quiet night alone is never a breakdown or an outage, and a stop
   at a landing isn't a stop between floors. A new routine is learned within four weeks.
4. **A real fault isn't hidden.** A jam of two minutes or more stays in the diary, however the car is freed,
   whatever break comes later, and even when its floors aren't known. No floor is made up for it, and it never
   costs the diary its landings. A car that's dead for days never teaches the diary that this is usual.
5. **Every moment counts once.** A day's moving, idle, suspected and unknown time add up to that day, and no
   two trips, breakdowns or unknown stretches overlap. Reports agree with the entries, so the totals of two
   adjoining periods add up to those of the report for both.
6. **Bad input spoils nothing.** A refused reading or zone leaves the diary, and the logger's save, as they
   were. The library trusts its times, so the C logger sees to it that one wrong time doesn't end the diary, and
   that an impossible reading doesn't begin a diary, or confirm or refute another reading's time.
7. **The evidence lasts.** A final report never changes while its days are kept. Older saves still open, with
   the same final reports. Changing the zone costs no trip and no landing, and makes no unknown time.

Where the readings can't settle between rules 3 and 4, README.md gives the limits.

## Other rules
### Readings and unknown time
- A reading is refused unless it's later than the last, from 1970 to 2199, from 300 to 1250 hPa, and within 16 g.
- The C logger warns of each reading that it skips. If none can begin a diary, it prints and saves nothing,
  and still exits with 0. If its input has no readings at all, it says so and exits with 1.
- A break's unknown time runs from the last rest before it to the first one after, so a trip that was partly
  missed isn't a trip. If the car hasn't rested since, a preview ends it at the last reading.
- A diary's time before its first rest is "unreadable", unless it has a break in it. A first reading that's over
  a second after the start counts as one.
- Time is also "unreadable" if the pressure jumps by 60 Pa with no motion felt, if it doesn't change at all while
  a ride is felt, or if the car doesn't rest for ten minutes. That isn't a break, so by rule 1 the next trip
  starts where the last one ended, even if the car seems to have moved.

### Trips and places
- A trip rises or falls at least 0.5 m, reaches 0.25 m/s, and starts with over 0.15 m/s². Some push of that size
  has to wear off again. Its rise leaves out sudden drafts. A stop has to last two or three seconds to be seen.
- Landings are at least 2 m apart. A stop beyond either end of the shaft is unplaced, until later trips put it at
  that end's landing.
- Weather that changes by under 300 Pa an hour doesn't move a parked car off its landing, however long a break is.
  A car that's plainly between floors after a short break has jammed.
- Entries wait while the car is lost, after any stop away from a floor, after any ride that the temperature may
  have put off by over 0.5 m, and after a parked car seems to creep to another landing. They wait for at least
  eight more trips, and until only one route fits them. With evenly spaced floors, that can take a visit to both
  ends. If the stop that began the wait proves after two minutes to be at a floor, they leave then.
- Entries wait for a day at most, or until the car is lost. A stop between floors is then reported as it was
  measured, or as unplaced if the temperature could explain it, and no floor is made up. They wait for up to a
  week if the car seems to have jammed, and it takes more trips or a survey to show that.
- After a creep from one landing to another, the next trip still starts where the last one ended, but it ends at
  the right floor.
- Losing the car restarts an unfinished survey of the landings. Until a survey ends, the trips only show a jam
  if it leaves no room for a landing.

### Suspicion
- A breakdown counts only from when the stillness became unusual, so the totals err in the landlord's favor.
- The 12 missed uses that make stillness unusual go by each hour's usual number. That's the lower median of its
  last eight weekdays, or weekend days, which are Saturday and Sunday. A use is the trips within two minutes.
- An hour is learned if 45 minutes of it were watched, but not in a jam. One with no use is only learned at the
  next ride, and a change of zone before that ride drops it.
- Unknown time counts toward the 24 hours within which that ride has to come. A short break doesn't count toward
  the 24 hours after which any standing car is suspected.
- Suspicion lasts until the next trip, even overnight, since a car that was wound to a landing is usually left
  switched off. It has to build up again if the car is lost, or moves in a break.
- A breakdown or a stop between floors counts once until a ride is seen, however often midnight or unknown time
  interrupts it.

### Days and reports
- A trip and its stop count on the day that it departs. A stop between floors whose trip wasn't seen counts on the
  day that the car is found there. A report lists the stops that its days count.
- An outage is at the place of its first piece. A trip ended it if it departed as the last piece ended, and it's
  still going on if that piece reaches the end of the preview. Otherwise its end wasn't seen, even while suspicion
  builds up again.
- A report's dates have to be in the years 0 to 9999. The logger prints no percentages if no time was watched.

### Changes of zone
- Entries that are still owed for the time before a change keep the old zone's days.
- A date that's skipped, or is left with no time, has no summary. If a zone's own clocks go back over midnight,
  the day goes on until its own date ends. A diary with no readings just takes the new zone's date.
- If an hour could match several of the old clock's, it takes the habits of the quietest. That's so after a change
  by part of an hour, or within four weeks of the clocks going forward or back in just one of the zones.
