# Notes

## Open questions about the spec
- **What are the floors called?** Pressure gives heights but no names, so the logger passes in the
  number of every landing, from the bottom up. The heights are learned.
- **What about a stop that can't be placed yet?** Its entries wait until later trips show where it
  was. If they never do, it's reported as unplaced, and no floor is made up.
- **When does a breakdown begin?** Nobody can tell when an idle car failed, so only the time after
  its stillness became unusual is counted. The totals err in the landlord's favor.
- **Is a holiday a breakdown?** The library has no calendar of holidays, so a weekday without its
  morning rush can be flagged.
- **What if the logger's clock is wrong?** It's trusted. After a reading that's dated in the future,
  earlier ones are refused, and the logger has to restore an older save.

## Rules that must always hold
1. **Trips join up.** Within an unbroken recording, each trip starts where the previous one ended.
2. **Weather isn't travel.** Pressure changes without motion never create a trip.
3. **Silence isn't a breakdown.** Time with no readings is reported as unknown, and is never counted
   as a breakdown.
4. **Every moment counts once.** A day's moving, idle, suspected and unknown time add up to that
   day, and no two trips, breakdowns or unknown stretches overlap.
5. **A working elevator isn't accused.** A quiet night isn't a breakdown, and a stop at a landing
   isn't a stop between floors.
6. **A bad reading spoils nothing.** It's refused, and the diary stays as it was.

## Other rules
- A reading is refused unless it's later than the last, from 1970 to 2199, from 300 to 1250 hPa, and
  within 16 g.
- A silence of over a second breaks the recording. The unknown time runs from the last rest before
  it to the first one after, so a trip that was partly missed isn't a trip.
- A trip rises or falls at least 0.5 m, reaches 0.25 m/s, and starts with over 0.15 m/s². A stop
  has to last two or three seconds to be seen.
- Time is unknown and "unreadable" if the pressure jumps by 60 Pa with no motion felt, or the car
  doesn't rest for ten minutes. That doesn't break the recording, so by rule 1 the next trip starts
  where the last one ended, even if the car seems to have moved.
- A stop is at a floor if it's within 0.5 m of the landing, or up to 0.8 m in a noisy shaft, plus
  0.5% of the ride. One beyond either end of the shaft is unplaced. Landings are at least 2 m apart.
- The car is lost after unreadable time, or a break of over two minutes. Then, and after any stop
  away from a floor, entries wait for at least eight more trips, and until only one route fits them.
  With evenly spaced floors, that can take a visit to both ends.
- Entries wait for a day at most, or until the car is lost. A stop between floors is then reported
  as it was measured.
- Losing the car also restarts an unfinished survey of the landings. A finished one is done again if
  the car twice stops 2 m or more from every known landing.
- Stillness is suspect once 12 of the usual uses have been missed, or after two minutes between
  floors. A use is the trips within two minutes. An hour's usual number is the lower median of its
  last eight weekdays, or weekend days, which are Saturday and Sunday.
- Suspicion lasts until the next trip, even overnight. It has to build up again if the car is lost,
  or moves unseen.
- A breakdown or a stop between floors counts once until a trip is seen, however often midnight or
  unknown time interrupts it.
