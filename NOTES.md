# Notes

## Open questions about the spec
- **What are the floors called?** Pressure gives heights but no names, so the logger passes in the
  number of every landing, from the bottom up. The heights are learned.
- **What about a stop that can't be placed yet?** Its entries wait until later trips show where it
  was. If they never do, it's reported as unplaced, and no floor is made up.
- **When does a breakdown begin?** Nobody can tell when an idle car failed, so only the time after
  its stillness became unusual is counted. The totals err in the landlord's favor.

## Rules that must always hold
1. **Trips join up.** Within an unbroken recording, each trip starts where the previous one ended.
2. **Weather isn't travel.** Pressure changes without motion never create a trip.
3. **Silence isn't a breakdown.** Time with no readings is reported as unknown, and is never counted
   as a breakdown.
4. **Every moment counts once.** A day's moving, idle, suspected and unknown time add up to that
   day, and no two trips, breakdowns or unknown stretches overlap.
5. **A working elevator isn't accused.** A quiet night isn't a breakdown, and a stop at a landing
   isn't a stop between floors.
6. **A bad reading spoils nothing.** It's refused, and the diary stays as it was.
