Elevator service report for 2027-01-04 to 2027-01-31
The diary covers the time from Mon 2027-01-04 00:00:00 UTC to Mon 2027-02-01 00:00:00 UTC.
This report is final.

Time covered: 672:00:00
Unknown: 0:00:00
Watched: 672:00:00
Moving: 35:29:00
Idle, and not under suspicion: 513:29:02
Suspected breakdown: 123:01:58 (18.30% of the watched time)
Standing in outages: 134:15:58 (19.98% of the watched time)

Trips: 12166
Breakdowns first suspected in this period: 15

Outages: 15
  From Wed 2027-01-06 10:02:09 UTC to Wed 2027-01-06 10:32:09 UTC, between floors 2 and 3: 0:30:00 standing, of which 0:28:00 suspected, and 0:00:00 unknown. It ended when the car made a trip.
  From Mon 2027-01-18 20:56:43 UTC to Tue 2027-01-19 07:00:00 UTC, at floor 0: 10:03:17 standing, of which 9:15:17 suspected, and 0:00:00 unknown. It ended when the car made a trip.
  From Tue 2027-01-19 20:56:43 UTC to Wed 2027-01-20 07:00:00 UTC, at floor 0: 10:03:17 standing, of which 9:15:17 suspected, and 0:00:00 unknown. It ended when the car made a trip.
  From Wed 2027-01-20 20:56:43 UTC to Thu 2027-01-21 07:00:00 UTC, at floor 0: 10:03:17 standing, of which 9:15:17 suspected, and 0:00:00 unknown. It ended when the car made a trip.
  From Thu 2027-01-21 20:56:43 UTC to Fri 2027-01-22 07:00:00 UTC, at floor 0: 10:03:17 standing, of which 9:15:17 suspected, and 0:00:00 unknown. It ended when the car made a trip.
  From Fri 2027-01-22 20:56:43 UTC to Sat 2027-01-23 07:00:00 UTC, at floor 0: 10:03:17 standing, of which 9:15:17 suspected, and 0:00:00 unknown. It ended when the car made a trip.
  From Sat 2027-01-23 20:56:43 UTC to Sun 2027-01-24 07:00:00 UTC, at floor 0: 10:03:17 standing, of which 9:15:17 suspected, and 0:00:00 unknown. It ended when the car made a trip.
  From Sun 2027-01-24 20:56:43 UTC to Mon 2027-01-25 07:00:00 UTC, at floor 0: 10:03:17 standing, of which 9:15:17 suspected, and 0:00:00 unknown. It ended when the car made a trip.
  From Mon 2027-01-25 20:56:43 UTC to Tue 2027-01-26 07:00:00 UTC, at floor 0: 10:03:17 standing, of which 9:15:17 suspected, and 0:00:00 unknown. It ended when the car made a trip.
  From Tue 2027-01-26 20:56:43 UTC to Wed 2027-01-27 07:00:00 UTC, at floor 0: 10:03:17 standing, of which 9:15:17 suspected, and 0:00:00 unknown. It ended when the car made a trip.
  From Wed 2027-01-27 20:56:43 UTC to Thu 2027-01-28 07:00:00 UTC, at floor 0: 10:03:17 standing, of which 9:15:17 suspected, and 0:00:00 unknown. It ended when the car made a trip.
  From Thu 2027-01-28 20:56:43 UTC to Fri 2027-01-29 07:00:00 UTC, at floor 0: 10:03:17 standing, of which 9:15:17 suspected, and 0:00:00 unknown. It ended when the car made a trip.
  From Fri 2027-01-29 20:56:43 UTC to Sat 2027-01-30 07:00:00 UTC, at floor 0: 10:03:17 standing, of which 9:15:17 suspected, and 0:00:00 unknown. It ended when the car made a trip.
  From Sat 2027-01-30 20:56:43 UTC to Sun 2027-01-31 07:00:00 UTC, at floor 0: 10:03:17 standing, of which 9:15:17 suspected, and 0:00:00 unknown. It ended when the car made a trip.
  From Sun 2027-01-31 20:56:43 UTC to Mon 2027-02-01 07:00:00 UTC, at floor 0: 10:03:17 standing, of which 9:15:17 suspected, and 0:00:00 unknown. It ended when the car made a trip.

Stops between floors: 1
  At Wed 2027-01-06 10:02:09 UTC, between floors 2 and 3.

How to read this report
  Lengths of time are in hours, minutes and seconds. Percentages are rounded down.
  Unknown time is when the logger was off, or its readings couldn't be used. It never counts as
  standing or suspected. Watched time is the rest of the time covered.
  A breakdown is suspected once the car has stood for unusually long, and counts on that day.
  Suspected time runs from then on.
  An outage is the whole of such a breakdown, from when the car stopped. Its standing time is all
  of it that was watched. Standing time can include hours when nobody called the car.
  Each outage is listed whole, but the totals count only what falls inside the time covered.
