# Reviews

## 2027-01-08, at 069d89d
I called the library from C, and ran the logger. I tried:
- About 115 simulated runs of 5 to 370 days, against the true trips: 2 to 100 floors, 5 to 100 readings a second,
  coarse, slow and noisy sensors, emergency stops, slow rescues, runs of jams, breaks, and changes of routine.
- 600 random histories with changes among ten real zones, restores, breaks and wild readings, each beside a twin
  whose zone stayed. None panicked, repeated a date or changed a final report, and the twins' trips, stops and
  unknown time agreed.
- The logger with odd zones, cut and zeroed saves, a link, a kill, wrong times and two commands on one save.

"The block" below is that of tests/errands.h: floors 3 m apart, rides at 1 m/s, no weather, a steady
temperature, and a diary begun in UTC0 on Monday 2027-01-04. An errand goes from 0 to each floor in turn,
stays ten seconds, and comes back.

### Bugs, worst first
**1. Once a busy hour falls quiet, a working elevator is accused every night, for good.**
- Input: the block, with an errand every four minutes from 07:00 to 22:00 for 14 days, and from 07:00 to 21:00
  on each day after that. The car never fails.
- Right: a few flagged nights at most, and none in April. NOTES.md says that an hour's usual number is the lower
  median of its last eight weekdays or weekend days, which is soon 0, and that a quiet night is never an outage
  (rules 5 and 11).
- Got: a breakdown on every night from 18 January to 2 May, when the run ended. April's final report has 30
  breakdowns, with 278 hours suspected and 302 standing. Random traffic of 40 errands an hour does it too.
  With an errand every ten minutes there are none.
- The ticket's own logger meets this, and correcting its zone doesn't cure it. Run an errand every three minutes
  from 07:00 to 22:00 by Berlin's clock, so that every night from 28 March is a breakdown, and set the zone to
  Berlin on 3 May. June's final report still has 30 breakdowns and 253 hours suspected. A diary begun in Berlin's
  zone has none, and a change on 4 April does end them.

**2. Three jams in a row can all vanish from the diary.**
- Input: the block with floors 0 to 18, `srand48(2)`, and an errand every three minutes from 07:00 to 22:00. At
  10:05 on Wednesday the car rides to 43.2 m, stands for five minutes, and rides to floor 0 for ten seconds. It
  does the same at 40.2 m and at 37.2 m, and the errands go on.
- Right: three stops between floors and three breakdowns, by rule 7. Each is 1.2 m off its landing, after a ride of
  under 50 m and 50 seconds, in busy hours. README.md's limit on runs of jams begins at four.
- Got: trips to floors 14, 13 and 12. Wednesday's final report has no stop between floors and no breakdown. Of
  seeds 0 to 9, four lose all three breakdowns. Two jams in a row were kept in every run.

**3. Short jams in a row are lost, and a stop at a landing is accused instead.**
- Input: the block, with `srand48(73)` and `serve_until(HMS(10, 5, 0))`. The car stops for 30 seconds at 10.1 m, at
  13.1 m and at 7.1 m, with ten seconds at floor 0 after each, and the errands go on.
- Right: stops between 3 and 4, 4 and 5, and 2 and 3, and then a trip to floor 5 at 10:10. README.md says that a
  shorter jam is kept if the car leaves it by a trip, and rule 5 that a stop at a landing isn't between floors.
- Got: floor 3, floor 4, between 2 and 3, and then a stop between 4 and 5 that never happened. Of the 125 ways to
  choose the three storeys, 21 go wrong. With floors 0 to 18 two are enough: 30 seconds at 34.15 m and then at
  31.15 m became floors 11 and 10.

**4. At five readings a second, or with some vibration, a slow car gets stops between floors that it never made.**
- Input: `tower 7 6 truth 9 | awk 'NR%2==0' | logger "$(seq -s, 0 9)" UTC0`, which is five readings a second.
- Right: just Wednesday's jam, as without the `awk`. README.md says "Take 5 or more a second".
- Got: three more, such as `2027-01-05 17:03:30 STOPPED between floors 0 and 1`, where one ride is cut into two trips.
  Each of seeds 1 to 6 has one to three false stops in its week, and none has any at ten readings a second.
- With 0.1 m/s² of random vibration in rides, ten floors at 0.63 m/s and five readings a second, no landing was
  learned in five days, and all 1,437 trips were unplaced. At ten a second there were three false stops. README.md
  gives no limit for vibration.

**5. If STATE is a symbolic link, the logger says that it changed the diary, and hasn't.**
- Input: `ln -s card/state link; logger zone link CET-1CEST,M3.5.0,M10.5.0/3`, with a diary in UTC0 in card/state.
- Right: the diary in card/state has the new zone, or else there's a message and a failing status.
- Got: it prints that the zone is now Berlin's, but card/state is still in UTC0. The link has become a second diary,
  which anyone can read, though the first had mode 600. Recording through a link forks it too. After four more days
  with two breakdowns, the report from the link's target still ended on Monday, with none.

**6. A ZONE that isn't UTF-8 aborts a new logger.**
- Input: `tower 1 | logger 0,1 "$(printf 'Z\374rich-1')"`.
- Right: the message about a bad ZONE and status 1, as `logger zone` gives.
- Got: an abort, with status 134 and "the host's value isn't of its type".

### For the owner to decide
These look deliberate, or README.md or NOTES.md names them. I saw each, and each could hurt.
- **Two wrong times in a row wipe out the reports.** After two readings dated 2030, the logger refused every real
  one and exited with 0, and the report on the recorded day said "The diary covers none of this period".
  README.md says that such a clock is believed, but not that the saved evidence goes.
- **A logger that's off for three minutes each night never suspects a dead car in a quiet block.** With about five
  errands a day, a week of standing was all idle, since each break begins the 24 hours again.
- **Stopping the logger by a signal loses up to ten minutes.** It doesn't save then. A `kill` during the first
  day's survey cost five trips. README.md says to stop it before changing the zone, and doesn't say how.
- **A running logger undoes `logger zone`,** which has reported success. Nothing warns of it at the time.
- **A mistyped zone can't be taken back.** `CET-10` at 15:00 on Tuesday, put right at once, still ended Tuesday
  there. Wednesday's report then covered 32 hours.
- **`CET-1CEST` is accepted, with the dates of the United States.** Its clocks went forward on 14 March, and not on
  the 28th. Neither README.md nor NOTES.md says so.
- **A barometer that smooths its readings gives wrong floors.** With a lag of 1.5 seconds, in 19 floors at 1.6 m/s,
  a quarter of the trips were wrong, and three jams became 11 stops between floors. Half a second did no harm in
  ten floors. README.md has no advice on a sensor's filter.
- **Four jams in a row lose nearly half of them.** Of 332 jams of half an hour, 186 were written as stops.
- **Both sensors sticking accuses the car,** for 13 hours of one day.
- **Both open questions in NOTES.md** behave as it says. After a change of zone, a final report's day reads as 01:00
  to 01:00, so it no longer matches a copy that the landlord has.
