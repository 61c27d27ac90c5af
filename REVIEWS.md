# Reviews

## 2027-01-08, at 069d89d
I called the library from C, and ran the logger. I tried:
- About 115 simulated runs of 5 to 370 days, against the true trips: 2 to 100 floors, 5 to 100 readings a second,
  coarse, slow and noisy sensors, emergency stops, slow rescues, runs of jams, breaks, and changes of routine.
- 600 random histories with changes among ten real zones, restores, breaks and wild readings, each beside a twin
  whose zone stayed. None panicked, repeated a date or changed a final report, and the twins' trips, stops and
  unknown time agreed.
- The logger with odd zones, cut and zeroed saves, a link, a kill, wrong times and two commands on one save.

"The block" below is that of tests/errands.h: floors 3 m apart, rides at 1 m/s, no weather, a steady
temperature, and a diary begun in UTC0 on Monday 2027-01-04. An errand goes from 0 to each floor in turn,
stays ten seconds, and comes back.

### Bugs, worst first
**1. Once a busy hour falls quiet, a working elevator is accused every night, for good.**
- Input: the block, with an errand every four minutes from 07:00 to 22:00 for 14 days, and from 07:00 to 21:00
  on each day after that. The car never fails.
- Right: a few flagged nights at most, and none in April. NOTES.md says that an hour's usual number is the lower
  median of its last eight weekdays or weekend days, which is soon 0, and that a quiet night is never an outage
  (rules 5 and 11).
- Got: a breakdown on every night from 18 January to 2 May, when the run ended. April's final report has 30
  breakdowns, with 278 hours suspected and 302 standing. Random traffic of 40 errands an hour does it too.
  With an errand every ten minutes there are none.
- The ticket's own logger meets this, and correcting its zone doesn't cure it. Run an errand every three minutes
  from 07:00 to 22:00 by Berlin's clock, so that every night from 28 March is a breakdown, and set the zone to
  Berlin on 3 May. June's final report still has 30 breakdowns and 253 hours suspected. A diary begun in Berlin's
  zone has none, and a change on 4 April does end them.

**2. Three jams in a row can all vanish from the diary.**
- Input: the block with floors 0 to 18, `srand48(2)`, and an errand every three minutes from 07:00 to 22:00. At
  10:05 on Wednesday the car rides to 43.2 m, stands for five minutes, and rides to floor 0 for ten seconds. It
  does the same at 40.2 m and at 37.2 m, and the errands go on.
- Right: three stops between floors and three breakdowns, by rule 7. Each is 1.2 m off its landing, after a ride of
  under 50 m and 50 seconds, in busy hours. README.md's limit on runs of jams begins at four.
- Got: trips to floors 14, 13 and 12. Wednesday's final report has no stop between floors and no breakdown. Of
  seeds 0 to 9, four lose all three breakdowns. Two jams in a row were kept in every run.

**3. Short jams in a row are lost, and a stop at a landing is accused instead.**
- Input: the block, with `srand48(73)` and `serve_until(HMS(10, 5, 0))`. The car stops for 30 seconds at 10.1 m, at
  13.1 m and at 7.1 m, with ten seconds at floor 0 after each, and the errands go on.
- Right: stops between 3 and 4, 4 and 5, and 2 and 3, and then a trip to floor 5 at 10:10. README.md says that a
  shorter jam is kept if the car leaves it by a trip, and rule 5 that a stop at a landing isn't between floors.
- Got: floor 3, floor 4, between 2 and 3, and then a stop between 4 and 5 that never happened. Of the 125 ways to
  choose the three storeys, 21 go wrong. With floors 0 to 18 two are enough: 30 seconds at 34.15 m and then at
  31.15 m became floors 11 and 10.

**4. At five readings a second, or with some vibration, a slow car gets stops between floors that it never made.**
- Input: `tower 7 6 truth 9 | awk 'NR%2==0' | logger "$(seq -s, 0 9)" UTC0`, which is five readings a second.
- Right: just Wednesday's jam, as without the `awk`. README.md says "Take 5 or more a second".
- Got: three more, such as `2027-01-05 17:03:30 STOPPED between floors 0 and 1`, where one ride is cut into two trips.
  Each of seeds 1 to 6 has one to three false stops in its week, and none has any at ten readings a second.
- With 0.1 m/s² of random vibration in rides, ten floors at 0.63 m/s and five readings a second, no landing was
  learned in five days, and all 1,437 trips were unplaced. At ten a second there were three false stops. README.md
  gives no limit for vibration.

**5. If STATE is a symbolic link, the logger says that it changed the diary, and hasn't.**
- Input: `ln -s card/state link; logger zone link CET-1CEST,M3.5.0,M10.5.0/3`, with a diary in UTC0 in card/state.
- Right: the diary in card/state has the new zone, or else there's a message and a failing status.
- Got: it prints that the zone is now Berlin's, but card/state is still in UTC0. The link has become a second diary,
  which anyone can read, though the first had mode 600. Recording through a link forks it too. After four more days
  with two breakdowns, the report from the link's target still ended on Monday, with none.

**6. A ZONE that isn't UTF-8 aborts a new logger.**
- Input: `tower 1 | logger 0,1 "$(printf 'Z\374rich-1')"`.
- Right: the message about a bad ZONE and status 1, as `logger zone` gives.
- Got: an abort, with status 134 and "the host's value isn't of its type".

### For the owner to decide
These look deliberate, or README.md or NOTES.md names them. I saw each, and each could hurt.
- **Two wrong times in a row wipe out the reports.** After two readings dated 2030, the logger refused every real
  one and exited with 0, and the report on the recorded day said "The diary covers none of this period".
  README.md says that such a clock is believed, but not that the saved evidence goes.
- **A logger that's off for three minutes each night never suspects a dead car in a quiet block.** With about five
  errands a day, a week of standing was all idle, since each break begins the 24 hours again.
- **Stopping the logger by a signal loses up to ten minutes.** It doesn't save then. A `kill` during the first
  day's survey cost five trips. README.md says to stop it before changing the zone, and doesn't say how.
- **A running logger undoes `logger zone`,** which has reported success. Nothing warns of it at the time.
- **A mistyped zone can't be taken back.** `CET-10` at 15:00 on Tuesday, put right at once, still ended Tuesday
  there. Wednesday's report then covered 32 hours.
- **`CET-1CEST` is accepted, with the dates of the United States.** Its clocks went forward on 14 March, and not on
  the 28th. Neither README.md nor NOTES.md says so.
- **A barometer that smooths its readings gives wrong floors.** With a lag of 1.5 seconds, in 19 floors at 1.6 m/s,
  a quarter of the trips were wrong, and three jams became 11 stops between floors. Half a second did no harm in
  ten floors. README.md has no advice on a sensor's filter.
- **Four jams in a row lose nearly half of them.** Of 332 jams of half an hour, 186 were written as stops.
- **Both sensors sticking accuses the car,** for 13 hours of one day.
- **Both open questions in NOTES.md** behave as it says. After a change of zone, a final report's day reads as 01:00
  to 01:00, so it no longer matches a copy that the landlord has.

## 2027-01-08, second review, at 08643bf
I looked where the review above didn't, and don't repeat its bugs. I called the library from C, and ran the logger:
- About 300 simulated runs against the true trips: end floors that go unused, jams soon after a break, overruns,
  two-speed drives, sensors that stick and recover, and outages of weeks. These found the bugs below.
- These held up: 2 and 3 floors, an express zone, 0.3 to 6 m/s, 50 and 200 readings a second, emergency stops just
  after the start, slow rescues, gaps of 1 to 30 seconds all day, and pressure fronts.
- Two years of midnights in each of the 95 TZ strings of the time zone database agreed with the C library's.
- 600 random histories of rides, creeps, breaks, stuck sensors and restores gave no panic. In each report on a whole
  history, the standing time was the sum of its outages'.
- The logger coped with the same readings twice, CRLF lines, its own output, a full disk for its output, and a STATE
  that's a folder or in a missing one.

"The block" is again that of tests/errands.h, with floors 0 to 5 and an errand every ten minutes from 07:00 to 21:50.
Bugs 1 to 4 came out the same with `srand48` of 1 to 5.

### Bugs, worst first
**1. After one break, jams vanish for as long as nobody rides to an end floor.**
- Input: the block, with the logger off from 03:00 to 03:03 on Wednesday. From then on the errands go to floors 1 to 4,
  as if the top flat were empty. At 10:05 on Friday the car rides to 7.5 m, stands for half an hour, and rides to 0.
- Right: a stop between floors 2 and 3 and a breakdown, by rule 7, as without the break. NOTES.md lets the floors stay
  unplaced until both ends are visited, but none of README.md's limits lets such a jam go, two days after a break.
- Got: Friday's final report has no stop, no outage and no unknown time, so nothing warns its reader. All 904 trips
  were unplaced, until floor 5 was used again on Tuesday. An unused lowest floor, such as a basement, does it too.
- It's slow as well. Two weeks in 20 floors, with an errand every three minutes and the top floor unused from the
  break on, took 145 seconds, and 4 without the break. README.md says "a few seconds".

**2. With one sensor stuck, a day of normal service is reported as 100% standing in an outage.**
- Input: the block, with the car dead from 09:00 to 14:00 on Wednesday and again on Friday, and working in between.
  From 14:00 on Wednesday to 14:00 on Friday the barometer repeats 101325000.
- Right: no standing time on Thursday, when the car made 180 rides and the accelerometer showed them (rule 5). README.md
  says that such rides are "not a breakdown". With a good barometer there are two outages, of 10 hours in all.
- Got: one outage with 52:53:07 standing. Thursday's final report says "Standing in outages: 23:50:06 (100.00% of the
  watched time)". A stuck accelerometer gives the same. It follows from counting a fault once until a trip is seen,
  but it's false evidence against the landlord.

**3. A jam in the first trips after a break is lost, if it lasts a day or another break follows it.**
- Input: the block, with the logger off from 03:00 to 03:03 on Wednesday. At 07:25, on its seventh trip since, the car
  rides to 7.5 m and stands for half an hour. The logger is then off for ten minutes, and the car rides to floor 0.
- Right: a stop between floors 2 and 3 and a breakdown, by rule 7, as without the first break. README.md's limit is only
  for the first trip after a break, and it says that the part of a jam before a break is kept.
- Got: no stop, no breakdown and no standing time. If the jam lasts 26 hours, with no second break, there's an outage
  "at a place that isn't known", suspected two hours late, and "Stops between floors: 0". One of 20 hours is kept.

**4. When the car overruns an end of the shaft, its return to the landing is written as the jam.**
- Input: the block. At 10:05 on Wednesday the car rides to floor 3, and after ten seconds to -1.2 m, where it stands for
  an hour. It rides to floor 0, stands for ten minutes, goes on to floor 2 and floor 0, and the errands go on.
- Right: no stop between floors and no breakdown at 11:05, when the car is level with floor 0 (rule 5).
- Got: "At Wed 2027-01-06 11:05:35 UTC, between floors 0 and 1", and an outage there from 11:05:35 to 11:15:35. The hour
  in which the car was really stuck is idle. So it is with -0.9 m, and with 1.2 m above the top floor.

**5. A two-speed elevator that creeps into its landings gets false stops between floors.**
- Input: floors 0 to 9, with the block's sensors and timetable, and errands to random floors for four days. Each ride
  slows from 1 m/s to 0.25 m/s at 0.7 m/s², keeps that speed for five seconds, and brakes at 1 m/s² at its landing.
- Right: no stops between floors, by rule 5. README.md gives no limit on how a car comes in.
- Got: 12, 21, 40 and 21 in four runs. Two of those had 202 and 118 of their 720 trips end at the wrong place. With four
  seconds of creep there were 0 to 3, and with three seconds none.

**6. A sensor that was stuck for a week hides a dead car after it's mended.**
- Input: the block, with either sensor stuck from 01:00 on 18 January to 01:00 on the 25th, while the errands go on. On
  the 26th the car is dead from 08:00 to 20:00.
- Right: an outage of 12 hours, as without the stuck week. The car was as busy as ever in that week, and the diary
  wrote rides in it as unreadable, so its hours weren't quiet ones.
- Got: the final report for the 26th has no outage, no suspected time and no unknown time.

### For the owner to decide
README.md or NOTES.md names each of these, or it follows from their rules. I saw each, and each could hurt.
- **A logger that's put in an elevator that's already dead reports no fault.** A week of that was 168 hours "Idle, and
  not under suspicion", in a final report.
- **A long outage fades if the logger is off for three minutes each night,** even in a busy block. A dead car's suspected
  time fell from 121 hours in the first week to 24 in the seventh, against 168 without the breaks. Its standing time held.
- **A car that's stuck beyond an end of the shaft gets no entry,** as in bug 4, though people are trapped there too.
- **A late start on a holiday is an outage from the night before.** With no errand until 10:00 on a Monday, a working car
  had 12 hours standing.
- **A first line of `0,0,0` begins the diary in 1970,** though the logger says that it skipped that reading. It then
  prints some 20,000 days of unknown time.
- **A reading that's refused can confirm a wrong time.** After one reading dated 2030 and a garbled one with the time
  99999999999999999, the logger refused every real reading.
- **With a saved diary, FLOORS and ZONE aren't checked.** `logger nonsense Europe/Nowhere STATE` runs with no warning, so
  someone who corrects the list of floors isn't told that the diary keeps the old one.
- **A logger that's off from winter to summer can come back with false stops.** In 20 floors, a shaft that had gone from
  0 to 30 °C gave 20 on the first morning. A change of 20 °C gave none.
