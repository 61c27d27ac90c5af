#!/bin/sh
# Checks the reports on days of errands and faults, and has the C logger print some from their saves.
. tests/script.sh
build logger hosts/c/logger.c
build report_cases tests/report_cases.c
./report_cases

# Runs the logger with no input and in another zone. A save that exists has to stay as it was.
ask() {
  before=$(cat "$1"* 2> /dev/null | cksum) status=0
  TZ=JST-9 ./logger report "$@" <&- > output 2> errors || status=$?
  [ "$(cat "$1"* 2> /dev/null | cksum)" = "$before" ] || fail "Asking for $* changed the save."
}

report() {
  ask "$@"
  [ $status = 0 ] && [ ! -s errors ] || fail "There's no report for $*."
}

# refused MESSAGE ARGUMENTS...
refused() {
  message=$1
  shift
  ask "$@"
  [ $status = 1 ] && [ ! -s output ] && grep -qF "logger: $message" errors || fail "$* wasn't refused."
}

# The standing time here is 14.986%, which has to be rounded down.
report jam 2027-01-06 2027-01-06
says 'This report is final.' 'Time covered: 24:00:00' 'Unknown: 4:00:01' 'Watched: 20:00:00' \
  'Suspected breakdown: 2:55:51 (14.65% of the watched time)' \
  'Standing in outages: 2:59:51 (14.98% of the watched time)' \
  'Trips: 96' 'Breakdowns first suspected in this period: 1' 'Outages: 1' \
  "  From Wed 2027-01-06 09:00:09 GMT to Wed 2027-01-06 16:00:00 GMT, between floors 2 and 3: \
2:59:51 standing, of which 2:55:51 suspected, and 4:00:01 unknown. It ended when the car made a trip." \
  'Stops between floors: 1' '  At Wed 2027-01-06 09:00:09 GMT, between floors 2 and 3.'

report freed_unseen 2027-01-06 2027-01-06
grep -q "and 0:00:00 unknown. Its end wasn't seen.$" output || fail "The outage's end was seen."
report ongoing 2027-01-06 2027-01-06
grep -q 'at floor 0: 12:09:17 standing.* still going on' output || fail "The outage isn't going on."

report years_off 2028-01-01 2028-12-31
says 'Time covered: 8784:00:00' 'Unknown: 8784:00:00' 'Watched: 0:00:00' 'Outages: 0'
if grep -q % output; then fail "There are percentages of nothing."; fi

report dead_morning 2026-12-01 2026-12-31
says 'The diary covers none of this period, so this report says nothing about the elevator.'
refused 'LAST is before FIRST' dead_morning 2027-01-07 2027-01-06
refused "FIRST or LAST isn't a day" dead_morning 2027-01-01 2027-02-30

# A car stands for a minute at 01:30 on the night that the clocks go back, and again an hour later.
awk 'BEGIN {
  for (t = 0; t <= 36600; t++) if (t <= 600 || t >= 36000) printf "%.0f,101325000,9810\n", 1824942600000 + 100 * t
}' | ./logger 0,1 GMT0BST,M3.5.0/1,M10.5.0 autumn > /dev/null
report autumn 2027-10-01 2027-10-31
says 'Elevator service report for 2027-10-01 to 2027-10-31' \
  'The diary covers the time from Sun 2027-10-31 01:30:00 BST to Sun 2027-10-31 01:31:00 GMT.' \
  "This report isn't final, and may still change." \
  'Time covered: 1:01:00' 'Unknown: 0:59:00' 'Watched: 0:02:00' 'Outages: 0' \
  'Standing in outages: 0:00:00 (0.00% of the watched time)'
grep -q 'Standing time can include hours when nobody called the car' output || fail "It isn't explained."

for date in '' 2027-1-4 2027-01-4 2027-01-041 2027/01/04 ' 027-01-04' 2027-01-0x; do
  refused 'FIRST and LAST have to be dates' autumn "$date" 2027-10-31
  refused 'FIRST and LAST have to be dates' autumn 2027-01-01 "$date"
done
refused usage autumn 2027-01-01

refused "STATE doesn't exist" missing 2027-01-01 2027-01-31
head -c 100 autumn > damaged
refused 'STATE is damaged' damaged 2027-01-01 2027-01-31
: > empty
refused 'STATE is damaged' empty 2027-01-01 2027-01-31
