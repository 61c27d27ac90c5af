#!/bin/sh
# Has the C logger print reports from saved diaries.
set -eu

work=$(mktemp -d)
trap 'rm -r "$work"' EXIT

stet build --lib c elevator.stet -o "$work/c"
cc -O2 -Wall -Wextra -Werror -iquote "$work/c" hosts/c/logger.c "$work/c/libelevator.a" -pthread \
  -o "$work/logger"
cd "$work"

fail() {
  echo "$1"
  cat report errors
  exit 1
}

# Runs the logger with no input and in another zone. A save that exists has to stay as it was.
ask() {
  before=$(cat "$1"* 2> /dev/null | cksum) status=0
  TZ=JST-9 ./logger report "$@" <&- > report 2> errors || status=$?
  [ "$(cat "$1"* 2> /dev/null | cksum)" = "$before" ] || fail "Asking for $* changed the save."
}

report() {
  ask "$@"
  [ $status = 0 ] && [ ! -s errors ] || fail "There's no report for $*."
}

says() {
  for line; do grep -qxF -- "$line" report || fail "The report doesn't say: $line"; done
}

# refused MESSAGE ARGUMENTS...
refused() {
  message=$1
  shift
  ask "$@"
  [ $status = 1 ] && [ ! -s report ] && grep -qF "logger: $message" errors || fail "$* wasn't refused."
}

# A car stands for a minute at 01:30 on the night that the clocks go back, and again an hour later.
awk 'BEGIN {
  for (t = 0; t <= 36600; t++) if (t <= 600 || t >= 36000) printf "%.0f,101325000,9810\n", 1824942600000 + 100 * t
}' | ./logger 0,1 GMT0BST,M3.5.0/1,M10.5.0 autumn > /dev/null
report autumn 2027-10-01 2027-10-31
says 'Elevator service report for 2027-10-01 to 2027-10-31' \
  'The diary covers the time from Sun 2027-10-31 01:30:00 BST to Sun 2027-10-31 01:31:00 GMT.' \
  "This report isn't final, and may still change." \
  'Time covered: 1:01:00' 'Unknown: 0:59:00' 'Watched: 0:02:00' 'Outages: 0' \
  'Standing in outages: 0:00:00 (0.00% of the watched time)'
grep -q 'Standing time can include hours when nobody called the car' report || fail "It isn't explained."

for date in '' 2027-1-4 2027-01-4 2027-01-041 2027/01/04 ' 027-01-04' 2027-01-0x; do
  refused 'FIRST and LAST have to be dates' autumn "$date" 2027-10-31
  refused 'FIRST and LAST have to be dates' autumn 2027-01-01 "$date"
done
refused usage autumn 2027-01-01

refused "STATE doesn't exist" missing 2027-01-01 2027-01-31
head -c 100 autumn > damaged
refused 'STATE is damaged' damaged 2027-01-01 2027-01-31
: > empty
refused 'STATE is damaged' empty 2027-01-01 2027-01-31
