#!/bin/sh
# Builds the library and its C caller, and runs them.
set -eu

stet build --lib c elevator.stet -o dist/c
cc -O2 -Wall -Wextra -Werror -iquote dist/c hosts/c/logger.c dist/c/libelevator.a -pthread -o dist/logger
cc -O2 -Wall -Wextra -Werror hosts/c/tower.c -lm -o dist/tower

work=$(mktemp -d)
trap 'rm -r "$work"' EXIT

# Two bad lines are skipped, and a minute's silence is unknown.
awk 'BEGIN {
  for (t = 0; t < 800; t++) if (t < 100 || t >= 700) printf "%d,100000000,9810\n", t * 100
  print "junk\n90000,0,9810"
}' | dist/logger 0,1 UTC0 > "$work/diary" 2> "$work/errors"
grep -qx '1970-01-01 00:00:09 unknown for 0:01:01, no readings' "$work/diary"
test "$(grep -c skipped "$work/errors")" = 2

# The time that the logger was off is unknown, and a damaged state isn't used.
echo 0,100000000,9810 | dist/logger 0,1 UTC0 "$work/state" > /dev/null
echo 7200000,100000000,9810 | dist/logger 0,1 UTC0 "$work/state" > "$work/diary"
grep -qx '1970-01-01 00:00:00 unknown for 2:00:00, no readings' "$work/diary"
printf x >> "$work/state"
if echo 7200100,100000000,9810 | dist/logger 0,1 UTC0 "$work/state" 2> "$work/errors"; then exit 1; fi
grep -qx 'logger: STATE is damaged' "$work/errors"

# Two weeks in a simulated tower are 12 million readings. Every trip has to get the right floors.
dist/tower 14 1 "$work/truth" | dist/logger "$(seq -s, 0 18)" UTC0 > "$work/diary"
grep -o 'trip from [^,]*' "$work/diary" | diff - "$work/truth"
test "$(grep -c summary "$work/diary")" = 14

# The tower's four mishaps are reported, and nothing else is.
grep -E 'STOPPED|SUSPECTED|goes on|unknown for' "$work/diary" > "$work/faults"
test "$(wc -l < "$work/faults")" = 6
grep -q '^2027-01-06 09:5.* STOPPED between floors 7 and 8$' "$work/faults"
grep -q '^2027-01-06 .* SUSPECTED BREAKDOWN for 1:2.:.. between 7 and 8' "$work/faults"
grep -q '^2027-01-07 13:59:59 unknown for 3:00:01, no readings$' "$work/faults"
grep -q '^2027-01-08 09:.* SUSPECTED BREAKDOWN for 5:..:.. at floor' "$work/faults"
grep -q '^2027-01-13 09:5.* STOPPED between floors 7 and 8$' "$work/faults"
grep -q '^2027-01-13 .* SUSPECTED BREAKDOWN for 1:28:.. between 7 and 8' "$work/faults"
