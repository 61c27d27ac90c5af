#!/bin/sh
# Builds the library and its C caller, and runs them.
set -eu

stet build --lib c elevator.stet -o dist/c
cc -O2 -Wall -Wextra -Werror -iquote dist/c hosts/c/logger.c dist/c/libelevator.a -pthread -o dist/logger

work=$(mktemp -d)
trap 'rm -r "$work"' EXIT

# Two bad lines are skipped, and a minute's silence is unknown.
awk 'BEGIN {
  for (t = 0; t < 800; t++) if (t < 100 || t >= 700) printf "%d,100000000,9810\n", t * 100
  print "junk\n90000,0,9810"
}' | dist/logger 0,1 UTC0 > "$work/diary" 2> "$work/errors"
grep -qx '1970-01-01 00:00:09 unknown for 0:01:01, no readings' "$work/diary"
test "$(grep -c skipped "$work/errors")" = 2

# The time that the logger was off is unknown, and a damaged state isn't used.
printf '%d,100000000,9810\n' 0 100 | dist/logger 0,1 UTC0 "$work/state" > /dev/null
printf '%d,100000000,9810\n' 7199900 7200000 | dist/logger 0,1 UTC0 "$work/state" > "$work/diary"
grep -qx '1970-01-01 00:00:00 unknown for 2:00:00, no readings' "$work/diary"
printf x >> "$work/state"
if echo 7200100,100000000,9810 | dist/logger 0,1 UTC0 "$work/state" 2> "$work/errors"; then exit 1; fi
grep -qx 'logger: STATE is damaged' "$work/errors"

# The state is never ahead of the entries that are on the disk, and a pipe needs no disk.
cc -O2 -Wall -Wextra -Werror -iquote dist/c hosts/c/logger.c tests/power_cut.c dist/c/libelevator.a \
  -pthread -Wl,--wrap=fsync,--wrap=rename -o "$work/watched"
printf '%d,100000000,9810\n' 0 7200000 14400000 14400100 > "$work/readings"
"$work/watched" 0,1 UTC0 "$work/synced" < "$work/readings" > "$work/diary"
head -1 "$work/diary" | grep -q 'no readings'
dist/logger 0,1 UTC0 "$work/piped" < "$work/readings" | cmp - "$work/diary"
