#!/bin/sh
# Builds the library and its C caller, and runs them.
. tests/script.sh
build logger hosts/c/logger.c

# Two bad lines are skipped, and a minute's silence is unknown.
awk 'BEGIN {
  for (t = 0; t < 800; t++) if (t < 100 || t >= 700) printf "%d,100000000,9810\n", t * 100
  print "junk\n90000,0,9810"
}' | ./logger 0,1 UTC0 > diary 2> errors
grep -qx '1970-01-01 00:00:09 unknown for 0:01:01, no readings' diary
test "$(grep -c skipped errors)" = 2

# The time that the logger was off is unknown, and a damaged state isn't used.
printf '%d,100000000,9810\n' 0 100 | ./logger 0,1 UTC0 state > /dev/null
printf '%d,100000000,9810\n' 7199900 7200000 | ./logger 0,1 UTC0 state > diary
grep -qx '1970-01-01 00:00:00 unknown for 2:00:00, no readings' diary
printf x >> state
if echo 7200100,100000000,9810 | ./logger 0,1 UTC0 state 2> errors; then exit 1; fi
grep -qx 'logger: STATE is damaged' errors

# The state is never ahead of the entries that are on the disk, and a pipe needs no disk.
build watched hosts/c/logger.c tests/power_cut.c -Wl,--wrap=fsync,--wrap=rename
printf '%d,100000000,9810\n' 0 7200000 14400000 14400100 > readings
./watched 0,1 UTC0 synced < readings > diary
head -1 diary | grep -q 'no readings'
./logger 0,1 UTC0 piped < readings | cmp - diary
