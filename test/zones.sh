#!/bin/sh
# Checks changes of zone in days of errands, and has the C logger make some to saved diaries.
. tests/script.sh
build logger hosts/c/logger.c
build zone_cases tests/zone_cases.c
cp "$project/tests/old_saves/in_jam.bin" older

# The last logger that couldn't change zones saved this, from the readings that zone_cases leaves in "before".
cp "$project/tests/old_saves/before_zones.bin" old_errands
./zone_cases

# Giving a diary the zone that it has leaves no trace.
cmp same_early untouched_early
cmp same_late untouched_late

berlin=CET-1CEST,M3.5.0,M10.5.0/3

# changes STATE OLD NEW
changes() {
  ./logger zone "$1" "$3" <&- > output 2> errors || fail "$3 was refused."
  [ "$(cat output errors)" = "The diary's zone was $2 and is now $3" ] || fail "That's the wrong line."
}

# refused MESSAGE STATE ARGUMENTS...
refused() {
  message=$1 before=$(cksum "$2"* 2> /dev/null || true) status=0
  shift
  ./logger zone "$@" <&- > output 2> errors || status=$?
  [ $status = 1 ] && [ ! -s output ] && grep -qF "logger: $message" errors || fail "$* wasn't refused."
  [ "$(cksum "$1"* 2> /dev/null || true)" = "$before" ] || fail "Refusing $* changed the save."
}

./logger 0,1,2,3,4,5 UTC0 errands < before > /dev/null
for state in errands old_errands; do
  changes $state UTC0 $berlin
  ./logger 0,1,2,3,4,5 UTC0 $state < after > /dev/null
  ./logger report $state 2027-01-05 2027-01-05 > output
  says 'Trips: 62' 'Unknown: 0:00:00' 'Stops between floors: 1'
  says_like 'The diary covers the time from Tue 2027-01-05 00:00:00 CET to .*' \
    '  At Tue 2027-01-05 10:05:(0[7-9]|1[0-7]) CET, between floors 3 and 4\.'
done

# Starting the logger in another zone doesn't change the diary's.
printf '%s,100000000,9810\n' 0 100 | ./logger 0,1 UTC0 state > /dev/null
printf '%s,100000000,9810\n' 200 300 | ./logger 0,1 EST5 state > /dev/null
changes state UTC0 $berlin
changes state $berlin JST-9

# Not even an older save is written again for the zone that it has.
before=$(cksum older)
changes older UTC0 UTC0
[ "$(cksum older)" = "$before" ] || fail "The same zone changed the save."
changes older UTC0 $berlin
changes older $berlin $berlin

for zone in Europe/Berlin CET '' "$(printf 'Z\374rich-1')"; do
  refused 'ZONE has to be a POSIX TZ string' errands "$zone"
done
refused usage state
refused usage state UTC0 UTC0
refused "STATE doesn't exist" missing $berlin
head -c 100 state > damaged
refused 'STATE is damaged' damaged $berlin

# A new logger refuses the same zones.
for zone in Europe/Berlin CET '' "$(printf 'Z\374rich-1')"; do
  status=0
  printf '%s,100000000,9810\n' 0 100 | ./logger 0,1 "$zone" unbegun > output 2> errors || status=$?
  [ $status = 1 ] && [ ! -s output ] && [ ! -e unbegun ] && grep -qF 'logger: ZONE has to be' errors ||
    fail "A new logger didn't refuse $zone."
done
