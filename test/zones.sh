#!/bin/sh
# Has the C logger change the zones of saved diaries.
set -eu

work=$(mktemp -d)
trap 'rm -r "$work"' EXIT

stet build --lib c elevator.stet -o "$work/c"
cc -O2 -Wall -Wextra -Werror -iquote "$work/c" hosts/c/logger.c "$work/c/libelevator.a" -pthread \
  -o "$work/logger"
cp tests/old_saves/in_jam.bin "$work/older"
cd "$work"

berlin=CET-1CEST,M3.5.0,M10.5.0/3

fail() {
  echo "$1"
  cat output errors
  exit 1
}

# changes STATE OLD NEW
changes() {
  ./logger zone "$1" "$3" <&- > output 2> errors || fail "$3 was refused."
  [ "$(cat output errors)" = "The diary's zone was $2 and is now $3" ] || fail "That's the wrong line."
}

# refused MESSAGE STATE ARGUMENTS...
refused() {
  message=$1 before=$(cksum "$2"* 2> /dev/null || true) status=0
  shift
  ./logger zone "$@" <&- > output 2> errors || status=$?
  [ $status = 1 ] && [ ! -s output ] && grep -qF "logger: $message" errors || fail "$* wasn't refused."
  [ "$(cksum "$1"* 2> /dev/null || true)" = "$before" ] || fail "Refusing $* changed the save."
}

# Starting the logger in another zone doesn't change the diary's.
printf '%s,100000000,9810\n' 0 100 | ./logger 0,1 UTC0 state > /dev/null
printf '%s,100000000,9810\n' 200 300 | ./logger 0,1 EST5 state > /dev/null
changes state UTC0 $berlin
changes state $berlin JST-9

# Not even an older save is written again for the zone that it has.
before=$(cksum older)
changes older UTC0 UTC0
[ "$(cksum older)" = "$before" ] || fail "The same zone changed the save."
changes older UTC0 $berlin
changes older $berlin $berlin

for zone in Europe/Berlin CET '' "$(printf 'Z\374rich-1')"; do
  refused 'ZONE has to be a POSIX TZ string' state "$zone"
done
refused usage state
refused usage state UTC0 UTC0
refused "STATE doesn't exist" missing $berlin
head -c 100 state > damaged
refused 'STATE is damaged' damaged $berlin
