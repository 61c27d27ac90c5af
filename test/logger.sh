#!/bin/sh
# Checks how the C logger words a diary, and what it says of bad arguments.
. tests/script.sh
build logger hosts/c/logger.c
build logger_cases tests/logger_cases.c

# log CASE ARGUMENTS...
log() {
  name=$1
  shift
  ./logger_cases "$name" | ./logger "$@" > output 2> errors || fail "The logger failed in $name."
}

# Expects these lines, one straight after the other. Times may be off by five seconds, and heights by 0.3 m.
says_about() {
  printf '%s\n' "$@" | awk '
    function seconds(clock, parts) {
      split(clock, parts, ":")
      return parts[1] * 3600 + parts[2] * 60 + parts[3]
    }
    function is_near(line, wanted, words, wanted_words, count, at, word, other) {
      count = split(line, words, / /)
      if (count != split(wanted, wanted_words, / /)) return 0
      for (at = 1; at <= count; at++) {
        word = words[at] ""; other = wanted_words[at] ""
        if (word ~ clock && other ~ clock) { if ((seconds(word) - seconds(other)) ^ 2 > 25) return 0 }
        else if (word ~ height && other ~ height) { if ((word - other) ^ 2 > 0.091) return 0 }
        else if (word != other) return 0
      }
      return 1
    }
    BEGIN { clock = "^[0-9]+:[0-9][0-9]:[0-9][0-9],?$"; height = "^[-+]?[0-9]+[.][0-9]$" }
    NR == FNR { wanted[++size] = $0; next }
    { found = is_near($0, wanted[found + 1]) ? found + 1 : is_near($0, wanted[1]) }
    found == size { exit }
    END { exit found != size }' - output || fail "The output doesn't say: $*"
}

floors=0,1,2,3,4,5

# Before the landings are known, a trip has no floors.
log one_trip $floors UTC0
[ "$(wc -l < output)" = 4 ] || fail "One trip isn't four lines."
says_about '-- Not final yet:' \
  '2027-01-04 00:00:10 trip from an unplaced stop to an unplaced stop, +6.0 m in 0:00:08' \
  "2027-01-04 summary: 1 trips, 0 stops between floors, 0 breakdowns; moving 0:00:08, idle 0:00:20, \
suspected 0:00:00, unknown 0:00:00" \
  "The landings haven't all been found yet."

# Floors have the numbers that they were given, and midnight cuts a breakdown in two.
log jam_over_midnight -1,0,1,2,3,5 UTC0
says_about '2027-01-04 23:30:15 STOPPED between floors 3 and 5' \
  '2027-01-04 23:32:15 SUSPECTED BREAKDOWN for 0:27:45 between 3 and 5, still since 2027-01-04 23:30:15'
mv output whole
sed -n '/^2027-01-04 summary/{n;p;}' whole > output
says_about '2027-01-05 00:00:00 breakdown goes on for 0:30:00 between 3 and 5, still since 2027-01-04 23:30:15'
tail -6 whole > output
says_about 'Floor -1 is at 0.0 m.' 'Floor 0 is at 3.0 m.' 'Floor 1 is at 6.0 m.' 'Floor 2 is at 9.0 m.' \
  'Floor 3 is at 12.0 m.' 'Floor 5 is at 15.0 m.'

at() { printf '%s,101325000,9810\n' "$@"; }

# refused FLOORS MESSAGE gives its input to a new logger.
refused() {
  status=0
  ./logger "$1" UTC0 unbegun > output 2> errors || status=$?
  [ $status = 1 ] && [ ! -s output ] && [ ! -e unbegun ] && [ "$(cat errors)" = "logger: $2" ] ||
    fail "The logger didn't just say: $2"
}

at 1799020800000 1799020800100 > readings
refused $floors 'there are no readings' < /dev/null
refused 0,x 'FLOORS has to be a list such as -1,0,1,2' < readings
refused 1,0 'FLOORS needs at least two floors, in rising order' < readings

# A reading that's out of order only gets a warning.
at 1799020800100 >> readings
./logger $floors UTC0 < readings > output 2> errors || fail "A repeated time ended the logger."
[ "$(cat errors)" = "logger: skipped the reading at 1799020800100: it's out of order" ] ||
  fail "That's the wrong warning."

# A car that's dead from a long break on has no place, and isn't between floors.
log dead_while_lost $floors UTC0 dead
says_about '2027-01-06 09:00:00 SUSPECTED BREAKDOWN for 15:00:00 at an unplaced stop, still since 2027-01-06 03:03:00'
./logger report dead 2027-01-06 2027-01-07 > output
says 'Stops between floors: 0'
says_about 'Outages: 1' \
  "  From Wed 2027-01-06 03:03:00 UTC to Thu 2027-01-07 12:00:00 UTC, at a place that isn't known: \
32:57:00 standing, of which 27:00:00 suspected, and 0:00:00 unknown. It ended when the car made a trip."

# A lost car's jam has no floors.
log jam_while_lost $floors UTC0
says_about "2027-01-08 10:05:09 STOPPED between floors that aren't known" \
  "2027-01-08 10:07:09 SUSPECTED BREAKDOWN for 0:28:00 between floors that aren't known, \
still since 2027-01-08 10:05:09"

# A saved diary keeps its own floors and zone, and ZONE only sets the clock of the running log.
log until_restart $floors UTC0 state
./logger report state 2027-01-04 2027-01-04 > before
log after_restart 0,1 EST5 state
says_about '2027-01-05 07:00:00 trip from floor 0 to floor 1, +3.0 m in 0:00:05'
[ "$(grep -c '^Floor . is at' output)" = 6 ] || fail "The diary hasn't kept its six landings."
./logger report state 2027-01-04 2027-01-04 > output
cmp output before

# A change of zone only changes how a final report's times are printed.
./logger zone state CET-1 > output
./logger report state 2027-01-04 2027-01-04 > output
covers='The diary covers the time from'
sed "s/^$covers .*/$covers Mon 2027-01-04 01:00:00 CET to Tue 2027-01-05 01:00:00 CET./" before | diff - output
