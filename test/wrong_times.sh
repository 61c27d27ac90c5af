#!/bin/sh
# Gives the C logger readings whose times are wrong.
. tests/script.sh
build logger hosts/c/logger.c

day=86400000

# readings COUNT FROM UNTIL ERROR: those from number FROM to just before UNTIL are ERROR ms ahead.
readings() {
  awk -v count="$1" -v from="$2" -v until="$3" -v error="$4" 'BEGIN {
    for (at = 0; at < count; at++) {
      printf "%.0f,101325000,9810\n", 1799020800000 + 100 * at + (from <= at && at < until ? error : 0)
    }
  }'
}

log() { ./logger 0,1,2 UTC0 "$@" > output 2> errors; }

# One reading that's ten years ahead is skipped, in the middle or at either end.
for wrong in 36000 0 71999; do
  readings 72000 $wrong $((wrong + 1)) $((3652 * day)) | log
  [ "$(wc -l < errors)" = 1 ] && [ "$(grep -c summary output)" = 1 ] &&
    grep -q '^2027-01-04 summary: .* idle 2:00:00, suspected 0:00:00, unknown 0:00:00$' output ||
    fail "Reading $wrong wasn't just skipped."
done

# A logger that was really off for a month is believed.
readings 72000 36000 72000 $((30 * day)) | log
grep summary output > days
[ ! -s errors ] && [ "$(grep 'unknown for' output | cut -d' ' -f5)" = 720:00:01, ] &&
  [ "$(wc -l < days)" = 31 ] && [ "$(sed -n '1p;$p' days | grep -c 'idle 1:00:00')" = 2 ] ||
  fail "A month's break wasn't believed."

# Wherever a wrong time is, and wherever the logger restarts, the diary and its state have to end up
# just as they would without that reading. The last two errors make an impossible time.
count=200
for wrong in 0 1 2 99 100 199; do
  readings $count 0 0 0 | sed "$((wrong + 1))d" | log state
  mv output output.right && mv state state.right

  for error in 60001 $day $((3652 * day)) -60001 $((-3652 * day)) $((99999 * day)) $((-99999 * day)); do
    # A diary that begins too early is tried below.
    [ $wrong = 0 ] && [ $error -lt 0 ] && [ $error -gt $((-99999 * day)) ] && continue
    [ $wrong = 1 ] && [ $error -lt 0 ] && continue

    readings $count $wrong $((wrong + 1)) $error > input
    for restart in 3 100 199; do
      head -$restart input | log state
      mv errors earlier
      tail +$((restart + 1)) input | log state
      cmp -s output output.right && cmp -s state state.right && [ "$(cat earlier errors | wc -l)" = 1 ] ||
        fail "Reading $wrong left a trace, with an error of $error ms and a restart at $restart."
      rm state
    done
  done
done

# A time in the past among the first two can make the diary begin then, but it goes on.
for wrong in 0 1; do
  for error in -60001 $((-3652 * day)) $((-99999 * day)); do
    readings $count $wrong $((wrong + 1)) $error | log
    grep -q '^2027-01-04 summary: .* idle 0:00:[12][09],' output ||
      fail "Reading $wrong ended the diary, with an error of $error ms."
  done
done

at() { printf '%s,101325000,9810\n' "$@"; }

# A last reading is kept if it's at most a minute late, also after a restart. An equal time confirms
# nothing, and a reading that's confirmed doesn't vouch for the next.
skipped() { sed 's/.* at \([0-9]*\):.*/\1/' errors | paste -sd' '; }
at 0 100 60100 | log state
[ "$(skipped)" = "" ] || fail "A minute's gap was doubted."
at 120100 180101 | log state
[ "$(skipped)" = 180101 ] || fail "A restart changed what's doubted."
at 500000 500000 900000 | log state
[ "$(skipped)" = "500000 900000" ] || fail "The wrong readings were confirmed."

# A refused reading isn't the diary's first.
{ echo 0,0,9810; at 100; } | log
[ "$(skipped)" = "0 100" ] || fail "A first reading wasn't held back."

# One reading alone begins no diary, but bad arguments are still reported.
at 0 | log unbegun
[ "$(skipped)" = 0 ] && [ ! -s output ] && [ ! -e unbegun ] || fail "One reading began a diary."
if at 0 | ./logger 0 UTC0 2> errors; then fail "A single floor was accepted."; fi

# An impossible line before a minute's first reading, or after it, begins no diary and confirms nothing.
readings 1200 0 0 0 > input
head -600 input > first && tail +601 input > second
rm -f state
log state < first && mv output output.right && mv state state.right
for line in 1i 1a; do
  rm -f state
  sed "${line}0,0,0" first | log state
  [ "$(skipped)" = 0 ] && cmp -s output output.right && cmp -s state state.right ||
    fail "0,0,0 left a trace at $line."
done

log state.right < second && mv output output.right
{ at 1893456000000 99999999999999999; cat second; } | log state
[ "$(skipped)" = "99999999999999999 1893456000000" ] && cmp -s output output.right && cmp -s state state.right ||
  fail "An impossible time confirmed a wrong one."

# Any impossible reading, anywhere among good readings, true gaps and wrong times, only adds its warning.
start=1799020800000
at $start $((start + 100)) $((start + 999 * day)) $((start + 200)) $((start + day)) $((start + day + 100)) \
  $((start + 2 * day)) > input
rm state
log state < input && mv output output.right && mv state state.right && sort errors > errors.right

bad_lines="-1,101325000,9810 7258118400000,101325000,9810"
for time in 0 $((start + 150)) $((start + 2000 * day)); do
  bad_lines="$bad_lines $time,29999999,9810 $time,125000001,9810 $time,101325000,157001 $time,101325000,-157001"
done

for bad in $bad_lines; do
  for line in 1i 1a 2a 3a 4a 5a 6a 7a; do
    sed "$line$bad" input | log state
    [ "$(grep -c "at ${bad%%,*}: its .* is impossible" errors)" = 1 ] &&
      grep -v impossible errors | sort | cmp -s - errors.right &&
      cmp -s output output.right && cmp -s state state.right || fail "$bad left a trace at $line."
    rm state
  done
done
