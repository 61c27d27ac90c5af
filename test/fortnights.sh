#!/bin/sh
# Runs the C logger for two weeks, which is 12 million readings, in each simulated building and with
# each seed that's given.
. tests/script.sh
build logger hosts/c/logger.c
build tower hosts/c/tower.c
[ $# -gt 0 ] || set -- 1 2 3

check_fortnight() {
  truth=truth$top diary=diary$top faults=faults$top
  ./tower 14 "$seed" "$truth" "$top" | ./logger "$(seq -s, 0 "$top")" UTC0 > "$diary"
  grep -E 'STOPPED|SUSPECTED|goes on|unknown for' "$diary" > "$faults"

  # Every trip has to get the right floors.
  grep '^trip' "$truth" > "$truth.trips"
  grep -o 'trip from [^,]*' "$diary" | diff - "$truth.trips"

  # The last readings may run a little into a 15th day.
  test "$(grep summary "$diary" | grep -vc ^2027-01-18)" = 14

  # The tower's four mishaps are reported, and nothing else is.
  test "$(wc -l < "$faults")" = 6
  grep -q '^2027-01-06 09:5.* STOPPED between floors 7 and 8$' "$faults"
  grep -q '^2027-01-06 .* SUSPECTED BREAKDOWN .* between 7 and 8' "$faults"
  grep -q '^2027-01-07 13:59:59 unknown for 3:00:01, no readings$' "$faults"
  grep -q '^2027-01-08 .* SUSPECTED BREAKDOWN .* at floor' "$faults"
  grep -q '^2027-01-13 09:5.* STOPPED between floors 7 and 8$' "$faults"
  grep -q '^2027-01-13 .* SUSPECTED BREAKDOWN for 1:28:.. between 7 and 8' "$faults"
  check_lengths
}

# Each breakdown has to last until the car moved, to within five seconds. A jam is suspect after two
# minutes, and a dead car after 12 missed uses, which at 6 to 20 an hour is 36 to 120 minutes.
check_lengths() {
  awk '
    function seconds(clock, parts) {
      split(clock, parts, ":")
      return parts[1] * 3600 + parts[2] * 60 + parts[3]
    }
    $1 == "stood" { stood[++count] = $2 }
    $3 == "SUSPECTED" {
      patience = seconds($2) - seconds($NF)
      error = patience + seconds($6) - stood[++at]
      if (error < -5 || error > 5) exit 1
      if ($7 == "between" ? patience != 120 : patience < 36 * 60 || patience > 120 * 60) exit 1
    }' "$truth" "$faults"
}

wrong=0
for seed; do
  runs=
  for top in 18 9 29; do
    check_fortnight &
    runs="$runs $top:$!"
  done

  for run in $runs; do
    wait "${run#*:}" && continue
    echo "Floors 0 to ${run%:*} were wrong with seed $seed. The diary's faults were:"
    cat "faults${run%:*}"
    wrong=1
  done
done
exit $wrong
