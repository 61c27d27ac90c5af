#!/bin/sh
# Checks that weeks of errands are charged with just the faults that they had.
. tests/script.sh
build logger hosts/c/logger.c
build fault_cases tests/fault_cases.c
cp "$project"/tests/old_saves/* .

./fault_cases | xargs -P 4 -I CASE sh -c './fault_cases CASE || { echo "That was in CASE."; exit 1; }'

# The logger that made this save printed that final report from it.
./logger report accused.bin 2027-01-04 2027-01-31 | diff - accused.txt

./logger report unplaced_jam 2027-01-06 2027-01-06 > report
grep -q "^  From .*, between floors that aren't known: .* Its end wasn't seen.$" report
grep -q "^  At Wed 2027-01-06 07:25:.. UTC, between floors that aren't known.$" report
