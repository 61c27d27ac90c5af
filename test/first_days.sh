#!/bin/sh
# In a tall block's first days, every stop that's placed has to be where the car stood.
set -eu

work=$(mktemp -d)
trap 'rm -r "$work"' EXIT

stet build --lib c elevator.stet -o "$work/c"
cc -O2 -Wall -Wextra -Werror -iquote "$work/c" tests/first_days.c "$work/c/libelevator.a" -pthread -lm \
  -o "$work/first_days"
"$work/first_days" 16
