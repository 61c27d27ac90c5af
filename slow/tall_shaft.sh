#!/bin/sh
# High in a tall shaft, a jam has to be kept, and a stop at a landing mustn't become one.
set -eu

work=$(mktemp -d)
trap 'rm -r "$work"' EXIT

stet build --lib c elevator.stet -o "$work/c"
cc -O2 -Wall -Wextra -Werror -iquote "$work/c" tests/tall_shaft.c "$work/c/libelevator.a" -pthread -lm \
  -o "$work/tall_shaft"
"$work/tall_shaft"
