#!/bin/sh
# In a tall block's first days, every stop that's placed has to be where the car stood.
. tests/script.sh
build first_days tests/first_days.c
./first_days 16
