#!/bin/sh
# High in a tall shaft, a jam has to be kept, and a stop at a landing mustn't become one.
. tests/script.sh
build tall_shaft tests/tall_shaft.c
./tall_shaft
