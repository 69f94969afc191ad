#!/bin/sh
# Builds the library for C, and runs the programs in hosts/c against it.
set -eu

stet build --lib c reservoir.stet -o dist/c

for program in tests full_size planner; do
  cc -O2 -Wall -Wextra -iquote dist/c "hosts/c/$program.c" dist/c/reservoir_rt.c \
    dist/c/libreservoir.a -pthread -lm -o "dist/$program"
done

dist/tests
dist/full_size

dist/planner > dist/planner.txt
grep -q '^Week 51 is short' dist/planner.txt
