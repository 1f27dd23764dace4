#!/bin/sh
# Runs the optimized code on the planning desk's whole load. The checksum is of every answer that
# the package gave before it was tuned, when it tested whole rows and had no shortcuts, except that
# a day-by-day search for longer runs before a short rest has refused those swaps too.
set -e
stet build bench/desk.stet -o tmp/desk_test --quiet
timeout 60 tmp/desk_test 600 1096 500 answers > tmp/desk_answers
sum=$(cksum < tmp/desk_answers)
rm tmp/desk_answers
test "$sum" = "3266965520 111443070"
