#!/bin/sh
# The access test passes even if it can't try a route, and only prints a note. This fails instead.
cd "$(dirname "$0")/.." || exit
report=$(stet test src/access.tests --only "each route keeps users apart" 2>&1)
status=$?
echo "$report"
[ "$status" -eq 0 ] || exit "$status"

# A note that says "ROUTE as WHOM" is of a route that was tried, though not by those few people.
! echo "$report" | grep "not tested" | grep -qv "not tested: POST [^ ]* as "
