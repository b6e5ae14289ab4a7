#!/bin/sh
# Tests the output and exit codes of the built program, $PROGRAM. It runs in an empty folder.
set -eu
examples="$(dirname "$0")/../examples"

"$PROGRAM" "$examples/hearing.json" > plan
diff "$examples/hearing.txt" plan

# The cancellation that README.md goes through.
"$PROGRAM" --save kept.json "$examples/hearing.json" > /dev/null
"$PROGRAM" --booked kept.json --save kept.json "$examples/cancellation.json" > replan
diff "$examples/cancellation.txt" replan

# A plan that couldn't be written mustn't look like a success.
if [ -w /dev/full ]; then
  code=0
  "$PROGRAM" --save booked.json "$examples/hearing.json" > /dev/full 2> errors || code=$?
  [ "$code" = 3 ]
  grep -q 'the output is incomplete' errors
  [ ! -e booked.json ]
fi

# Nor must bookings that couldn't be saved.
mkdir folder
for place in missing/booked.json folder plan/booked.json; do
  code=0
  "$PROGRAM" --save "$place" "$examples/hearing.json" > printed 2> errors || code=$?
  [ "$code" = 3 ]
  grep -q "the bookings weren't saved" errors
  diff plan printed
done
