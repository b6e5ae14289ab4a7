#!/bin/sh
# Tests the output and exit codes of the built program, $PROGRAM. It runs in an empty folder.
set -eu
examples="$(dirname "$0")/../examples"

"$PROGRAM" "$examples/hearing.json" > plan
diff "$examples/hearing.txt" plan

# A plan that couldn't be written mustn't look like a success.
if [ -w /dev/full ]; then
  code=0
  "$PROGRAM" "$examples/hearing.json" > /dev/full 2> errors || code=$?
  [ "$code" = 3 ]
  grep -q 'the output is incomplete' errors
fi
