#!/bin/sh
# Runs the built program, $PROGRAM, on the example.
set -eu
example=$(dirname "$0")/../example

"$PROGRAM" statements "$example/terms.json" "$example/bookings.csv" > out
diff "$example/statements.txt" out

code=0
"$PROGRAM" statements "$example/terms.json" missing 2> err || code=$?
test "$code" = 2
grep -q 'no such file or folder' err

# A report that couldn't be written mustn't look finished.
if [ -w /dev/full ]; then
  for command in statements reconcile explain; do
    code=0
    "$PROGRAM" $command "$example/terms.json" "$example/bookings.csv" > /dev/full 2> err || code=$?
    test "$code" = 3
    grep -q 'the output is incomplete' err
  done
fi
