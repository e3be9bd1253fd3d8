#!/bin/sh
# Runs the built program, $PROGRAM, on the example.
set -eu
example=$(dirname "$0")/../example

"$PROGRAM" statements "$example/terms.json" "$example/bookings.csv" > out
diff "$example/statements.txt" out

code=0
"$PROGRAM" statements "$example/terms.json" missing 2> err || code=$?
test "$code" = 2
grep -q 'no such file or folder' err
