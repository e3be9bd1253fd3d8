#!/bin/sh
# Runs the built program, $PROGRAM, on the example.
set -eu
example=$(dirname "$0")/../example

"$PROGRAM" statements "$example/terms.json" "$example/bookings.csv" > out
diff "$example/statements.txt" out

"$PROGRAM" balances "$example/terms.json" "$example/bookings.csv" "$example/payments.csv" > out
diff "$example/balances.txt" out

# README.md's commands run as they're shown, and print each line that it quotes.
project=$(dirname "$0")/..
sed -n 's/^tmp\/rebates /"$PROGRAM" /p' "$project/README.md" | (cd "$project" && sh -eu) > out
sed -n '/^```text$/,/^```$/p' "$project/README.md" | grep -v -e '^```' -e '^\.\.\.$' > quoted
if grep -Fxv -f out quoted; then exit 1; fi

code=0
"$PROGRAM" statements "$example/terms.json" missing 2> err || code=$?
test "$code" = 2
grep -q 'no such file or folder' err

# A report that couldn't be written mustn't look finished.
if [ -w /dev/full ]; then
  for command in statements reconcile explain balances; do
    set -- "$example/terms.json" "$example/bookings.csv"
    if [ $command = balances ]; then set -- "$@" "$example/payments.csv"; fi
    code=0
    "$PROGRAM" $command "$@" > /dev/full 2> err || code=$?
    test "$code" = 3
    grep -q 'the output is incomplete' err
  done
fi
