#!/bin/sh
# Runs the built program, $PROGRAM, in an empty folder.
set -eu

printf '1 2\n3 4\n' > a
printf 'Product 1\n7 10\n15 22\n' > expected
"$PROGRAM" a a > out
head -n 3 out | diff expected -
grep -q '^Duplication waited' out

# The same seed gives the same run.
"$PROGRAM" a a | diff out -

code=0
"$PROGRAM" a a --loss 100 > out 2> err || code=$?
[ "$code" = 1 ]
grep -q 'gave up in round 1' err
