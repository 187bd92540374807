#!/bin/sh
# Runs the built program, $PROGRAM, in an empty folder.
set -eu

printf '1 2\n3 4\n' > a
printf '7 10\n15 22\n' > expected
"$PROGRAM" a a > out
diff expected out
