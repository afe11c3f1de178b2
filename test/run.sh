#!/bin/sh
# Runs the built program, $PROGRAM, on the example.
set -eu

example=$(dirname "$0")/../example

"$PROGRAM" list "$example" --as-of 2026-08-15 > list
grep -q '^handover  *PAY-1  *ann  *812.40  North' list

"$PROGRAM" totals "$example" --as-of 2026-08-15 --csv > totals
grep -qx 'total,,15982.27' totals

code=0
"$PROGRAM" list missing --as-of 2026-08-15 2> error || code=$?
test "$code" = 2
grep -q 'no such file or folder' error
