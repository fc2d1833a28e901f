#!/bin/sh
# Tests the output and exit codes of the built program, $PROGRAM. It runs in an empty folder.
set -eu

printf 'a: begin\na: write x 1\na: commit\n' | "$PROGRAM" run db > out
printf 'a #1 begins\na #1 writes x = "1"\na #1 commits\n' | diff - out

code=0
echo nonsense | "$PROGRAM" run db 2> err || code=$?
test "$code" = 1
grep -q 'line 1' err
