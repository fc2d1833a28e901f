#!/bin/sh
# Tests the output and exit codes of the built program, $PROGRAM. It runs in an empty folder.
set -eu

printf 'a: begin\na: write x 1\na: commit\n' | "$PROGRAM" run db > out
printf 'a #1 begins\na #1 writes x = "1"\na #1 commits\n' | diff - out

code=0
echo nonsense | "$PROGRAM" run db 2> err || code=$?
test "$code" = 1
grep -q 'line 1' err

# An earlier copy of the head is reported, and the journal is left as it is.
cp db/head earlier
printf 'a: begin\na: write x 2\na: commit\n' | "$PROGRAM" run db > out
cp earlier db/head
cp db/journal journal
code=0
echo 'a: begin' | "$PROGRAM" run db > out 2> err || code=$?
test "$code" = 3
test ! -s out
grep -q 'its head is older' err
cmp journal db/journal

# A copy made of hard links goes its own way.
printf 'a: begin\na: write x 1\na: commit\n' | "$PROGRAM" run original > out
mkdir linked
ln original/* linked
printf 'a: begin\na: write x 2\na: commit\n' | "$PROGRAM" run original > out
"$PROGRAM" run linked < /dev/null
test "$("$PROGRAM" show original | tail -n 1)" = '  #2 "2"'
test "$("$PROGRAM" show linked | tail -n 1)" = '  #1 "1"'
