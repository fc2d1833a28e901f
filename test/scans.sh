#!/bin/sh
# Runs many scans through the built program, which would take hours if they were quadratic.
set -eu

# A million keys, and then 100,000 scans of ten, mixed with writes of new keys.
awk 'BEGIN {
  print "a: begin"
  for (i = 0; i < 1000000; i++) printf "a: write k%06d 1\n", i * 7919 % 1000000
  print "a: commit"
  for (i = 0; i < 100000; i++) {
    printf "a: begin\na: scan from k%06d limit 10\n", i * 104729 % 999990
    printf "a: write k%06dx 2\na: commit\n", i * 611953 % 1000000
  }
}' | "$PROGRAM" run large > out
test "$(grep -c ': 10 found' out)" = 100000
test "$("$PROGRAM" show large k000000 | tail -n 1)" = '  #1 "1", read by #2'

# A queue is emptied from the front, by many transactions or by one. An older one keeps finding nothing.
for between in 'a: commit\na: begin' '#'; do
  rm -rf queue
  awk -v between="$between" 'BEGIN {
    print "old: begin\na: begin"
    for (i = 0; i < 100000; i++) print "a: write job" i " 1\na: write new" i " 1"
    for (i = 0; i < 100000; i++) {
      print between "\na: delete job" i "\na: scan prefix job limit 1\nold: scan prefix new limit 1"
    }
  }' | "$PROGRAM" run queue > out
  test "$(grep -c ': 1 found' out)" = 99999
  test "$(grep -c ': 0 found' out)" = 100001
done

# An old transaction's wide scans cross many later narrow ones, and it writes between them.
awk 'BEGIN {
  print "old: begin"
  for (i = 0; i < 100000; i++) print "a: begin\na: scan prefix p" i "/\na: commit\nold: scan"
  for (i = 0; i < 100000; i++) print "old: write p" i " 1"
  print "old: commit"
}' | "$PROGRAM" run overlaps > out
test "$(tail -n 1 out)" = 'old #1 commits'
test "$("$PROGRAM" show overlaps p7/x | tail -n 1)" = '  #0 nothing, read by #9'
