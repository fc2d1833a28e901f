#!/bin/sh
# Runs large scripts through the built program, which would take hours if they were quadratic.
set -eu

# One transaction of many keys.
awk 'BEGIN {
  print "a: begin"
  for (i = 0; i < 200000; i++) print "a: write k" i " " i
  print "a: commit"
}' | "$PROGRAM" run wide > out
test "$("$PROGRAM" show wide | grep -c '^  #1 ')" = 200000

# Many sessions wait for one key, and then each adds to its chain.
awk 'BEGIN {
  print "first: begin\nfirst: write x 0"
  for (i = 1; i <= 100000; i++) print i ": begin\n" i ": read x\n" i ": write x " i "\n" i ": commit"
  print "first: commit"
}' | "$PROGRAM" run herd > out
test "$(grep -c commits out)" = 100001
test "$("$PROGRAM" show herd | tail -n 1)" = '  #100001 "100000"'

# Each session waits for the one before, so the first commit sets all of them free in turn.
awk 'BEGIN {
  for (i = 0; i < 100000; i++) print i ": begin\n" i ": write k" i " 1"
  for (i = 99999; i >= 0; i--) print i ": read k" i - 1 "\n" i ": commit"
}' | "$PROGRAM" run line > out
test "$(grep -c waits out)" = 99999
test "$(tail -n 1 out)" = '99999 #100000 commits'
