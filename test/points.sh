#!/bin/sh
# Reads at many points of a long chain through the built program, which would take minutes if each
# read walked the chain.
set -eu

awk 'BEGIN {
  for (i = 1; i <= 300000; i++) print "a: begin\na: write x " i "\na: commit"
  print "a: begin"
  for (i = 0; i < 300000; i++) print "a: read x at " 1 + i * 7919 % 300000
}' | "$PROGRAM" run db > out
test "$(awk '$3 == "reads" && $6 == $10 && $8 == "\"" substr($6, 2) "\""' out | wc -l)" -eq 300000
test "$("$PROGRAM" show db x | grep -c 'read by #300001$')" = 300000
