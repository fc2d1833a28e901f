#!/bin/sh
# Kills the built program in the middle of a long script, several times on one store.
set -eu

: > printed
for lines in 1 5000 20000 60000; do
  # Each transaction writes the same value to x and y. The script can't end before the kill, since
  # this shell holds the pipe open.
  rm -f pipe
  mkfifo pipe
  : > out
  "$PROGRAM" run db < pipe > out &
  program=$!
  exec 3> pipe
  awk 'BEGIN {
    for (i = 0; i < 200000; i++) print "a: begin\na: write x " i "\na: write y " i "\na: commit"
  }' >&3 2> /dev/null &
  feeder=$!

  while [ "$(wc -l < out)" -lt "$lines" ]; do
    kill -0 "$program"
    sleep 0.01
  done
  kill -KILL "$program"
  exec 3>&-
  wait "$program" "$feeder" 2> /dev/null || true
  grep -E ' (begins|commits)$' out >> printed

  # No transaction is partial.
  "$PROGRAM" show db x | sed 1d > x
  "$PROGRAM" show db y | sed 1d > y
  cmp x y

  # Every printed commit is there.
  awk 'NR == FNR { kept[$1]; next } /commits/ && !($2 in kept) { print "lost", $2; exit 1 }' x printed
done

# The numbers rose through every restart.
awk '/begins/ { n = substr($2, 2) + 0; if (n <= last) { print "reused", n; exit 1 } last = n }' printed
