#!/bin/sh
# Kills the built program in the middle of a long script, several times on one store.
set -eu

# In each round, a writes the same value to x and y, or deletes both. b and d wait for it, c aborts,
# and slow is refused since b has read z.
script() {
  awk 'BEGIN {
    for (i = 0; i < 200000; i++) {
      print "slow: begin\na: begin\nb: begin\nc: begin\nd: begin"
      print i % 3 ? "a: write x " i "\na: write y " i : "a: delete x\na: delete y"
      print "b: read z\nb: read x\nb: commit\nslow: write x lost\nslow: write y lost"
      print "c: write x lost\nc: write y lost\nd: read y\nd: commit\nc: abort"
      print "a: commit\nslow: write z lost\nslow: commit"
    }
  }'
}

: > printed
for lines in 1 5000 20000 60000; do
  # The script can't end before the kill, since this shell holds the pipe open.
  rm -f pipe
  mkfifo pipe
  : > out
  "$PROGRAM" run db < pipe > out &
  program=$!
  exec 3> pipe
  script >&3 2> /dev/null &
  feeder=$!

  while [ "$(wc -l < out)" -lt "$lines" ]; do
    kill -0 "$program"
    sleep 0.01
  done
  kill -KILL "$program"
  exec 3>&-
  wait "$program" "$feeder" 2> /dev/null || true
  head -n "$(wc -l < out)" out >> printed  # The kill may have cut the last line short.

  # No transaction is partial, and nothing is left of one that aborted or was refused.
  "$PROGRAM" show db x | sed '1d; s/, read by.*//' > x
  "$PROGRAM" show db y | sed '1d; s/, read by.*//' > y
  cmp x y
  "$PROGRAM" show db x y z > shown
  if grep -E 'lost|unfinished' shown; then exit 1; fi

  # Every printed commit is there with its values, and every printed read has left its mark.
  awk '
    function number(word) { return substr(word, 2) + 0 }
    function fail(why) { print why ": " $0; exit 1 }

    NR == FNR && NF == 1 { key = $1; next }
    NR == FNR { sub(/,/, ""); value[key, $1] = $2; reader[key, $1] = number($5); next }

    $3 == "writes" { wrote[$2] = $6 }
    $3 == "deletes" { wrote[$2] = "nothing" }
    $3 == "commits" && $1 == "a" && value["x", $2] != wrote[$2] { fail("lost commit") }
    $3 == "reads" && value[$4, $8] != $6 { fail("lost version") }
    $3 == "reads" && reader[$4, $8] < number($2) { fail("lost read") }
  ' shown printed
done

# The numbers rose through every restart.
awk '/begins/ { n = substr($2, 2) + 0; if (n <= last) { print "reused", n; exit 1 } last = n }' printed

# The script did all that it was meant to.
for word in reads deletes waits 'aborts$' refused skips commits; do grep -q " $word" printed; done
