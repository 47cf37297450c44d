#!/bin/sh
# Runs the built program on real threads, which the other tests only simulate.
set -eu

# 300 cooks, more than there are threads for. Each hands a plate to the next, which can't wait long.
awk 'BEGIN {
  for (c = 0; c < 300; c++) {
    printf "cook c%d\nstep prep%d 10s..12s\nstep plate%d 5s..9s\n", c, c, c
    printf "gap prep%d -> plate%d ..2s\n", c, c
    if (c > 0) printf "gap plate%d.start -> plate%d 0..1s\n", c - 1, c
  }
}' > brigade.plan

# Saves the timeline in the file $1. The delay breaks limits, so the exit code has to be 1.
rehearse() {
  code=0
  "$PROGRAM" run brigade.plan --seed 1 --delay prep150=1h > "$1" || code=$?
  [ "$code" = 1 ] || { echo "expected exit code 1, but got $code"; exit 1; }
}

rehearse first
[ "$(grep -c ' ends ' first)" = 600 ] || { echo "a step was never finished"; exit 1; }
grep -q 'in prep150 made the plan impossible' first

for _ in 1 2 3 4 5 6 7 8 9 10; do
  rehearse again
  cmp first again
done

# A thread needs file descriptors, so here the system refuses most of them.
(ulimit -n 64 && rehearse starved)
cmp first starved
