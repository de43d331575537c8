#!/bin/sh
# Runs the built program, $PROGRAM, on the samples and on an hour of play by a full session.
set -eu

for scenario in "$(dirname "$0")"/../scenarios/*.txt; do
  "$PROGRAM" "$scenario" > out
  diff "${scenario%.txt}.out" out
done

# One player is lost every ten minutes, on links that are patchy throughout.
"$PROGRAM" - > out <<'END'
players A B C D E F G H
loss * - * 20%
jitter * - * 80ms
at 10m cut G - H
at 20m cut F > G
at 30m cut F - *
at 40m cut E > D
at 50m cut A - B,C
run 1h
END
test "$(grep -c 'is ratified' out)" = 5
grep -q 'B, C and D: playing in session 6' out

# Every packet arrives, though most are overtaken on the way.
"$PROGRAM" - > out <<'END'
players A B C D E F G H
jitter * - * 2780ms
run 20m
END
grep -q 'A, B, C, D, E, F, G and H: playing in session 1' out

# The players take turns at 300 outages of 5s, and each comes back every time.
{
  echo 'players 0 1 2 3 4 5 6 7'
  echo 'join *'
  for turn in $(seq 0 299); do
    echo "at $((turn * 12 + 1))s cut $((turn % 8)) - *"
    echo "at $((turn * 12 + 6))s heal * - *"
  done
} | "$PROGRAM" - > out
test "$(grep -c 'and joins' out)" = 300
grep -q '0, 1, 2, 3, 4, 5, 6 and 7: playing in session 601' out

# Two players take turns at having a slow link, and hosting moves every time.
{
  echo 'players 0 1 2 3 4 5 6 7'
  echo 'rehost 100ms'
  for turn in $(seq 0 599); do
    echo "at $((turn * 6))s delay * - * 20ms"
    echo "at $((turn * 6))s delay $((turn % 2)) - 7 200ms"
  done
} | "$PROGRAM" - > out
test "$(grep -c 'takes over as host' out)" = 600
grep -q '0, 1, 2, 3, 4, 5, 6 and 7: playing in session 601, hosted by 0' out

code=0
echo 'players A A' | "$PROGRAM" - 2> err || code=$?
test "$code" = 2
grep -q 'line 1: two players are named A' err
