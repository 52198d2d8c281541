#!/bin/sh
# Plays the built program, $PROGRAM, through real pipes.
set -eu

# An endless supply of one amount ends the game, with exit 0.
for seed in 1 2 3 18446744073709551615; do
  for amount in 0 all; do
    yes "$amount" | "$PROGRAM" --seed "$seed" > out
    grep -q 'to the top' out
    tail -n 1 out | grep -q "use --seed $seed"
  done
done

# A thousand races in a row, reading the notebook all the way. Each "yes" in mid-race is only an
# unusable answer.
yes "$(printf 'notes\nyes\n0')" | head -n 150000 | "$PROGRAM" --seed 1 > out
grep -q '^Race 1000$' out
test "$(grep -c '^Races won' out)" -ge 1000

# A line of 10 MB is only one more answer that isn't a number.
{ head -c 10000000 /dev/zero | tr '\0' 9; printf '\nquit\n'; } | "$PROGRAM" > out
test "$(grep -c 'Type a whole number' out)" = 1

# At the end of a race, it's a line of digits like any other.
{ yes 0 | head -n 20; head -c 10000000 /dev/zero | tr '\0' 9; printf '\n0\n0\nyes\n'; } | "$PROGRAM" --seed 271 > out
test "$(grep -c 'Race again' out)" = 3
test "$(grep -c '^The race is over' out)" = 2
tail -n 1 out | grep -q 'use --seed 271'

# A boast can be taken back any number of times, and the last one counts.
{ yes "$(printf '4\nundo')" | head -n 400000; printf '1\n1\n'; } | "$PROGRAM" --seed 3 > out
test "$(grep -c '^You take back your boast of 4' out)" = 200000
grep -q '^  You    boast  1 ' out
