#!/bin/sh
# Plays the built program, $PROGRAM, through real pipes.
set -eu

for seed in 1 2 3 18446744073709551615; do
  yes all | "$PROGRAM" --seed "$seed" > out
  grep -q 'to the top' out
  tail -n 1 out | grep -q "use --seed $seed"
done

# A line of 10 MB is only one more answer that isn't a number.
{ head -c 10000000 /dev/zero | tr '\0' 9; printf '\nquit\n'; } | "$PROGRAM" > out
test "$(grep -c 'Type a whole number' out)" = 1
