#!/bin/sh
# Gives the built program, $PROGRAM, a long race and very long lines.
set -eu

timeout 60 "$PROGRAM" --watch --seed 4 --laps 100 > out
grep -q 'turns!$' out

# Ten million moves on a line, first as a forecast and then for real. Both stop at the finish.
head -c 10000000 /dev/zero | tr '\0' f > moves
{ printf 'look '; cat moves; echo; cat moves; } | timeout 60 "$PROGRAM" --seed 1 > out
grep -q '^~ Squares driven by turn' out
grep -q 'turns!$' out

# The largest numbers that the options take.
echo 'look' | "$PROGRAM" --seed 4294967295 --laps 9223372036854775807 > out
grep -q '^You left the race after 0 turns' out
