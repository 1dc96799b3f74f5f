#!/bin/sh
# Gives the built program, $PROGRAM, a long race and very long lines.
set -eu

timeout 60 "$PROGRAM" --watch --seed 4 --laps 100 > watched
grep -q 'turns!$' watched

# The same in the heaviest traffic.
timeout 60 "$PROGRAM" --watch --seed 4 --laps 100 --commuters 24 > out
grep -q 'turns!$' out

# Ten million moves on a line, first as a forecast and then for real. Both stop at the finish.
head -c 10000000 /dev/zero | tr '\0' f > moves
{ printf 'look '; cat moves; echo; cat moves; } | timeout 60 "$PROGRAM" --seed 1 > out
grep -q '^~ Squares driven by turn' out
grep -q 'turns!$' out

# The largest numbers that the options take.
echo 'look' | "$PROGRAM" --seed 4294967295 --laps 9223372036854775807 > out
grep -q '^You left the race after 0 turns' out

# Going back is quick late in a long race. Each try would take seconds if the rivals chose again.
sed -n 's/^Your moves: //p' watched > moves
{ cat moves; for _ in $(seq 300); do echo back; echo f; done; } > tries
timeout 60 "$PROGRAM" --seed 4 --laps 100 < tries > out
test "$(grep -c '^Back to the start of turn' out)" -eq 300

# Numbers of ten million digits.
head -c 10000000 /dev/zero | tr '\0' 0 > zeros
{ echo ff; printf 'back 1'; cat zeros; printf '\nback '; cat zeros; echo 2; } |
  timeout 60 "$PROGRAM" --seed 1 > out
grep -q "^Can't go back there. Turns played: 2" out
grep -q '^Turns taken back: 2$' out
