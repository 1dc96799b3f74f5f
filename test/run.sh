#!/bin/sh
# Plays the built program, $PROGRAM, through pipes.
set -eu

# The prompt has to arrive before the program waits for a move.
mkfifo moves screen
timeout 30 "$PROGRAM" --seed 1 < moves > screen &
game=$!
exec 3> moves 4< screen

read_until() {
  while read -r line <&4; do
    case "$line" in "$1"*) return ;; esac
  done
  echo "the output ended before '$1'"
  exit 1
}

read_until 'Your speed is 3.'
echo brake >&3
read_until 'Your speed is 1.'
printf '\377\033[2J\n' >&3
read_until "That isn't a move"

# So does the offer of another try, after the finish.
printf '%099d\n' 0 | tr 0 f >&3
read_until 'Type back to try again.'
echo back to 2 >&3
read_until 'Your speed is 1.'
echo quit >&3
read_until 'You left the race after 1 turn.'
wait "$game"

# Computer drivers always get to the finish.
for seed in $(seq 1 40); do
  timeout 30 "$PROGRAM" --watch --seed "$seed" > out
  grep -q 'turns!$' out || { echo "nobody won on seed $seed"; exit 1; }
done

# They do so in any traffic.
for count in $(seq 0 24); do
  for seed in 1 2 3 4; do
    timeout 30 "$PROGRAM" --watch --seed "$seed" --commuters "$count" > out
    grep -q 'turns!$' out || { echo "nobody won on seed $seed with $count commuters"; exit 1; }
  done
done

# A rival finishes in any traffic if the player stops for good.
for count in $(seq 0 24); do
  for opening in sssll sfshshfflf; do
    printf '%s%0500d\n' "$opening" 0 | tr 0 s |
      timeout 30 "$PROGRAM" --seed "$count" --commuters "$count" > out
    grep -q 'turns!$' out || { echo "nobody won after $opening with $count commuters"; exit 1; }
  done
done
