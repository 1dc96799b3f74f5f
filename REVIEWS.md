# Reviews

## 2027-01-09, of commit 85427a6

### Bugs
**1. The rivals can wait for good behind a parked player, beside an open lane.**

    { echo sssll; yes h | head -5000; } | tmp/main --seed 1 --commuters 0

- *Right:* a rival pulls out, and somebody finishes. README.md says that the computer drivers get to
  the finish. NOTES.md lets a player park, and the only standstill that it allows is both lanes
  blocked by weaving. Here the player sits still, and the other lane is empty.
- *Seen:* from turn 52 the road never changes, and all three rivals go on choosing `faster`. After
  5,005 turns nobody has won, and Ada is still 15 squares short.

      inner |ACBY........................................................|
      outer |............................................................|

- It happens with commuters too: `sfshshfflf` and then only `s`, on `--seed 60 --commuters 8`. With
  no commuters, 41 of the 4,095 openings of up to six moves from `f`, `h`, `l` and `s` that I tried
  ended this way once the player parked. With 16 commuters, none of 12,000 random openings did.

**2. Squares lost by cutting in are charged to the racer ahead, for a brake that slowed nobody below
3.** It's small and rare: 15 cases in 4,000 random games.

    echo bllblffbffffffb | tmp/main --seed 43
    echo bllblffbfffffff | tmp/main --seed 43

- On turn 15, Bo changes lane close behind you, is held to 2 and loses a square. You go from speed 5
  to 3 in both games, and the two roads are the same.
- *Right:* `Bo, no wave` in both. The first rule of costs needs a car ahead that "is itself put down
  to a move", and only a car below 3 is. A racer can't use the room that another is leaving, so your
  brake made no difference to Bo, and the third rule applies.
- *Seen:* the second game charges `Bo, no wave`, but the first charges `You, no wave`.
- It works in your favor too. With `fblbflfffl` on `--seed 52 --laps 2`, you cut in behind Cy as he
  brakes from 5 to 3, and your lost square goes to `Cy, no wave`.

### For the owner to decide
- **A stopped rival may sit out a turn in which it could move.** NOTES.md says that it "always moves
  off once there's room", and that a racer can use room that a commuter has just left. With
  `lfffflfllff` on `--seed 1`, the commuter ahead of Cy leaves on turn 10, but Cy holds at 0 until
  turn 11. Should that room count, or should the note say "at the start of a turn"?
- **Changing lane on every turn can stop the race for good,** as with only `l` on
  `--seed 95072 --commuters 24`. You've settled this as built, but it takes no deliberate parking.
- **A racer who parks in a jam isn't named for it.** With `ffffffffffl` and then only `s` on
  `--seed 5`, you block the inner lane to the finish, and the chart shows a 48-turn wave of Ada's and
  none of yours. You've settled this too.

### Tried, with nothing found
- 17,000 watched, random and parked games, over every count of commuters, against a separate model
  of the road: each drawn turn, the distances, the winners, the sums of the costs, and a cost for
  every catch.
- 1,000 each of: games with `back`, slips and `look` against fresh ones, typing a watched race's
  `Your moves`, `look`'s roads against the model, and starting roads, for their places and for
  flowing undisturbed.
- Bad, repeated and oddly written options. Capitals, tabs, CRLF, NUL, other scripts and a last line
  with no newline. A folder as input, and the program piped into itself.
- 1,000 watched laps with 24 commuters (79 s, 58 MB), and 20,000 turns on a blocked road (25 s).
  From 100 laps to 1,000, the time grew in step with the laps.
