# Reviews

## 2027-01-09, of commit 85427a6

### Bugs
**1. The rivals can wait for good behind a parked player, beside an open lane.**

    { echo sssll; yes h | head -5000; } | tmp/main --seed 1 --commuters 0

- *Right:* a rival pulls out, and somebody finishes. README.md says that the computer drivers get to
  the finish. NOTES.md lets a player park, and the only standstill that it allows is both lanes
  blocked by weaving. Here the player sits still, and the other lane is empty.
- *Seen:* from turn 52 the road never changes, and all three rivals go on choosing `faster`. After
  5,005 turns nobody has won, and Ada is still 15 squares short.

      inner |ACBY........................................................|
      outer |............................................................|

- It happens with commuters too: `sfshshfflf` and then only `s`, on `--seed 60 --commuters 8`. With
  no commuters, 41 of the 4,095 openings of up to six moves from `f`, `h`, `l` and `s` that I tried
  ended this way once the player parked. With 16 commuters, none of 12,000 random openings did.

**2. Squares lost by cutting in are charged to the racer ahead, for a brake that slowed nobody below
3.** It's small and rare: 15 cases in 4,000 random games.

    echo bllblffbffffffb | tmp/main --seed 43
    echo bllblffbfffffff | tmp/main --seed 43

- On turn 15, Bo changes lane close behind you, is held to 2 and loses a square. You go from speed 5
  to 3 in both games, and the two roads are the same.
- *Right:* `Bo, no wave` in both. The first rule of costs needs a car ahead that "is itself put down
  to a move", and only a car below 3 is. A racer can't use the room that another is leaving, so your
  brake made no difference to Bo, and the third rule applies.
- *Seen:* the second game charges `Bo, no wave`, but the first charges `You, no wave`.
- It works in your favor too. With `fblbflfffl` on `--seed 52 --laps 2`, you cut in behind Cy as he
  brakes from 5 to 3, and your lost square goes to `Cy, no wave`.

### For the owner to decide
- **A stopped rival may sit out a turn in which it could move.** NOTES.md says that it "always moves
  off once there's room", and that a racer can use room that a commuter has just left. With
  `lfffflfllff` on `--seed 1`, the commuter ahead of Cy leaves on turn 10, but Cy holds at 0 until
  turn 11. Should that room count, or should the note say "at the start of a turn"?
- **Changing lane on every turn can stop the race for good,** as with only `l` on
  `--seed 95072 --commuters 24`. You've settled this as built, but it takes no deliberate parking.
- **A racer who parks in a jam isn't named for it.** With `ffffffffffl` and then only `s` on
  `--seed 5`, you block the inner lane to the finish, and the chart shows a 48-turn wave of Ada's and
  none of yours. You've settled this too.

### Tried, with nothing found
- 17,000 watched, random and parked games, over every count of commuters, against a separate model
  of the road: each drawn turn, the distances, the winners, the sums of the costs, and a cost for
  every catch.
- 1,000 each of: games with `back`, slips and `look` against fresh ones, typing a watched race's
  `Your moves`, `look`'s roads against the model, and starting roads, for their places and for
  flowing undisturbed.
- Bad, repeated and oddly written options. Capitals, tabs, CRLF, NUL, other scripts and a last line
  with no newline. A folder as input, and the program piped into itself.
- 1,000 watched laps with 24 commuters (79 s, 58 MB), and 20,000 turns on a blocked road (25 s).
  From 100 laps to 1,000, the time grew in step with the laps.

## 2027-01-09, second review, of commit a10d37d
This looked mostly at whose wave each jam is, and at the catches. The code is as it was in the first
review, so that one's findings still stand.

### Bugs
**1. A racer who waits one turn in another's jam is made the author of the rest of it, for a stop
that it didn't cause.**

    echo fhfffffh | tmp/main --seed 81
    echo fhffffff | tmp/main --seed 81

- After turn 7 you stand in Ada's wave 2, with a slow commuter right behind you: `C-Y#`. On turn 8
  that commuter has no room, and commuters drive before racers, so it stops whatever you do in that
  lane. Cy stops behind it. The two roads differ only in your square.
- *Right:* in both games the stop is in Ada's wave 2, and so are Cy's 3 lost squares. Only your own
  3 are yours. Rule 5 traces every jam to the racer who started it, and README.md says that "a jam
  stays its starter's, even if another racer parks in it". NOTES.md does let a racer with room start
  a wave by dawdling, but here the commuter stopped before the dawdle could affect it.
- *Seen:* the second game is right. The first prints `You dawdled, and started wave 4.` and
  `Cy ran into your wave 4`, and charges Cy's 3 squares to you. Ending with `s` does the same. So
  does `b`, as `You braked`, though the lights stopped no commuter who had room.
- It can move most of a jam. With `fhhfflffff` and then only `f` on `--seed 66`, Ada's wave 2 lasts
  27 turns. Make the tenth move `h`, and hers lasts 3, while `You dawdled` gets the other 25, four
  catches and 52 lost squares.
- Rivals are blamed in this way too, as Cy is by `ffffffffflffff` on `--seed 36`. In 4,000 games,
  305 waves began with such a dawdle.

**2. One catch is counted twice, after a racer cuts in behind a wave's moving car.** It's small:
185 of 42,609 catches in those games.

    echo hbsfflf | tmp/main --seed 3

- On turn 5, Cy changes lane and is held to 1 by your wave 2. He chooses `faster` on turns 6 and 7,
  and drives 2 squares in each. On turn 7 the same wave holds him again.
- *Right:* one catch. By NOTES.md it counts once "until the racer is back at 3, takes on another
  wave, or does something new to be blamed for while that wave isn't holding it". Cy did none of
  those, since the wave was holding him when he cut in.
- *Seen:* `Cy ran into your wave 2` on both turn 5 and turn 7, and `Cy x2` in the chart.
- It happens to you on turns 25 and 27 of `ffflllbhlfflffllbffflfbflff` on `--seed 38623`.

### For the owner to decide
- **A wave's capital can hide another wave's `*`.** With `fsfflfllllfffflslblfbffllflffflsflfffll`
  on `--seed 42581`, wave 8 catches you on turn 37, but that cell shows the `Y` of wave 12. The
  table still counts the catch. It happened in 6 of the 4,000 games. Should a shared cell have a
  mark of its own?

### Tried, with nothing else found
- 4,000 watched and random games, with 0 to 24 commuters and 55,899 waves. Each wave's lane, length
  and squares back were compared with the road, and its capital looked for in the chart. Turns were
  replayed without a racer's move, to see whether the blamed move made the stop. The script that
  said which car is in which wave follows the program's method, so only those replays test authors.
- 2,000 tables of costs, cell by cell, against the three rules in NOTES.md, given those same waves.
- 1,000 games with 16 commuters, with `look`, `back` and `chart`, against a build from before
  `--commuters` (535d300). All printed the same, byte for byte.
- Only `f`, on 200 seeds for each of nine counts of commuters. It never won alone. It shared the win
  on every empty road, and in 38 other games, none with 16 commuters.
- A terminal, with Ctrl-D at and within a line, Ctrl-C and an arrow key. A closed input, and a full
  or closed output, each of which ends with a message.
