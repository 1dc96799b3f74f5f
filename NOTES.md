# Notes

## Rules that must always hold
1. No two cars are ever on the same square, and no car passes through another.
2. No car enters or leaves the road, and each moves just as far as its speed says.
3. Commuters treat every racer alike.
4. If the drivers make the choices that a forecast assumed, it comes true square for square.
5. Every jam is traced to the racer who started it. Traffic that nobody disturbs never jams.
6. Nobody is blamed for holding up a car by a brake or a dawdle that can't yet have affected it.
7. The first racer to finish the laps wins, and nobody drives on unless that turn is taken back.
8. Rivals don't see your move before they choose theirs.
9. Every square that a racer loses is charged exactly once.
10. A wave that caught a racer has cost that racer at least one square.
11. The road has exactly as many commuters as were asked for, from 0 to 24.
12. The same seed, laps, count of commuters and moves always give the same race.
13. After going back, the game goes on exactly as if only the moves that stand had been played:
    roads, rivals, forecasts, waves and costs. Only the count of turns taken back differs.
14. If the player stops for good and stays in one lane, a rival finishes, on any seed and with any
    count of commuters.

## Other rules that a player would notice

### The start
- Each racer has the half lap ahead of it, in its own lane. The commuters are dealt to these
  stretches one at a time, in the order You, Ada, Bo, Cy. Of a stretch's k commuters, the j-th has
  its place 30 × j ÷ (k + 1) squares ahead of the racer, rounded down.
- The seed nudges each commuter by up to one square, in order of place from the left of the drawn
  road, with the inner lane first on a tie. One whose nudge would leave fewer than 3 empty squares
  for the commuter behind it starts just far enough on to leave 3, which is still within one square
  of its place. That happens only with more than 16 commuters.
- The title gives the count of commuters, unless it's 16.

### A turn
- The racers steer, then the commuters drive, and then the racers drive. So a racer can use room
  that a commuter has just left, but not room that another racer is leaving.
- Commuters never change lane, and gain 1 speed a turn. A stopped one waits for two turns with room
  ahead, and begins that wait again if it sees brake lights or loses its room.
- A blocked lane change uses the turn, and holds the speed.
- The race ends for everybody on the turn that the first racer finishes, and moves that are left
  over are dropped. If several finish on that turn, the farthest wins, and those who are level share
  the win.
- There's no limit on turns. By weaving at a standstill, a player may block both lanes for good.

### Forecasts and computer drivers
- Neither `look` nor a computer driver sees the others' moves. Both guess that a racer speeds up, or
  pulls out if it's hemmed in and the other lane is more open.
- `look` draws 5 turns, or the whole plan if that's longer, and then lists 20 more turns' waves.
- A computer driver goes by its forecasts, unless one of these fits. The first that fits decides.
  1. It takes a win that it forecasts for this turn, however spiteful it is. It can still be
     surprised at the line.
  2. At speed 0 with room ahead at the start of the turn, it moves off. So it may sit out a turn in
     which the commuter ahead leaves.
  3. At speed 0 with no room ahead, in a parked player's lane, it chooses `lane` if the square
     beside it and the one ahead of that are both empty. The player is parked after driving no
     square in each of the last five turns, if each of them ended with the square ahead empty.

### Blame
Each car below speed 3 is put down to one racer's move: a brake, a cut-in or a dawdle, which is
staying below 3 by choice. The waves, the catches and the costs all go by this.
- A car that's held up takes on the car ahead's move, if there is one. A stopped commuter stays with
  the move that stopped it until it moves, whoever acts ahead of it.
- So a racer in a queue, with no room to go faster, only passes on that queue's move. It passes on
  what had slowed the commuter ahead before this turn. What slows that commuter in this turn reaches
  the racer at once, and the cars behind the racer a turn later.
- Even in a queue, a racer answers for a brake whose lights stop a commuter who had room, and for a
  cut-in, unless the car ahead was standing still and stays so.
- On the turn that it's made, a brake or a dawdle is blamed for no other car but that commuter, and
  a racer who runs into that commuter. Any other car that the racer holds up on that turn is put
  down to the queue that's holding the racer, or else to what slowed the racer before. If there's
  neither, the held car is charged by rules 2 and 3 of the costs. None of this affects the racer's
  own lost squares. From the next turn on, the move can be blamed for any car that the racer holds
  up.

### Waves and catches
- A move becomes a wave once it has stopped a commuter, and its racer is the wave's author.
- A racer is caught in a wave when one of its cars holds the racer below speed 3. That counts once,
  until the racer is back at 3, is held up by another move, or does something new to be blamed for
  while that wave isn't holding it. The other move needn't be a wave yet.
- In the chart, a wave's capital may cover a `*`. The table still counts that catch.
- "Squares back" is how far behind its first stop a wave has stopped a commuter. An author who
  crawls on below 3 and stops more of them farther ahead adds to the wave, but not to that figure.

### Costs
- The squares that a racer loses in a turn are charged to one move, by the first rule that fits:
  1. If the car ahead leaves the racer no room to go faster, and is itself put down to a move, that
     move is charged, as for a catch.
  2. A `faster` is charged as the turn before was. So is a move into the other lane, straight after
     being held below 3. A blocked lane change isn't one, and counts as `hold`.
  3. Otherwise it's the racer's own move that its slowness is put down to.
- Once anybody has lost a square, every chart ends with the costs, even if there are no waves. Each
  wave that cost anything has a row, by number. Then each author has one row for all its moves that
  cost something but started no wave, in the order You, Ada, Bo, Cy. The totals come last. When a
  move becomes a wave, its earlier costs go to that wave's row.

### Typing, going back and leaving
- A line with any slip in it makes no move.
- A number after `back` or `back to` is digits alone, of any length. One that would take back no
  turn, or more than were played, is refused with the count of turns played. Anything else after
  `back` is a slip. Neither changes anything.
- During a race, the end of the input counts as `quit`. Both print the closing chart, and exit with
  0. Input that can't be read ends the game with an error, no further chart and exit code 1.
- Each finish prints its own chart and result. Then a line whose first word is `back` reopens the
  race, or is refused and asks again. Any other line, even an empty one, or the end of the input,
  exits with 0 and prints nothing more. `--watch` reads nothing, and doesn't ask.
- `Turns taken back` counts all of them since the program started, and is left out at 0.
  `Your moves` is printed under `--watch` too, and is left out if no move stands.
