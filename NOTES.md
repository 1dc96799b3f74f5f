# Notes

## Open questions
- SPEC.md doesn't say how the racers start. In trial races from a common grid, the front car won
  most of the time, because its waves hit the chasers at once. So this is a pursuit race: the racers
  start a quarter of a lap apart, and each counts laps from its own square.
- "None enters or leaves the road" leaves no place for a racer who has finished. So the race ends
  for everybody on the turn that the first racer finishes.
- SPEC.md gives each wave one author, but a stop can have two. A racer who cuts in behind a standing
  car may stop a commuter a little sooner than that queue would have. The stop stays with the queue.
  Should it start a wave of the racer's own, as brake lights there do?
- A racer who parks just ahead of a stopped commuter keeps that jam alive, and isn't named for it.
  On seed 5, type `f` ten times, `l`, and then only `s`: you block the inner lane for the rest of
  the race, and the chart gives that jam to Ada, who started it. Should it become the parker's once
  that racer could have driven on?
- A player who stops and then changes lane every turn usually blocks both lanes, and then nobody
  finishes until the player quits or drives on. Should there be a limit on turns, or on weaving?

## Rules that must always hold
1. No two cars are ever on the same square, and no car passes through another.
2. No car enters or leaves the road, and each moves just as far as its speed says.
3. Commuters treat every racer alike.
4. If the drivers make the choices that a forecast assumed, it comes true square for square.
5. Every jam is traced to the racer who started it. Traffic that nobody disturbs never jams.
6. The first racer to finish the laps wins, and nobody drives on after that.
7. Rivals don't see your move before they choose theirs.

## Other rules that a player would notice
- In a turn, the racers steer, then the commuters drive, and then the racers drive. So a racer can
  use room that a commuter has just left, but not room that another racer is leaving.
- A car that's short of room goes as far as it can, and that's its new speed.
- Commuters never change lane, and gain 1 speed a turn. A stopped one waits for two turns with room
  ahead, and begins that wait again if it sees brake lights or loses its room.
- A blocked lane change uses the turn, and holds the speed.
- If several racers finish on one turn, the farthest wins. Racers who are level share the win.
- A line with any slip in it makes no move. Moves that are left over at the finish are dropped.
- The end of the input counts as `quit`. Both print the closing chart, and exit with 0. Input that
  can't be read ends the game with an error, no chart and exit code 1.
- `look` doesn't see the rivals' moves. It guesses that a racer speeds up, or pulls out if it's
  hemmed in and the other lane is more open.
- `look` draws 5 turns, or the whole plan if that's longer, and then lists 20 more turns' waves.
- A computer driver takes a win that it forecasts for this turn, however spiteful it is. It guesses
  the others' moves as `look` does, so it can still be surprised at the line.
- A computer driver who is stopped always moves off once there's room. A player may park, and by
  weaving at a standstill may even block both lanes for good. There's no limit on turns.
- A wave is counted once it has stopped a commuter. Its author is the racer who braked, cut in, or
  dawdled (stayed below 3 by choice). A racer who joins a queue only passes on that queue's wave,
  while it has no room to go faster. But a brake is always its own act if the lights stop a commuter
  who had room, and so is a cut-in, unless the car ahead was standing still and stays so.
- A stopped commuter stays in the wave that stopped it until it moves, whoever acts ahead of it.
- A racer is caught in a wave when one of its cars holds the racer below speed 3. That counts
  once, until the racer is back at 3, takes on another wave, or does something new to be blamed for
  while that wave isn't holding it.
- "Squares back" is how far behind its first stop a wave has stopped a commuter. An author who
  crawls on below 3 and stops more of them farther ahead adds to the wave, but not to that figure.
