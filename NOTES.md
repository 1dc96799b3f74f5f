# Notes

## Open questions
- SPEC.md doesn't say how the racers start. In trial races from a common grid, the front car won
  most of the time, because its waves hit the chasers at once. So this is a pursuit race: the racers
  start a quarter of a lap apart, and each counts laps from its own square.
- "None enters or leaves the road" leaves no place for a racer who has finished. So the race ends
  for everybody on the turn that the first racer finishes.

## Rules that must always hold
1. No two cars are ever on the same square, and no car passes through another.
2. No car enters or leaves the road, and each moves just as far as its speed says.
3. Commuters treat every racer alike.
4. If the drivers make the choices that a forecast assumed, it comes true square for square.
5. Every jam is traced to the racer who started it. Traffic that nobody disturbs never jams.
6. The first racer to finish the laps wins, and nobody drives on after that.
