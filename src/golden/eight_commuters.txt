The Jam Comes Around, seed 7, 8 commuters
You (Y) race Ada (A), Bo (B) and Cy (C) around a ring of 60 squares a lap.
Each of you counts laps from your own starting square. Traffic runs to the
right, and wraps around. A commuter is > cruising at 3, - slow or # stopped.
Commuters stop dead behind brake lights, and wait two turns to restart.
They move before you do. Nobody crashes: a car that's short of room goes as
far as it can, and that's its new speed.

  f, faster   speed up by 1, to at most 5 (an empty line does this too)
  h, hold     keep your speed
  l, lane     keep your speed and change lane, if the square beside is empty
  s, slower   ease off by 1
  b, brake    slow by 2, and show brake lights to the next car within 8 squares
  fflf        make several moves in a row
  look bff    forecast the traffic after those moves, without making them
  chart       trace the waves so far
  back 3      take back that many turns, or one if there's no number
  back to 12  go back to the start of that turn
  help, quit

The prompt says how many squares each move would probably take you.

inner |Y........>...........>........B..........>.......>..........|
outer |......>........A..........>.........>........C........>.....|
Lap 1 of 1. Squares driven: You 0, Ada 0, Bo 0, Cy 0
Your speed is 3. Next: faster 4, hold 3, lane 3, slower 2, brake 1?

Turn 1: You slower, Ada faster, Bo faster, Cy faster
inner |..Y.........>...........>.........B.........>.......>.......|
outer |.........>.........A.........>.........>.........C.......>..|

Turn 2: You brake, Ada faster, Bo faster, Cy faster
inner |..Y............>...........>...........B.......>.......>....|
outer |>...........>...........A.......>.........>...........C.....|
Lap 1 of 1. Squares driven: Ada 9, Bo 9, Cy 9, You 2
Your speed is 0. Next: faster 1, hold 0, lane 0, slower 0, brake 0?

Turn 3: You faster, Ada faster, Bo faster, Cy slower
inner |...Y..............>...........>.............B.....>.......>.|
outer |...>...........>.............A.....>.........>............C.|

Turn 4: You faster, Ada faster, Bo faster, Cy slower
inner |.>...Y...............>...........>...............B...>......|
outer |.C....>...........>...............A...>.........>...........|

Turn 5: You faster, Ada faster, Bo faster, Cy faster
inner |....>...Y...............>...........>.................B.>...|
outer |.....C...>...........>.................A.>.........>........|
Lap 1 of 1. Squares driven: Ada 24, Bo 24, Cy 20, You 8
Your speed is 3. Next: faster 4, hold 3, lane 3, slower 2, brake 1?

Back to the start of turn 4.
inner |...Y..............>...........>.............B.....>.......>.|
outer |...>...........>.............A.....>.........>............C.|
Lap 1 of 1. Squares driven: Ada 14, Bo 14, Cy 13, You 3
Your speed is 1. Next: faster 2, hold 1, lane blocked, slower 0, brake 0?

Turn 4: You faster, Ada faster, Bo faster, Cy slower
inner |.>...Y...............>...........>...............B...>......|
outer |.C....>...........>...............A...>.........>...........|
Lap 1 of 1. Squares driven: Ada 19, Bo 19, Cy 16, You 5
Your speed is 2. Next: faster 3, hold 2, lane 2, slower 1, brake 0?

Nobody has started a wave.

Squares lost below speed 3:
 wave  began when      You    Ada     Bo     Cy
       You, no wave      7      0      0      0
       in all            7      0      0      0

You left the race after 4 turns.
Squares driven: Ada 19, Bo 19, Cy 16, You 5
Turns taken back: 2
Your moves: sbff
