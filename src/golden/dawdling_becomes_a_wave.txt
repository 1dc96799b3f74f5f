The Jam Comes Around, seed 7
You (Y) race Ada (A), Bo (B) and Cy (C) around a ring of 60 squares a lap.
Each of you counts laps from your own starting square. Traffic runs to the
right, and wraps around. A commuter is > cruising at 3, - slow or # stopped.
Commuters stop dead behind brake lights, and wait two turns to restart.
They move before you do. Nobody crashes: a car that's short of room goes as
far as it can, and that's its new speed.

  f, faster   speed up by 1, to at most 5 (an empty line does this too)
  h, hold     keep your speed
  l, lane     keep your speed and change lane, if the square beside is empty
  s, slower   ease off by 1
  b, brake    slow by 2, and show brake lights to the next car within 8 squares
  fflf        make several moves in a row
  look bff    forecast the traffic after those moves, without making them
  chart       trace the waves so far
  back 3      take back that many turns, or one if there's no number
  back to 12  go back to the start of that turn
  help, quit

The prompt says how many squares each move would probably take you.

inner |Y....>.......>.....>...>......B....>.......>.....>....>.....|
outer |....>.....>....A......>...>......>.....>.....C......>....>..|
Lap 1 of 3. Squares driven: You 0, Ada 0, Bo 0, Cy 0
Your speed is 3. Next: faster 4, hold 3, lane 3, slower 2, brake 1?

Turn 1: You slower, Ada faster, Bo faster, Cy faster
inner |..Y.....>.......>.....>...>.......B...>.......>.....>....>..|
outer |>......>.....>.....A.....>...>......>.....>......C.....>....|

Turn 2: You slower, Ada faster, Bo hold, Cy faster
inner |>..Y.......>.......>.....>...>........B..>.......>.....>....|
outer |...>......>.....>.......A...>...>......>.....>........C...>.|

Turn 3: You slower, Ada lane, Bo faster, Cy faster
inner |..-Y..........>.......>....A>...>..........B>.......>.....>.|
outer |.>....>......>.....>...........>...>......>.....>..........C|
Lap 1 of 3. Squares driven: Cy 14, Bo 13, Ada 12, You 3
Your speed is 0. Next: faster 1, hold 0, lane 0, slower 0, brake 0?

Nobody has started a wave.

Squares lost below speed 3:
 wave  began when      You    Ada     Bo     Cy
       You, no wave      6      0      0      0
       in all            6      0      0      0
Lap 1 of 3. Squares driven: Cy 14, Bo 13, Ada 12, You 3
Your speed is 0. Next: faster 1, hold 0, lane 0, slower 0, brake 0?

Turn 4: You slower, Ada slower, Bo lane, Cy lane
inner |.C#Y.............>.......>...A.>...>...........>.......>..#.|
outer |....>....>......>.....>...........>...>...#.....B..>........|
  Bo cut in, and started wave 1.
  Cy cut in, and started wave 2.
  You dawdled, and started wave 3.
  Cy ran into your wave 3, from turn 1.

Turn 5: You slower, Ada hold, Bo faster, Cy lane
inner |..#Y................>.......>..A..>...>...........>......-#.|
outer |...C...>....>......>.....>...........>...>#..........B>.....|
Lap 1 of 3. Squares driven: Bo 23, Cy 18, Ada 16, You 3
Your speed is 0. Next: faster 1, hold 0, lane blocked, slower 0, brake 0?

Time runs down the chart, and traffic to the right. Each wave is drawn in its
author's letter, from a capital where it began. A * is where it caught a racer.

 turn + inner lane ------------------------------------------------+ new waves
    1 |                                                            |
    4 | *Y                                                       C | 3 2
      +------------------------------------------------------------+

 turn + outer lane ------------------------------------------------+ new waves
    1 |                                                            |
    4 |                                          B                 | 1
      +------------------------------------------------------------+

 wave  began when   on turn  lane   turns  squares back  caught
    1  Bo cut in          4  outer      2             0
    2  Cy cut in          4  inner      2             0
    3  You dawdled        1  inner      2             0  Cy

Squares lost below speed 3:
 wave  began when      You    Ada     Bo     Cy
    3  You dawdled      12      0      0      2
       Ada, no wave      0      2      0      0
       in all           12      2      0      2
Lap 1 of 3. Squares driven: Bo 23, Cy 18, Ada 16, You 3
Your speed is 0. Next: faster 1, hold 0, lane blocked, slower 0, brake 0?

Back to the start of turn 4.
inner |..-Y..........>.......>....A>...>..........B>.......>.....>.|
outer |.>....>......>.....>...........>...>......>.....>..........C|
Lap 1 of 3. Squares driven: Cy 14, Bo 13, Ada 12, You 3
Your speed is 0. Next: faster 1, hold 0, lane 0, slower 0, brake 0?

Nobody has started a wave.

Squares lost below speed 3:
 wave  began when      You    Ada     Bo     Cy
       You, no wave      6      0      0      0
       in all            6      0      0      0

You left the race after 3 turns.
Squares driven: Cy 14, Bo 13, Ada 12, You 3
Turns taken back: 2
Your moves: sss
