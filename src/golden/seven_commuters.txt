The Jam Comes Around, seed 1, 7 commuters
You (Y) race Ada (A), Bo (B) and Cy (C) around a ring of 60 squares a lap.
Each of you counts laps from your own starting square. Traffic runs to the
right, and wraps around. A commuter is > cruising at 3, - slow or # stopped.
Commuters stop dead behind brake lights, and wait two turns to restart.
They move before you do. Nobody crashes: a car that's short of room goes as
far as it can, and that's its new speed.

  f, faster   speed up by 1, to at most 5 (an empty line does this too)
  h, hold     keep your speed
  l, lane     keep your speed and change lane, if the square beside is empty
  s, slower   ease off by 1
  b, brake    slow by 2, and show brake lights to the next car within 8 squares
  fflf        make several moves in a row
  look bff    forecast the traffic after those moves, without making them
  chart       trace the waves so far
  back 3      take back that many turns, or one if there's no number
  back to 12  go back to the start of that turn
  help, quit

The prompt says how many squares each move would probably take you.

inner |Y.........>.........>.........B........>.........>..........|
outer |.>.............A.........>..........>........C..............|

Turn 1: You faster, Ada faster, Bo faster, Cy faster
inner |....Y........>.........>..........B.......>.........>.......|
outer |....>..............A........>..........>.........C..........|

Turn 2: You faster, Ada faster, Bo faster, Cy faster
inner |.........Y......>.........>............B.....>.........>....|
outer |.......>................A......>..........>...........C.....|

Turn 3: You faster, Ada faster, Bo faster, Cy faster
inner |..............Y....>.........>..............B...>.........>.|
outer |..........>..................A....>..........>.............C|

Turn 4: You faster, Ada faster, Bo faster, Cy faster
inner |.>.................Y..>.........>................B.>........|
outer |....C........>....................A..>..........>...........|

Turn 5: You faster, Ada faster, Bo lane, Cy faster
inner |....>...................Y>.........>..................>.....|
outer |.........C......>......................A>.......#.....B.....|
  Bo cut in, and started wave 1.

Turn 6: You lane, Ada lane, Bo faster, Cy faster
inner |.......>....................>.........>.....A............>..|
outer |..............C....>.........Y.............>....#..........B|

Turn 7: You faster, Ada faster, Bo faster, Cy faster
inner |>.........>....................>.........>.......A..........|
outer |....B..............C..>...........Y...........>.#...........|

Turn 8: You faster, Ada faster, Bo faster, Cy faster
inner |...>.........>....................>.........>.........A.....|
outer |.........B..............C>.............Y.......-.-..........|

Turn 9: You faster, Ada faster, Bo faster, Cy lane
inner |......>.........>............C.......>.........>...........A|
outer |..............B.............>...............Y...-..-........|

Turn 10: You faster, Ada faster, Bo faster, Cy faster
inner |....A....>.........>..............C.....>.........>.........|
outer |...................B...........>.................Y-...>.....|

Turn 11: You faster, Ada faster, Bo faster, Cy faster
inner |.........A..>.........>................C...>.........>......|
outer |........................B.........>.................Y>...>..|

Turn 12: You faster, Ada faster, Bo faster, Cy faster
inner |..............A>.........>..................C.>.........>...|
outer |>............................B.......>.................Y>...|

Turn 13: You faster, Ada lane, Bo faster, Cy lane
inner |..................>.........>....................>.........>|
outer |...>...............A..............B.....>........C........Y>|

Time runs down the chart, and traffic to the right. Each wave is drawn in its
author's letter, from a capital where it began. A * is where it caught a racer.

There were no waves in the inner lane.

 turn + outer lane ------------------------------------------------+ new waves
    1 |                                                            |
    4 |                                                B           | 1
    7 |                                                b           |
   10 |                                                            |
   13 |                                                            |
      +------------------------------------------------------------+

 wave  began when   on turn  lane   turns  squares back  caught
    1  Bo cut in          5  outer      3             0

Ada and Bo and Cy tie for the win in 13 turns!
Squares driven: Ada 64, Bo 64, Cy 64, You 58
Your moves: ffffflfffffff
