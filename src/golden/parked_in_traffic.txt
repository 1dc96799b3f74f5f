The Jam Comes Around, seed 60, 8 commuters
You (Y) race Ada (A), Bo (B) and Cy (C) around a ring of 60 squares a lap.
Each of you counts laps from your own starting square. Traffic runs to the
right, and wraps around. A commuter is > cruising at 3, - slow or # stopped.
Commuters stop dead behind brake lights, and wait two turns to restart.
They move before you do. Nobody crashes: a car that's short of room goes as
far as it can, and that's its new speed.

  f, faster   speed up by 1, to at most 5 (an empty line does this too)
  h, hold     keep your speed
  l, lane     keep your speed and change lane, if the square beside is empty
  s, slower   ease off by 1
  b, brake    slow by 2, and show brake lights to the next car within 8 squares
  fflf        make several moves in a row
  look bff    forecast the traffic after those moves, without making them
  chart       trace the waves so far
  back 3      take back that many turns, or one if there's no number
  back to 12  go back to the start of that turn
  help, quit

The prompt says how many squares each move would probably take you.

inner |Y.........>........>..........B........>...........>........|
outer |.....>.........A........>.........>..........C..........>...|
Lap 1 of 3. Squares driven: You 0, Ada 0, Bo 0, Cy 0
Your speed is 3. Next: faster 4, hold 3, lane 3, slower 2, brake 1?

Turn 1: You slower, Ada faster, Bo faster, Cy faster
inner |..Y..........>........>...........B.......>...........>.....|
outer |........>..........A.......>.........>...........C.........>|

Turn 2: You faster, Ada faster, Bo faster, Cy faster
inner |.....Y..........>........>.............B.....>...........>..|
outer |..>........>............A.....>.........>.............C.....|

Turn 3: You slower, Ada faster, Bo faster, Cy faster
inner |>......Y...........>........>...............B...>...........|
outer |.....>........>..............A...>.........>...............C|

Turn 4: You hold, Ada faster, Bo faster, Cy faster
inner |...>.....Y............>........>.................B.>........|
outer |....C...>........>................A.>.........>.............|

Turn 5: You slower, Ada lane, Bo lane, Cy slower
inner |......>...Y..............>.......-.....A..............>.....|
outer |........C..>........>..................>........-.....B.....|

Turn 6: You hold, Ada faster, Bo faster, Cy faster
inner |.........>.Y................>.......>.......A............>..|
outer |.............C>........>..................>........>.......B|

Turn 7: You faster, Ada faster, Bo faster, Cy lane
inner |>.........-.Y.....C............>.......>.........A..........|
outer |....B............>........>..................>........>.....|

Turn 8: You faster, Ada faster, Bo faster, Cy faster
inner |...>.......-..Y........C..........>.......>...........A.....|
outer |.........B..........>........>..................>........>..|

Turn 9: You lane, Ada faster, Bo faster, Cy lane
inner |......>......-.......................>.......>.............A|
outer |>............B..Y.....-.....C...>..................>........|

Turn 10: You faster, Ada faster, Bo faster, Cy brake
inner |....A....>......>.......................>.......>...........|
outer |...>...........B...Y..#........C...>..................>.....|
  Cy braked, and started wave 1.

Turn 11: You slower, Ada slower, Bo hold, Cy faster
inner |........A...>......>.......................>.......>........|
outer |......>..........B...Y#............C..>..................>..|
  You ran into Cy's wave 1, from turn 10.

Turn 12: You slower, Ada faster, Bo faster, Cy faster
inner |.............A.>......>.......................>.......>.....|
outer |>........>..........BY#.................C>..................|

Turn 13: You slower, Ada lane, Bo faster, Cy lane
inner |..................>......>...................C...>.......>..|
outer |...>........>.....A.BY.-....................>...............|
  Bo ran into Cy's wave 1, from turn 10.

Turn 14: You slower, Ada brake, Bo faster, Cy lane
inner |>....................>......>.......................>.......|
outer |......>.....#......ABY...-..................#.....C.........|
  Cy cut in, and started wave 2.
  Ada braked, and started wave 3.

Turn 15: You slower, Ada brake, Bo faster, Cy faster
inner |...>....................>......>.......................>....|
outer |.........>..#......ABY......>...............#..........C....|

Turn 16: You slower, Ada brake, Bo faster, Cy faster
inner |......>....................>......>.......................>.|
outer |C..........-#......ABY.........>............#...............|

Turn 17: You slower, Ada hold, Bo faster, Cy lane
inner |.....C...>....................>......>.....................-|
outer |...........##......ABY............>..........-..............|

Turn 18: You slower, Ada lane, Bo lane, Cy faster
inner |.-........C.>......AB............>......>...................|
outer |...........##........Y...............>.........-............|
Lap 1 of 3. Squares driven: Cy 85, Ada 64, Bo 50, You 21
Your speed is 0. Next: faster 1, hold 0, lane 0, slower 0, brake 0?

Time runs down the chart, and traffic to the right. Each wave is drawn in its
author's letter, from a capital where it began. A * is where it caught a racer.

There were no waves in the inner lane.

 turn + outer lane ------------------------------------------------+ new waves
    1 |                                                            |
    4 |                                                            |
    7 |                                                            |
   10 |                     *C                                     | 1
   13 |            A       *                       C               | 3 2
   16 |           aa                               c               |
      +------------------------------------------------------------+

 wave  began when   on turn  lane   turns  squares back  caught
    1  Cy braked         10  outer      3             0  You, Bo
    2  Cy cut in         14  outer      3             0
    3  Ada braked        14  outer      5             1

Squares lost below speed 3:
 wave  began when      You    Ada     Bo     Cy
    1  Cy braked         4      0      3      0
       You, no wave     26     11     16      0
       Bo, no wave       0      3      1      0
       Cy, no wave       3      0      0      0
       in all           33     14     20      0

You left the race after 18 turns.
Squares driven: Cy 85, Ada 64, Bo 50, You 21
Your moves: sfshshfflfssssssss
