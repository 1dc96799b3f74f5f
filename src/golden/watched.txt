The Jam Comes Around, seed 5
You (Y) race Ada (A), Bo (B) and Cy (C) around a ring of 60 squares a lap.
Each of you counts laps from your own starting square. Traffic runs to the
right, and wraps around. A commuter is > cruising at 3, - slow or # stopped.
Commuters stop dead behind brake lights, and wait two turns to restart.
They move before you do. Nobody crashes: a car that's short of room goes as
far as it can, and that's its new speed.

  f, faster   speed up by 1, to at most 5 (an empty line does this too)
  h, hold     keep your speed
  l, lane     keep your speed and change lane, if the square beside is empty
  s, slower   ease off by 1
  b, brake    slow by 2, and show brake lights to the next car within 8 squares
  fflf        make several moves in a row
  look bff    forecast the traffic after those moves, without making them
  chart       trace the waves so far
  back 3      take back that many turns, or one if there's no number
  back to 12  go back to the start of that turn
  help, quit

The prompt says how many squares each move would probably take you.

inner |Y.....>......>....>.....>.....B.....>....>......>.....>.....|
outer |..>......>.....A......>.....>....>......>....C......>.....>.|

Turn 1: You faster, Ada hold, Bo faster, Cy faster
inner |....Y....>......>....>.....>......B....>....>......>.....>..|
outer |.>...>......>.....A......>.....>....>......>.....C.....>....|

Turn 2: You slower, Ada faster, Bo faster, Cy slower
inner |>......Y....>......>....>.....>........B..>....>......>.....|
outer |....>...>......>......A.....>.....>....>......>.....C.....>.|

Turn 3: You faster, Ada faster, Bo slower, Cy brake
inner |...>.......Y...>......>....>.....>.........B.>....>......>..|
outer |.>.....>...>......>........A...>.....>....>...#......C......|
  Cy braked, and started wave 1.

Turn 4: You faster, Ada faster, Bo faster, Cy lane
inner |>.....>.........Y.>......>....>.....>..........B>...-.C.....|
outer |....>.....>...>......>..........A.>.....>....>#.............|

Turn 5: You lane, Ada faster, Bo lane, Cy faster
inner |...>.....>...........>......>....>.....>...........>.-..C...|
outer |.......>.....>.-.....Y..>...........A>.....>.##....B........|

Turn 6: You faster, Ada faster, Bo faster, Cy faster
inner |......>.....>...........>......>....>.....>.........-..-...C|
outer |..........>...-..-........Y>...........A>...-##.........B...|

Turn 7: You lane, Ada lane, Bo faster, Cy faster
inner |...C.....>.....>.........-.....Y..>...-...A..>........-...>.|
outer |.B...........>..-...>.........>............>###.............|

Turn 8: You faster, Ada faster, Bo faster, Cy faster
inner |.>......C...>.....>........-........Y>...>....A.>........>..|
outer |......B........-...>...>.........>.........###.-............|

Turn 9: You lane, Ada faster, Bo faster, Cy faster
inner |>...>........C.>.....>........>.........>...>.....A>........|
outer |...........B......>...>...>........-.....Y.###...-..........|

Turn 10: You lane, Ada lane, Bo lane, Cy lane
inner |...>...>........B.>.....>........>......#.....Y>......>.....|
outer |..................C..>...>...>........>....###...#....A.....|
  You cut in, and started wave 2.
  Ada cut in, and started wave 3.

Turn 11: You faster, Ada faster, Bo brake, Cy faster
inner |......>...>........B.>.....>........>...#........Y>......>..|
outer |.......................C>...>...>........>.##.-..#.........A|

Turn 12: You faster, Ada faster, Bo lane, Cy lane
inner |>........>...>........-.....C.>........>#...........Y>......|
outer |....A.................B....>...>...>......-##...-#..........|

Turn 13: You lane, Ada faster, Bo faster, Cy lane
inner |...>........>...>.......-........>.....#.-..............>...|
outer |.........A................B#.....C>...>...###...#.-....Y....|
  Cy cut in, and started wave 4.

Turn 14: You faster, Ada faster, Bo lane, Cy faster
inner |......>........>...>.....-....B.....>..#...-...............>|
outer |..............A............#........C>...>##.-..#...-......Y|

Time runs down the chart, and traffic to the right. Each wave is drawn in its
author's letter, from a capital where it began. A * is where it caught a racer.

 turn + inner lane ------------------------------------------------+ new waves
    1 |                                                            |
    4 |                                                            |
    7 |                                                            |
   10 |                                        Y                   | 2
   13 |                                       y                    |
      +------------------------------------------------------------+

 turn + outer lane ------------------------------------------------+ new waves
    1 |                                              C             | 1
    4 |                                             cc             |
    7 |                                           cccc             |
   10 |                                           ccc   A          | 3
   13 |                           C              ccc   a           | 4
      +------------------------------------------------------------+

 wave  began when   on turn  lane   turns  squares back  caught
    1  Cy braked          3  outer     12             4
    2  You cut in        10  inner      5             1
    3  Ada cut in        10  outer      5             1
    4  Cy cut in         13  outer      2             0

Squares lost below speed 3:
 wave  began when      You    Ada     Bo     Cy
    1  Cy braked         0      0      0      2
       Cy, no wave       0      0      0      3
       in all            0      0      0      5

Bo wins in 14 turns!
Squares driven: Bo 60, You 59, Ada 59, Cy 51
Your moves: fsfflflfllfflf
