The Jam Comes Around, seed 13
You (Y) race Ada (A), Bo (B) and Cy (C) around a ring of 60 squares a lap.
Each of you counts laps from your own starting square. Traffic runs to the
right, and wraps around. A commuter is > cruising at 3, - slow or # stopped.
Commuters stop dead behind brake lights, and wait two turns to restart.
They move before you do. Nobody crashes: a car that's short of room goes as
far as it can, and that's its new speed.

  f, faster   speed up by 1, to at most 5 (an empty line does this too)
  h, hold     keep your speed
  l, lane     keep your speed and change lane, if the square beside is empty
  s, slower   ease off by 1
  b, brake    slow by 2, and show brake lights to the next car within 8 squares
  fflf        make several moves in a row
  look bff    forecast the traffic after those moves, without making them
  chart       trace the waves so far
  back 3      take back that many turns, or one if there's no number
  back to 12  go back to the start of that turn
  help, quit

The prompt says how many squares each move would probably take you.

inner |Y......>...>......>....>......B.....>.....>......>...>......|
outer |..>.......>....A.....>.....>.....>.....>.....C....>......>..|
Lap 1 of 1. Squares driven: You 0, Ada 0, Bo 0, Cy 0
Your speed is 3. Next: faster 4, hold 3, lane 3, slower 2, brake 1?

Turn 1: You faster, Ada faster, Bo faster, Cy lane
inner |....Y.....>...>......>....>.......B....>....-...C...>...>...|
outer |>....>.......>.....A....>.....>.....>.....>..........>......|

Turn 2: You faster, Ada slower, Bo faster, Cy slower
inner |.........Y...>...>......>....>.........B..>....>..C....>...>|
outer |...>....>.......>.....A....>.....>.....>.....>..........>...|

Turn 3: You slower, Ada hold, Bo faster, Cy hold
inner |..>..........Y..>...>......>....>...........B>...-..C.....>.|
outer |......>....>.......>.....A....>.....>.....>.....>..........>|

Turn 4: You lane, Ada faster, Bo lane, Cy faster
inner |.>...>.............>...>......>....>............>..-...C....|
outer |..>......>..-....Y....>......A...>.....>...-.....B.>........|

Turn 5: You hold, Ada hold, Bo faster, Cy faster
inner |....>...>.............>...>......>....>...........-...>....C|
outer |.....>.....-..-......Y...>.......A..>.....>..-.......B>.....|

Turn 6: You hold, Ada faster, Bo faster, Cy faster
inner |....C..>...>.............>...>......>....>...........>...>..|
outer |........>....-...>.......Y..>.........A>....-...>.......B>..|

Turn 7: You brake, Ada lane, Bo faster, Cy brake
inner |.......C..>...>.............>...>....-.....A>...........>#..|
outer |>..........>....>#.........Y...>..........>....>...>.......B|
  You braked, and started wave 1.
  Cy braked, and started wave 2.

Turn 8: You faster, Ada lane, Bo lane, Cy hold
inner |..B.......C..>...>.............>...>...-.......>........##..|
outer |...>..........>.##............Y...>.......#.....A.>...>.....|
  Ada cut in, and started wave 3.

Turn 9: You faster, Ada faster, Bo faster, Cy brake
inner |......B....C....>...>.............>...>...>.......>.....##..|
outer |......>........-##................Y..>....#.........A>...>..|

Turn 10: You hold, Ada faster, Bo faster, Cy faster
inner |..........B..C.....>...>.............>...>...>.......>..#.-.|
outer |>........>.....##.-...................Y.>.#............A>...|

Turn 11: You lane, Ada faster, Bo faster, Cy faster
inner |-...........B...C.....>...>..........#....Y.>...>......-#...|
outer |...>........>..##...-....................-.-..............A>|
  You cut in, and started wave 4.

Turn 12: You faster, Ada lane, Bo faster, Cy faster
inner |.A.>...........B....C....>...>.......#........Y>...>...##...|
outer |..>...>.......-##......>..................-..-..............|

Turn 13: You lane, Ada faster, Bo faster, Cy faster
inner |.....A>............B.....C..>...>....#............>...>#.-..|
outer |.....>...>....##.-........>.................-#....Y.........|
  You cut in, and started wave 5.

Turn 14: You faster, Ada faster, Bo faster, Cy faster
inner |........A>..............B.....C>...>..-..............>##...-|
outer |........>...>.##...-.........>..............##.........Y....|

Turn 15: You faster, Ada faster, Bo faster, Cy lane
inner |..>........A>................B....>..-..-............###....|
outer |Y..........>.-##......>......#.....C........##..............|
  Cy cut in, and started wave 6.

Time runs down the chart, and traffic to the right. Each wave is drawn in its
author's letter, from a capital where it began. A * is where it caught a racer.

 turn + inner lane ------------------------------------------------+ new waves
    1 |                                                            |
    4 |                                                            |
    7 |                                                        cC  | 2
   10 |                                     Y                 cc   | 4
   13 |                                     y               ccc    |
      +------------------------------------------------------------+

 turn + outer lane ------------------------------------------------+ new waves
    1 |                                                            |
    4 |                                                            |
    7 |                yY                        A                 | 1 3
   10 |               yy                         a                 |
   13 |              yy             C              yY              | 6 5
      +------------------------------------------------------------+

 wave  began when   on turn  lane   turns  squares back  caught
    1  You braked         7  outer      9             3
    2  Cy braked          7  inner      9             4
    3  Ada cut in         8  outer      3             0
    4  You cut in        11  inner      3             0
    5  You cut in        13  outer      3             1
    6  Cy cut in         15  outer      1             0

Squares lost below speed 3:
 wave  began when      You    Ada     Bo     Cy
    1  You braked        1      0      0      0
       Cy, no wave       0      0      1      5
       in all            1      0      1      5

You win in 15 turns!
Squares driven: You 60, Bo 59, Ada 56, Cy 50
Your moves: ffslhhbffhlflff
Type back to try again. Any other line leaves.

Back to the start of turn 15.
inner |........A>..............B.....C>...>..-..............>##...-|
outer |........>...>.##...-.........>..............##.........Y....|
Lap 1 of 1. Squares driven: You 55, Bo 54, Ada 53, Cy 45
Your speed is 5. Next: faster 5, hold 5, lane blocked, slower 4, brake 3?

Time runs down the chart, and traffic to the right. Each wave is drawn in its
author's letter, from a capital where it began. A * is where it caught a racer.

 turn + inner lane ------------------------------------------------+ new waves
    1 |                                                            |
    4 |                                                            |
    7 |                                                        cC  | 2
   10 |                                     Y                 cc   | 4
   13 |                                     y                cc    |
      +------------------------------------------------------------+

 turn + outer lane ------------------------------------------------+ new waves
    1 |                                                            |
    4 |                                                            |
    7 |                yY                        A                 | 1 3
   10 |               yy                         a                 |
   13 |              yy                            yY              | 5
      +------------------------------------------------------------+

 wave  began when   on turn  lane   turns  squares back  caught
    1  You braked         7  outer      8             3
    2  Cy braked          7  inner      8             3
    3  Ada cut in         8  outer      3             0
    4  You cut in        11  inner      3             0
    5  You cut in        13  outer      2             1

Squares lost below speed 3:
 wave  began when      You    Ada     Bo     Cy
    1  You braked        1      0      0      0
       Cy, no wave       0      0      1      5
       in all            1      0      1      5

You left the race after 14 turns.
Squares driven: You 55, Bo 54, Ada 53, Cy 45
Turns taken back: 1
Your moves: ffslhhbffhlflf
