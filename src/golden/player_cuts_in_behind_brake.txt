The Jam Comes Around, seed 52
You (Y) race Ada (A), Bo (B) and Cy (C) around a ring of 60 squares a lap.
Each of you counts laps from your own starting square. Traffic runs to the
right, and wraps around. A commuter is > cruising at 3, - slow or # stopped.
Commuters stop dead behind brake lights, and wait two turns to restart.
They move before you do. Nobody crashes: a car that's short of room goes as
far as it can, and that's its new speed.

  f, faster   speed up by 1, to at most 5 (an empty line does this too)
  h, hold     keep your speed
  l, lane     keep your speed and change lane, if the square beside is empty
  s, slower   ease off by 1
  b, brake    slow by 2, and show brake lights to the next car within 8 squares
  fflf        make several moves in a row
  look bff    forecast the traffic after those moves, without making them
  chart       trace the waves so far
  back 3      take back that many turns, or one if there's no number
  back to 12  go back to the start of that turn
  help, quit

The prompt says how many squares each move would probably take you.

inner |Y.....>.....>......>...>......B......>.....>....>......>....|
outer |...>....>......A.....>......>....>....>......C.....>....>...|
Lap 1 of 2. Squares driven: You 0, Ada 0, Bo 0, Cy 0
Your speed is 3. Next: faster 4, hold 3, lane 3, slower 2, brake 1?

Turn 1: You faster, Ada faster, Bo faster, Cy faster
inner |....Y....>.....>......>...>.......B.....>.....>....>......>.|
outer |......>....>.......A....>......>....>....>.......C....>....>|

Turn 2: You brake, Ada hold, Bo faster, Cy brake
inner |......Y.....>.....>......>...>.........B...>.....>....>...#.|
outer |..>......>....>........A...>......>....>.#.........C.....>..|
  Cy braked, and started wave 1.
  You braked, and started wave 2.

Turn 3: You lane, Ada slower, Bo faster, Cy faster
inner |...............>.....>......>...>...........B.>.....>....>#.|
outer |>....>..Y...>....>........A...>......>..-#............C.....|

Turn 4: You brake, Ada lane, Bo lane, Cy faster
inner |..................>.....>....A.>...>.............>.....>.##.|
outer |...>.#..Y......>....>............>.....-##.......B........C.|
  You braked, and started wave 3.

Turn 5: You faster, Ada faster, Bo faster, Cy faster
inner |.....................>.....>.....A>...>.............>...-#.-|
outer |...C-#...Y........>....>............>..##.-...........B.....|

Turn 6: You lane, Ada brake, Bo faster, Cy lane
inner |.-......C.Y.............>..#.......A.>...>.............>##..|
outer |....##...............>....>...........-##...-..............B|
  Ada braked, and started wave 4.

Turn 7: You faster, Ada faster, Bo faster, Cy lane
inner |....>.......Y.............-#..........A.>...>..........###..|
outer |...B#.-......C..........>....>........###......>............|

Turn 8: You faster, Ada faster, Bo lane, Cy slower
inner |......B>.......Y..........##..............A>...>.......##.-.|
outer |....#...-........C.........>....>.....##.-........>.........|

Turn 9: You faster, Ada brake, Bo lane, Cy faster
inner |-.........>........Y......#.-...............A.>...>....##...|
outer |....#....B.>..........C.......>....>..##...-.........>......|

Turn 10: You lane, Ada faster, Bo faster, Cy brake
inner |...>.........>............#...-................A.>...>.##...|
outer |.....-.......B>......Y...C.......>...-##......>.........>...|
Lap 1 of 2. Squares driven: Bo 43, Cy 40, Ada 32, You 21
Your speed is 2. Next: faster 3, hold 2, lane 2, slower 1, brake 0?

Time runs down the chart, and traffic to the right. Each wave is drawn in its
author's letter, from a capital where it began. A * is where it caught a racer.

 turn + inner lane ------------------------------------------------+ new waves
    1 |                                                          Y | 2
    4 |                           A                            yyy | 4
    7 |                          aa                           yyy  |
   10 |                          a                            yy   |
      +------------------------------------------------------------+

 turn + outer lane ------------------------------------------------+ new waves
    1 |                                         C                  | 1
    4 |    yY                                 ccc                  | 3
    7 |    y                                 ccc                   |
   10 |                                      cc                    |
      +------------------------------------------------------------+

 wave  began when   on turn  lane   turns  squares back  caught
    1  Cy braked          2  outer      9             3
    2  You braked         2  inner      9             3
    3  You braked         4  outer      6             1
    4  Ada braked         6  inner      5             1

Squares lost below speed 3:
 wave  began when      You    Ada     Bo     Cy
    1  Cy braked         0      0      0      1
    2  You braked        1      0      0      0
    3  You braked        5      0      0      0
    4  Ada braked        0      1      0      0
       You, no wave      5      0      0      0
       Ada, no wave      0      1      0      0
       in all           11      2      0      1

You left the race after 10 turns.
Squares driven: Bo 43, Cy 40, Ada 32, You 21
Your moves: fblbflfffl
