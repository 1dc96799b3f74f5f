The Jam Comes Around, seed 7
You (Y) race Ada (A), Bo (B) and Cy (C) around a ring of 60 squares a lap.
Each of you counts laps from your own starting square. Traffic runs to the
right, and wraps around. A commuter is > cruising at 3, - slow or # stopped.
Commuters stop dead behind brake lights, and wait two turns to restart.
They move before you do. Nobody crashes: a car that's short of room goes as
far as it can, and that's its new speed.

  f, faster   speed up by 1, to at most 5 (an empty line does this too)
  h, hold     keep your speed
  l, lane     keep your speed and change lane, if the square beside is empty
  s, slower   ease off by 1
  b, brake    slow by 2, and show brake lights to the next car within 8 squares
  fflf        make several moves in a row
  look bff    forecast the traffic after those moves, without making them
  chart       trace the waves so far
  back 3      take back that many turns, or one if there's no number
  back to 12  go back to the start of that turn
  help, quit

The prompt says how many squares each move would probably take you.

inner |Y....>.......>.....>...>......B....>.......>.....>....>.....|
outer |....>.....>....A......>...>......>.....>.....C......>....>..|
Lap 1 of 3. Squares driven: You 0, Ada 0, Bo 0, Cy 0
Your speed is 3. Next: faster 4, hold 3, lane 3, slower 2, brake 1?

Turn 1: You faster, Ada faster, Bo faster, Cy faster
inner |....Y...>.......>.....>...>.......B...>.......>.....>....>..|
outer |>......>.....>.....A.....>...>......>.....>......C.....>....|

Turn 2: You brake, Ada faster, Bo hold, Cy faster
inner |......Y....>.......>.....>...>........B..>.......>.....>.#..|
outer |...>......>.....>.......A...>...>......>.....>........C...>.|
  You braked, and started wave 1.

Turn 3: You faster, Ada brake, Bo faster, Cy faster
inner |.........Y....>.......>.....>...>..........B>.......>...-#..|
outer |.>....>......>..#..........A...>...>......>.....>..........C|
  Ada braked, and started wave 2.

Turn 4: You faster, Ada faster, Bo lane, Cy lane
inner |....C........Y...>.......>.....>...>...........>.......>##..|
outer |....>....>.....-#..............A..>...>...#.....B..>........|
  Bo cut in, and started wave 3.

Turn 5: You faster, Ada faster, Bo slower, Cy faster
inner |.........C........Y.>.......>.....>...>...........>....##.-.|
outer |.......>....>..##...................A>...>#.........B.>.....|

Turn 6: You lane, Ada faster, Bo slower, Cy faster
inner |-.............C........>.......>.....>...>...........>.##...|
outer |..........>...-#.-.....Y...............A>##............B.>..|

Turn 7: You faster, Ada lane, Bo hold, Cy slower
inner |...>..............C.......>.......>...-...A.>.........-##...|
outer |>............>##...-........Y...........##.-..............B.|

Turn 8: You faster, Ada faster, Bo faster, Cy faster
inner |......>................C.....>.......>..-.....A>......##.-..|
outer |..B>.........###......>..........Y......##...-..............|

Turn 9: You lane, Ada lane, Bo lane, Cy lane
inner |......B..>......................>.....Y-...>......>...##...-|
outer |......>......##.-.....#.....C...........##...#....A.........|
  Cy cut in, and started wave 4.
  Ada cut in, and started wave 5.

Turn 10: You faster, Ada brake, Bo faster, Cy brake
inner |..>........B>......................>.....Y>...>......>##....|
outer |.........>...##...-...#........C........#.-..#......A.......|

Turn 11: You faster, Ada faster, Bo faster, Cy faster
inner |.....>........B>......................>.....Y>...>...##.-...|
outer |............>##......>#............C....#...-#.........A....|

Turn 12: You faster, Ada faster, Bo faster, Cy brake
inner |........>........B>......................>.....Y>...>##...-.|
outer |............##.-.....##..............C..#...##.............A|

Turn 13: You faster, Ada faster, Bo faster, Cy faster
inner |.>.........>........B>......................>.....Y>###.....|
outer |....A.......##...-...#.-................C-..#.-.............|

Turn 14: You faster, Ada lane, Bo faster, Cy lane
inner |...-.....A....>........B>..................C...>..Y###.-....|
outer |............##......>#...-.................-#...-...........|
  You ran into your own wave 1, from turn 2.
Lap 1 of 3. Squares driven: Cy 58, Ada 54, Bo 53, You 50
Your speed is 0. Next: faster 0, hold 0, lane 0, slower 0, brake 0?

Time runs down the chart, and traffic to the right. Each wave is drawn in its
author's letter, from a capital where it began. A * is where it caught a racer.

 turn + inner lane ------------------------------------------------+ new waves
    1 |                                                         Y  | 1
    4 |                                                       yyy  |
    7 |                                                      yyy   |
   10 |                                                     yyy    |
   13 |                                                  *yyyy     |
      +------------------------------------------------------------+

 turn + outer lane ------------------------------------------------+ new waves
    1 |                A                                           | 2
    4 |               aa                        bB                 | 3
    7 |             aaa      C                 bb   A              | 4 5
   10 |            aaa      cc                 b   aa              |
   13 |            aa       c                      a               |
      +------------------------------------------------------------+

 wave  began when   on turn  lane   turns  squares back  caught
    1  You braked         2  inner     13             6  You
    2  Ada braked         3  outer     12             4
    3  Bo cut in          4  outer      9             2
    4  Cy cut in          9  outer      6             1
    5  Ada cut in         9  outer      6             1

Squares lost below speed 3:
 wave  began when      You    Ada     Bo     Cy
    1  You braked        4      0      0      0
       Ada, no wave      0      1      0      0
       Cy, no wave       0      0      0      1
       in all            4      1      0      1

You left the race after 14 turns.
Squares driven: Cy 58, Ada 54, Bo 53, You 50
Your moves: fbffflfflfffff
