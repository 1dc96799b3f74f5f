The Jam Comes Around, seed 43
You (Y) race Ada (A), Bo (B) and Cy (C) around a ring of 60 squares a lap.
Each of you counts laps from your own starting square. Traffic runs to the
right, and wraps around. A commuter is > cruising at 3, - slow or # stopped.
Commuters stop dead behind brake lights, and wait two turns to restart.
They move before you do. Nobody crashes: a car that's short of room goes as
far as it can, and that's its new speed.

  f, faster   speed up by 1, to at most 5 (an empty line does this too)
  h, hold     keep your speed
  l, lane     keep your speed and change lane, if the square beside is empty
  s, slower   ease off by 1
  b, brake    slow by 2, and show brake lights to the next car within 8 squares
  fflf        make several moves in a row
  look bff    forecast the traffic after those moves, without making them
  chart       trace the waves so far
  back 3      take back that many turns, or one if there's no number
  back to 12  go back to the start of that turn
  help, quit

The prompt says how many squares each move would probably take you.

inner |Y......>...>.....>.......>....B....>.....>.....>......>.....|
outer |...>......>....A....>.....>.....>.....>......C......>.....>.|
Lap 1 of 3. Squares driven: You 0, Ada 0, Bo 0, Cy 0
Your speed is 3. Next: faster 4, hold 3, lane 3, slower 2, brake 1?

Turn 1: You brake, Ada faster, Bo faster, Cy faster
inner |.Y........>...>.....>.......>.....B...>.....>.....>...#.....|
outer |.>....>......>.....A...>.....>.....>.....>.......C.....>....|
  You braked, and started wave 1.

Turn 2: You lane (blocked), Ada faster, Bo faster, Cy faster
inner |..Y..........>...>.....>.......>.......B.>.....>.....>#.....|
outer |....>....>......>.......A.>.....>.....>.....>.........C...>.|

Turn 3: You lane, Ada faster, Bo lane, Cy slower
inner |................>...>.....>.......>.........>.....>..##.....|
outer |.>.Y...>....>......>........A>.....>..#.....B..>..........C.|
  Bo cut in, and started wave 2.

Turn 4: You brake, Ada lane, Bo slower, Cy lane
inner |..C................>...>...-....A....>.........>....-#.-....|
outer |.#.Y......>....>......>.........>....-#.........B.>.........|
  You braked, and started wave 3.

Turn 5: You lane, Ada faster, Bo slower, Cy faster
inner |..CY..................>...>..-.......A..>.........>.##...-..|
outer |.#...........>....>......>.........>.##............B.>......|

Turn 6: You faster, Ada faster, Bo faster, Cy lane
inner |>...Y....................>..-...>.........A>.......-##......|
outer |.#C.............>....>......>.......-#.-...............B>...|

Turn 7: You faster, Ada lane, Bo lane, Cy faster
inner |...>..Y....................-...>...>..........>....##.-....B|
outer |.#.C...............>....>......>....##...-.....A...........>|

Turn 8: You brake, Ada faster, Bo faster, Cy faster
inner |..B#..Y.......................>...>...>..........>.##...-...|
outer |-#...C................>....>......>.##......>.......A.......|
  You braked, and started wave 4.

Turn 9: You faster, Ada brake, Bo lane, Cy faster
inner |...#...Y.........................>...>...>........-##......>|
outer |##..B...C................>....>....-#.-.....#..........A....|
  Ada braked, and started wave 5.

Turn 10: You faster, Ada lane, Bo faster, Cy faster
inner |..>#.....Y..........................>...>...>.....##.-....A.|
outer |##.....B....C...............>....>.##...-...#...............|

Turn 11: You faster, Ada brake, Bo faster, Cy faster
inner |..#.-.......Y..........................>...>...>..##.#.....A|
outer |##.........B.....C.............>..-##......>#...............|
  Ada braked, and started wave 6.

Turn 12: You faster, Ada faster, Bo faster, Cy slower
inner |.A#...-.........Y.........................>...>..-##.#......|
outer |#.-.............B....C...........-##.-.....#.-..............|

Turn 13: You faster, Ada lane, Bo faster, Cy hold
inner |..#......>...........Y.......................>..-##.-#......|
outer |#..A-...............B....C.......###...-...#...-............|
  Ada ran into your wave 3, from turn 4.

Turn 14: You faster, Ada faster, Bo slower, Cy faster
inner |...-........>.............Y....................-###.#.-.....|
outer |#.....A>...............B......C..###......>#......>.........|

Turn 15: You brake, Ada lane, Bo lane, Cy lane
inner |.....-...A.....>.........B...Y.....C...........####.#...-...|
outer |#.........>......................##.-.....#.-........>......|
Lap 1 of 3. Squares driven: Bo 55, Ada 54, Cy 50, You 29
Your speed is 3. Next: faster 4, hold 3, lane 3, slower 2, brake 1?

Time runs down the chart, and traffic to the right. Each wave is drawn in its
author's letter, from a capital where it began. A * is where it caught a racer.

 turn + inner lane ------------------------------------------------+ new waves
    1 |                                                     yY     | 1
    4 |                                                    yy      |
    7 |   Y                                               yy       | 4
   10 |  yy                                              yy A      | 6
   13 |  y                                            yyyy aa      |
      +------------------------------------------------------------+

 turn + outer lane ------------------------------------------------+ new waves
    1 |                                      B                     | 2
    4 | Y                                   bb                     | 3
    7 |yy                                  bb      A               | 5
   10 |yy                                bbb      aa               |
   13 |y  *                             bbb      aa                |
      +------------------------------------------------------------+

 wave  began when   on turn  lane   turns  squares back  caught
    1  You braked         1  inner     15             7
    2  Bo cut in          3  outer     13             5
    3  You braked         4  outer     12             1  Ada
    4  You braked         8  inner      6             1
    5  Ada braked         9  outer      7             2
    6  Ada braked        11  inner      5             1

Squares lost below speed 3:
 wave  began when      You    Ada     Bo     Cy
    1  You braked        4      0      0      0
    3  You braked        3      1      0      0
    4  You braked        6      0      0      0
    6  Ada braked        0      3      0      0
       You, no wave      8      0      0      9
       Bo, no wave       0      0      1      0
       Cy, no wave       0      0      1      0
       in all           21      4      2      9

You left the race after 15 turns.
Squares driven: Bo 55, Ada 54, Cy 50, You 29
Your moves: bllblffbffffffb
