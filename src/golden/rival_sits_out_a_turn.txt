The Jam Comes Around, seed 134
You (Y) race Ada (A), Bo (B) and Cy (C) around a ring of 60 squares a lap.
Each of you counts laps from your own starting square. Traffic runs to the
right, and wraps around. A commuter is > cruising at 3, - slow or # stopped.
Commuters stop dead behind brake lights, and wait two turns to restart.
They move before you do. Nobody crashes: a car that's short of room goes as
far as it can, and that's its new speed.

  f, faster   speed up by 1, to at most 5 (an empty line does this too)
  h, hold     keep your speed
  l, lane     keep your speed and change lane, if the square beside is empty
  s, slower   ease off by 1
  b, brake    slow by 2, and show brake lights to the next car within 8 squares
  fflf        make several moves in a row
  look bff    forecast the traffic after those moves, without making them
  chart       trace the waves so far
  back 3      take back that many turns, or one if there's no number
  back to 12  go back to the start of that turn
  help, quit

The prompt says how many squares each move would probably take you.

inner |Y.....>.....>....>.....>......B....>.....>.....>.......>....|
outer |...>......>....A....>.......>.....>.....>....C.....>.....>..|
Lap 1 of 3. Squares driven: You 0, Ada 0, Bo 0, Cy 0
Your speed is 3. Next: faster 4, hold 3, lane 3, slower 2, brake 1?

Turn 1: You lane, Ada brake, Bo faster, Cy faster
inner |.........>.....>....>.....>.......B...>.....>.....>.......>.|
outer |...Y..>...#.....A......>.......>.....>.....>.....C....>....-|
  Ada braked, and started wave 1.

Turn 2: You faster, Ada faster, Bo faster, Cy faster
inner |.>..........>.....>....>.....>.........B.>.....>.....>......|
outer |..>....Y.>#.......A.......>.......>.....>.....>.......C..>..|

Turn 3: You faster, Ada faster, Bo lane, Cy lane
inner |....>..........>.....>....>.....>...........>.....>..#.....C|
outer |>....>..Y##..........A.......>.......>....B>.....>..........|
  You ran into Ada's wave 1, from turn 1.
  Cy cut in, and started wave 2.

Turn 4: You brake, Ada faster, Bo faster, Cy faster
inner |....C..>..........>.....>....>.....>...........>....-#......|
outer |...>.#..Y#.-.............A......>.......>....B>.....>.......|
  You braked, and started wave 3.

Turn 5: You faster, Ada lane, Bo faster, Cy lane
inner |..........>..........>..#....A..>.....>...........>.##......|
outer |...#C#..Y#...-.....................>.......>....B>.....>....|
  Cy ran into your wave 3, from turn 4.
  Ada cut in, and started wave 4.

Turn 6: You faster, Ada faster, Bo faster, Cy faster
inner |.............>.........-#.........A>.....>.........-#.-.....|
outer |...#C#..Y#......>.....................>.......>....B>.....>.|

Turn 7: You faster, Ada lane, Bo faster, Cy hold
inner |................>......##.............>.....>......##...-...|
outer |.>.#C.-..Y-........>...................A.>.......>....B>....|

Turn 8: You faster, Ada lane, Bo faster, Cy faster
inner |...................>...#.-............#.....A..>...##......>|
outer |..-#.C..-..Y-.........>.....................>.......>....B>.|
  Ada cut in, and started wave 5.
Lap 1 of 3. Squares driven: Ada 29, Bo 27, Cy 20, You 11
Your speed is 2. Next: faster 3, hold 2, lane 2, slower 1, brake 0?

Time runs down the chart, and traffic to the right. Each wave is drawn in its
author's letter, from a capital where it began. A * is where it caught a racer.

 turn + inner lane ------------------------------------------------+ new waves
    1 |                                                     C      | 2
    4 |                        A                           cc      | 4
    7 |                       aa             A            cc       | 5
      +------------------------------------------------------------+

 turn + outer lane ------------------------------------------------+ new waves
    1 |        *aA                                                 | 1
    4 |   y*Y   a                                                  | 3
    7 |   y                                                        |
      +------------------------------------------------------------+

 wave  began when   on turn  lane   turns  squares back  caught
    1  Ada braked         1  outer      6             1  You
    2  Cy cut in          3  inner      6             2
    3  You braked         4  outer      5             2  Cy
    4  Ada cut in         5  inner      4             1
    5  Ada cut in         8  inner      1             0

Squares lost below speed 3:
 wave  began when      You    Ada     Bo     Cy
    1  Ada braked       14      3      0      0
    3  You braked        0      0      0      6
       Cy, no wave       0      0      0      5
       in all           14      3      0     11

You left the race after 8 turns.
Squares driven: Ada 29, Bo 27, Cy 20, You 11
Your moves: lffbffff
