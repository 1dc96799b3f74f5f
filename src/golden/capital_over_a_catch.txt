The Jam Comes Around, seed 127
You (Y) race Ada (A), Bo (B) and Cy (C) around a ring of 60 squares a lap.
Each of you counts laps from your own starting square. Traffic runs to the
right, and wraps around. A commuter is > cruising at 3, - slow or # stopped.
Commuters stop dead behind brake lights, and wait two turns to restart.
They move before you do. Nobody crashes: a car that's short of room goes as
far as it can, and that's its new speed.

  f, faster   speed up by 1, to at most 5 (an empty line does this too)
  h, hold     keep your speed
  l, lane     keep your speed and change lane, if the square beside is empty
  s, slower   ease off by 1
  b, brake    slow by 2, and show brake lights to the next car within 8 squares
  fflf        make several moves in a row
  look bff    forecast the traffic after those moves, without making them
  chart       trace the waves so far
  back 3      take back that many turns, or one if there's no number
  back to 12  go back to the start of that turn
  help, quit

The prompt says how many squares each move would probably take you.

inner |Y......>....>.....>....>......B......>...>......>......>....|
outer |...>....>......A....>......>.....>.....>.....C......>....>..|
Lap 1 of 3. Squares driven: You 0, Ada 0, Bo 0, Cy 0
Your speed is 3. Next: faster 4, hold 3, lane 3, slower 2, brake 1?

Turn 1: You faster, Ada faster, Bo faster, Cy lane
inner |....Y.....>....>.....>....>.......B.....>...>...C..>......>.|
outer |>.....>....>.......A...>......>.....>.....>............>....|

Turn 2: You lane, Ada hold, Bo faster, Cy brake
inner |.>...........>....>.....>....>.........B...>#....C....>.....|
outer |...>....Y>....>........A..>......>.....>.....>............>.|
  Cy braked, and started wave 1.

Turn 3: You faster, Ada faster, Bo faster, Cy faster
inner |....>...........>....>.....>....>.........B##......C.....>..|
outer |.>....>....Y>....>..........A>......>.....>.....>...........|

Turn 4: You faster, Ada lane, Bo faster, Cy faster
inner |>......>...........>....>..#.....A.>......B##.........C.....|
outer |....>....>....Y>....>...........>......>.....>.....>........|
  Bo ran into Cy's wave 1, from turn 2.
  Ada cut in, and started wave 2.

Turn 5: You faster, Ada lane, Bo lane, Cy faster
inner |...>......>...........>...-#..........>....#.-............C.|
outer |.......>....>....Y>....>........#.....A..-B.....>.....>.....|
  Ada cut in, and started wave 3.

Turn 6: You faster, Ada faster, Bo faster, Cy hold
inner |..C...>......>...........>##.............>.#...-............|
outer |..........>....>....Y>....>.....#.......A#.B.......>.....>..|
  Bo cut in, and started wave 4.
  Ada ran into Bo's wave 4, from turn 5.

Turn 7: You faster, Ada faster, Bo faster, Cy faster
inner |.......C.>......>........##.-.............-#......>.........|
outer |>............>....>....Y>....>..#.......A#...B........>.....|

Turn 8: You faster, Ada lane, Bo faster, Cy faster
inner |...........C>......>.....##...-.........A.#.-........>......|
outer |...>............>....>....Y>...-.-.......#......B........>..|

Turn 9: You faster, Ada faster, Bo faster, Cy faster
inner |..............C>......>..##......>.......A#...-.........>...|
outer |>.....>............>....>....Y>.-..-......-.........B.......|

Turn 10: You faster, Ada lane, Bo faster, Cy lane
inner |..................>.....-#.-........>.....#......>.........>|
outer |...>.....>.......C....>....>..Y-..-...>...A.-............B..|
  You ran into Ada's wave 3, from turn 5.

Turn 11: You lane, Ada faster, Bo faster, Cy brake
inner |..>..................>..##...-.Y.......>...-........>.......|
outer |..B...>..#........C......>....>..-...>...>..A..>............|
  Cy braked, and started wave 5.

Turn 12: You lane, Ada faster, Bo faster, Cy faster
inner |.....>.................-##......>.........>..-.........>....|
outer |.......B-#..........C.......>.#.Y...>...>..-...A..>.........|
  You cut in, and started wave 6.
Lap 1 of 3. Squares driven: Bo 37, Cy 35, You 32, Ada 32
Your speed is 1. Next: faster 2, hold 1, lane blocked, slower 0, brake 0?

Time runs down the chart, and traffic to the right. Each wave is drawn in its
author's letter, from a capital where it began. A * is where it caught a racer.

 turn + inner lane ------------------------------------------------+ new waves
    1 |                                           cC               | 1
    4 |                          aA              *cc               | 2
    7 |                         aa               cc                |
   10 |                        aa                c                 |
      +------------------------------------------------------------+

 turn + outer lane ------------------------------------------------+ new waves
    1 |                                                            |
    4 |                                A       *B                  | 3 4
    7 |                                a        b                  |
   10 |         C                    Y                             | 5 6
      +------------------------------------------------------------+

 wave  began when   on turn  lane   turns  squares back  caught
    1  Cy braked          2  inner      9             2  Bo
    2  Ada cut in         4  inner      9             3
    3  Ada cut in         5  outer      3             0  You
    4  Bo cut in          5  outer      3             0  Ada
    5  Cy braked         11  outer      2             0
    6  You cut in        12  outer      1             0

Squares lost below speed 3:
 wave  began when      You    Ada     Bo     Cy
    1  Cy braked         0      0      9      3
    3  Ada cut in        4      0      0      0
    4  Bo cut in         0      9      0      0
    5  Cy braked         0      0      0      3
    6  You cut in        2      0      0      0
       Ada, no wave      0      3      0      0
       in all            6     12      9      6

You left the race after 12 turns.
Squares driven: Bo 37, Cy 35, You 32, Ada 32
Your moves: flffffffffll
