The Jam Comes Around, seed 81
You (Y) race Ada (A), Bo (B) and Cy (C) around a ring of 60 squares a lap.
Each of you counts laps from your own starting square. Traffic runs to the
right, and wraps around. A commuter is > cruising at 3, - slow or # stopped.
Commuters stop dead behind brake lights, and wait two turns to restart.
They move before you do. Nobody crashes: a car that's short of room goes as
far as it can, and that's its new speed.

  f, faster   speed up by 1, to at most 5 (an empty line does this too)
  h, hold     keep your speed
  l, lane     keep your speed and change lane, if the square beside is empty
  s, slower   ease off by 1
  b, brake    slow by 2, and show brake lights to the next car within 8 squares
  fflf        make several moves in a row
  look bff    forecast the traffic after those moves, without making them
  chart       trace the waves so far
  back 3      take back that many turns, or one if there's no number
  back to 12  go back to the start of that turn
  help, quit

The prompt says how many squares each move would probably take you.

inner |Y......>....>......>...>......B......>.....>....>....>......|
outer |...>.....>.....A......>...>......>.....>.....C.....>.....>..|
Lap 1 of 3. Squares driven: You 0, Ada 0, Bo 0, Cy 0
Your speed is 3. Next: faster 4, hold 3, lane 3, slower 2, brake 1?

Turn 1: You faster, Ada brake, Bo faster, Cy faster
inner |....Y.....>....>......>...>.......B.....>.....>....>....>...|
outer |>.....>..#......A........>...>......>.....>......C....>.....|
  Ada braked, and started wave 1.

Turn 2: You hold, Ada lane, Bo faster, Cy faster
inner |........Y....>.#.A.......>...>.........B...>.....>....>....>|
outer |...>....-#..................>...>......>.....>........C..>..|
  Ada cut in, and started wave 2.

Turn 3: You faster, Ada faster, Bo slower, Cy slower
inner |..>..........Y-#...A........>...>..........B..>.....>....>..|
outer |>.....>.##.....................>...>......>.....>.........C.|

Turn 4: You faster, Ada faster, Bo faster, Cy slower
inner |>....>.......Y##......A........>...>............B>.....>....|
outer |.C.>...-#.-.......................>...>......>.....>........|
  You ran into Ada's wave 2, from turn 2.

Turn 5: You faster, Ada faster, Bo lane, Cy faster
inner |...>....>....Y#.-.........A.......>...>.............>.....>.|
outer |.....C>##...-........................>...>.....-.....B>.....|

Turn 6: You faster, Ada faster, Bo lane, Cy lane
inner |.>..-....C.>.Y#...-............A.....>...>..........#.....B.|
outer |......###......>........................>...>.....>......>..|
  Bo cut in, and started wave 3.

Turn 7: You faster, Ada faster, Bo faster, Cy faster
inner |..B-..-....C-Y#......>..............A...>...>.......#.......|
outer |>.....##.-........>........................>...>.....>......|
  Cy ran into Ada's wave 2, from turn 2.

Turn 8: You hold, Ada slower, Bo faster, Cy faster
inner |....B-...>.C#Y.-........>...............A..>...>....#.......|
outer |...>..##...-.........>........................>...>.....>...|
Lap 1 of 3. Squares driven: Bo 34, Cy 26, Ada 25, You 13
Your speed is 0. Next: faster 1, hold 0, lane 0, slower 0, brake 0?

Time runs down the chart, and traffic to the right. Each wave is drawn in its
author's letter, from a capital where it began. A * is where it caught a racer.

 turn + inner lane ------------------------------------------------+ new waves
    1 |               A                                            | 2
    4 |             *aa                                    B       | 3
    7 |           *a a                                     b       |
      +------------------------------------------------------------+

 turn + outer lane ------------------------------------------------+ new waves
    1 |        aA                                                  | 1
    4 |      aaa                                                   |
    7 |      aa                                                    |
      +------------------------------------------------------------+

 wave  began when   on turn  lane   turns  squares back  caught
    1  Ada braked         1  outer      8             3
    2  Ada cut in         2  inner      7             3  You, Cy
    3  Bo cut in          6  inner      3             0

Squares lost below speed 3:
 wave  began when      You    Ada     Bo     Cy
    1  Ada braked        0      2      0      0
    2  Ada cut in       12      3      0      4
       You, no wave      3      0      0      0
       Cy, no wave       0      0      1      0
       in all           15      5      1      4

You left the race after 8 turns.
Squares driven: Bo 34, Cy 26, Ada 25, You 13
Your moves: fhfffffh
