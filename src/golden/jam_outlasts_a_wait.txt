The Jam Comes Around, seed 66
You (Y) race Ada (A), Bo (B) and Cy (C) around a ring of 60 squares a lap.
Each of you counts laps from your own starting square. Traffic runs to the
right, and wraps around. A commuter is > cruising at 3, - slow or # stopped.
Commuters stop dead behind brake lights, and wait two turns to restart.
They move before you do. Nobody crashes: a car that's short of room goes as
far as it can, and that's its new speed.

  f, faster   speed up by 1, to at most 5 (an empty line does this too)
  h, hold     keep your speed
  l, lane     keep your speed and change lane, if the square beside is empty
  s, slower   ease off by 1
  b, brake    slow by 2, and show brake lights to the next car within 8 squares
  fflf        make several moves in a row
  look bff    forecast the traffic after those moves, without making them
  chart       trace the waves so far
  back 3      take back that many turns, or one if there's no number
  back to 12  go back to the start of that turn
  help, quit

The prompt says how many squares each move would probably take you.

inner |Y.....>......>.....>...>......B.....>.....>......>.....>....|
outer |...>......>....A....>.......>....>....>......C.....>.....>..|
Lap 1 of 3. Squares driven: You 0, Ada 0, Bo 0, Cy 0
Your speed is 3. Next: faster 4, hold 3, lane 3, slower 2, brake 1?

Turn 1: You faster, Ada faster, Bo faster, Cy slower
inner |....Y....>......>.....>...>.......B....>.....>......>.....>.|
outer |>.....>......>.....A...>.......>....>....>.....C......>.....|

Turn 2: You hold, Ada lane, Bo faster, Cy lane
inner |.>......Y...>.....-....A.>...>.........B..>...-..C.....>....|
outer |...>.....>......>.........>.......>....>....>............>..|

Turn 3: You hold, Ada lane, Bo faster, Cy hold
inner |....>.......Y..>.....>......>...>...........B>..-..C......>.|
outer |>.....>.....>......>.......A.>.......>....>....>............|

Turn 4: You faster, Ada faster, Bo lane, Cy lane
inner |.>.....>.........Y>.....>......>...>...........-...>........|
outer |...>.....>.....>......>........A>.......>..-.....B>..C......|

Turn 5: You faster, Ada brake, Bo lane, Cy hold
inner |....>.....>.........Y>.....>......>...>.........-....B>.....|
outer |......>.....>.....>......>.......A.>......-..-......-..C....|

Turn 6: You lane, Ada faster, Bo brake, Cy faster
inner |.......>.....>..........>.....>......>...>......#......B.>..|
outer |.........>.....>...-...Y....>.......A.>.....-...>.....-...C.|
  Bo braked, and started wave 1.

Turn 7: You faster, Ada brake, Bo faster, Cy hold
inner |>.........>.....>..........>.....>......>...>...#.........B.|
outer |.C..........>.....>..-.....Y#........A...>.....>...>.....>..|
  Ada braked, and started wave 2.

Turn 8: You faster, Ada faster, Bo hold, Cy faster
inner |.B.>.........>.....>..........>.....>......>...>#...........|
outer |>....C.........>....-...>..Y#..........A....>.....>...>.....|
  You ran into Ada's wave 2, from turn 7.

Turn 9: You faster, Ada faster, Bo faster, Cy lane
inner |...B-....C......>.....>..........>.....>......>#.-..........|
outer |...>..............>....>..-Y#.............A....>.....>...>..|

Turn 10: You hold, Ada faster, Bo faster, Cy faster
inner |.....B-.......C....>.....>..........>.....>...##...-........|
outer |>.....>..............>...-#Y.-................A...>.....>...|

Turn 11: You faster, Ada faster, Bo faster, Cy slower
inner |........B>........C...>.....>..........>.....>##......>.....|
outer |...>.....>..............>##.Y..-...................A.>.....>|

Turn 12: You faster, Ada lane, Bo faster, Cy brake
inner |...........B>.......C....>.....>..........>..##.-.......A>..|
outer |..>...>.....>...........###...Y...>.....................>...|

Turn 13: You faster, Ada brake, Bo faster, Cy hold
inner |>.............B>......C.....>.....>.........-##.#..........A|
outer |.....>...>.....>........###......Y...>.....................>|
  Ada braked, and started wave 3.

Turn 14: You faster, Ada faster, Bo faster, Cy faster
inner |..A>.............B>......C.....>.....>......###.#...........|
outer |..>.....>...>.....>.....##.-.........Y..>...................|
Lap 1 of 3. Squares driven: Ada 47, Bo 47, Cy 40, You 37
Your speed is 4. Next: faster 5, hold 4, lane blocked, slower 3, brake 2?

Time runs down the chart, and traffic to the right. Each wave is drawn in its
author's letter, from a capital where it began. A * is where it caught a racer.

 turn + inner lane ------------------------------------------------+ new waves
    1 |                                                            |
    4 |                                                B           | 1
    7 |                                               bb           |
   10 |                                             bbb            |
   13 |                                            bbb A           | 3
      +------------------------------------------------------------+

 turn + outer lane ------------------------------------------------+ new waves
    1 |                                                            |
    4 |                                                            |
    7 |                           *A                               | 2
   10 |                        aaa                                 |
   13 |                        aaa                                 |
      +------------------------------------------------------------+

 wave  began when   on turn  lane   turns  squares back  caught
    1  Bo braked          6  inner      9             4
    2  Ada braked         7  outer      8             4  You
    3  Ada braked        13  inner      2             0

Squares lost below speed 3:
 wave  began when      You    Ada     Bo     Cy
    1  Bo braked         0      0      1      0
    2  Ada braked        6      3      0      0
       You, no wave      6      0      0      0
       Ada, no wave      0      1      0      0
       Cy, no wave       0      0      2      7
       in all           12      4      3      7

You left the race after 14 turns.
Squares driven: Ada 47, Bo 47, Cy 40, You 37
Your moves: fhhfflfffhffff
