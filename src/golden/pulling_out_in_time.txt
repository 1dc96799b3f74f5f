The Jam Comes Around, seed 2
You (Y) race Ada (A), Bo (B) and Cy (C) around a ring of 60 squares a lap.
Each of you counts laps from your own starting square. Traffic runs to the
right, and wraps around. A commuter is > cruising at 3, - slow or # stopped.
Commuters stop dead behind brake lights, and wait two turns to restart.
They move before you do. Nobody crashes: a car that's short of room goes as
far as it can, and that's its new speed.

  f, faster   speed up by 1, to at most 5 (an empty line does this too)
  h, hold     keep your speed
  l, lane     keep your speed and change lane, if the square beside is empty
  s, slower   ease off by 1
  b, brake    slow by 2, and show brake lights to the next car within 8 squares
  fflf        make several moves in a row
  look bff    forecast the traffic after those moves, without making them
  chart       trace the waves so far
  back 3      take back that many turns, or one if there's no number
  back to 12  go back to the start of that turn
  help, quit

The prompt says how many squares each move would probably take you.

inner |Y......>.....>.....>....>.....B......>....>......>.....>....|
outer |..>.....>......A....>.....>......>......>....C......>...>...|
Lap 1 of 3. Squares driven: You 0, Ada 0, Bo 0, Cy 0
Your speed is 3. Next: faster 4, hold 3, lane 3, slower 2, brake 1?

Turn 1: You faster, Ada lane, Bo faster, Cy lane
inner |....Y.....>...-...A...>....>......B.....>...-...C...>.....>.|
outer |.....>.....>...........>.....>......>......>...........>...>|

Turn 2: You faster, Ada brake, Bo faster, Cy faster
inner |.>.......Y...>#....A.....>....>........B...>...>....C..>....|
outer |..>.....>.....>...........>.....>......>......>...........>.|
  Ada braked, and started wave 1.

Turn 3: You faster, Ada faster, Bo faster, Cy hold
inner |....>.......Y##......A......>....>..........B.>...>.....C.>.|
outer |.>...>.....>.....>...........>.....>......>......>..........|

Turn 4: You faster, Ada faster, Bo lane, Cy faster
inner |C>.....>....Y##.........A......>....>............>...>......|
outer |....>...>.....>.....>...........>.....>....-.....B..>.......|
  You ran into Ada's wave 1, from turn 2.

Turn 5: You faster, Ada faster, Bo faster, Cy lane
inner |....>.....>.Y#.-............A.....>....>............>...>...|
outer |....C..>...>.....>.....>...........>.....>...-........B>....|

Turn 6: You lane, Ada faster, Bo lane, Cy faster
inner |.......>....-#...-...............A...>....>..........-....B>|
outer |.........C>#Y.......>.....>...........>.....>...>.........>.|
  You cut in, and started wave 2.

Turn 7: You faster, Ada faster, Bo faster, Cy lane
inner |.B>.....-..C##......>.................A.>....>.........-....|
outer |.>........##.Y.........>.....>...........>.....>...>........|
  Cy ran into Ada's wave 1, from turn 2.
Lap 1 of 3. Squares driven: Bo 31, Cy 26, Ada 23, You 13
Your speed is 1. Next: faster 2, hold 1, lane blocked, slower 0, brake 0?

Time runs down the chart, and traffic to the right. Each wave is drawn in its
author's letter, from a capital where it began. A * is where it caught a racer.

 turn + inner lane ------------------------------------------------+ new waves
    1 |             aA                                             | 1
    4 |            *aa                                             |
    7 |           *aa                                              |
      +------------------------------------------------------------+

 turn + outer lane ------------------------------------------------+ new waves
    1 |                                                            |
    4 |           Y                                                | 2
    7 |          yy                                                |
      +------------------------------------------------------------+

 wave  began when   on turn  lane   turns  squares back  caught
    1  Ada braked         2  inner      6             2  You, Cy
    2  You cut in         6  outer      2             1

Squares lost below speed 3:
 wave  began when      You    Ada     Bo     Cy
    1  Ada braked       11      3      0      1
       in all           11      3      0      1
Lap 1 of 3. Squares driven: Bo 31, Cy 26, Ada 23, You 13
Your speed is 1. Next: faster 2, hold 1, lane blocked, slower 0, brake 0?

Back to the start of turn 4.
inner |....>.......Y##......A......>....>..........B.>...>.....C.>.|
outer |.>...>.....>.....>...........>.....>......>......>..........|
Lap 1 of 3. Squares driven: Bo 14, You 12, Cy 11, Ada 6
Your speed is 3. Next: faster 0, hold 0, lane 3, slower 0, brake 0?

Turn 4: You lane, Ada faster, Bo lane, Cy faster
inner |C>.....>.....##.........A......>....>............>...>......|
outer |....>...>..#...Y....>...........>.....>....-.....B..>.......|
  You cut in, and started wave 2.
Lap 1 of 3. Squares driven: Bo 19, You 15, Cy 15, Ada 9
Your speed is 3. Next: faster 4, hold 3, lane 3, slower 2, brake 1?

Back to the start of turn 4.
inner |....>.......Y##......A......>....>..........B.>...>.....C.>.|
outer |.>...>.....>.....>...........>.....>......>......>..........|
Lap 1 of 3. Squares driven: Bo 14, You 12, Cy 11, Ada 6
Your speed is 3. Next: faster 0, hold 0, lane 3, slower 0, brake 0?

~ Forecast. The moves that you didn't give are only guesses.
~
~ Turn 4: You lane, Ada faster, Bo lane, Cy lane
~ inner |.>.....>.....##.........A......>....>............>...>......|
~ outer |C...>...>..#...Y....>...........>.....>....-.....B..>.......|
~   You cut in, and started wave 2.
~
~ Turn 5: You faster, Ada faster, Bo faster, Cy faster
~ inner |....>.....>..#.-............A.....>....>............>...>...|
~ outer |.....C.>..-#.......Y...>...........>.....>...-........B>....|
~
~ Turn 6: You faster, Ada faster, Bo lane, Cy lane
~ inner |....#.....C.-#...-...............A...>....>..........-....B>|
~ outer |.........-##............Y.>...........>.....>...>.........>.|
~   Cy cut in, and started wave 3.
~
~ Turn 7: You lane, Ada faster, Bo faster, Cy faster
~ inner |.B>.#......C##......>........Y........A.>....>.........-....|
~ outer |.>.......##.-................>...........>.....>...>........|
~   Cy ran into Ada's wave 1, from turn 2.
~
~ Turn 8: You faster, Ada lane, Bo faster, Cy lane
~ inner |..B-#.......#.-........>..........Y........>....>.........>.|
~ outer |....>....##.C.-.................>..........A>.....>...>.....|
~   Bo ran into Cy's wave 3, from turn 6.
~
~ Later:
~   Turn 11: Bo ran into your wave 2, from turn 4.
~   Turn 14: You ran into Cy's wave 3, from turn 6.
~   Turn 16: Ada cut in, and started wave 4.
~   Turn 17: Bo cut in, and started wave 5.
~   Turn 18: Bo cut in, and started wave 6.
~   Turn 19: You ran into your own wave 2, from turn 4.
~   Turn 24: Bo ran into Cy's wave 3, from turn 6.
~   Turn 25: Cy ran into your wave 2, from turn 4.
~   Turn 27: Ada ran into Cy's wave 3, from turn 6.
~   Turn 28: Bo ran into your wave 2, from turn 4.
~
~ Squares driven by turn 28: Ada 101, Bo 92, You 89, Cy 78

Lap 1 of 3. Squares driven: Bo 14, You 12, Cy 11, Ada 6
Your speed is 3. Next: faster 0, hold 0, lane 3, slower 0, brake 0?

Turn 4: You lane, Ada faster, Bo lane, Cy faster
inner |C>.....>.....##.........A......>....>............>...>......|
outer |....>...>..#...Y....>...........>.....>....-.....B..>.......|
  You cut in, and started wave 2.

Turn 5: You faster, Ada faster, Bo faster, Cy lane
inner |....>.....>..#.-............A.....>....>............>...>...|
outer |....C..>..-#.......Y...>...........>.....>...-........B>....|
Lap 1 of 3. Squares driven: Bo 24, You 19, Cy 19, Ada 13
Your speed is 4. Next: faster 5, hold 4, lane 4, slower 3, brake 2?

Time runs down the chart, and traffic to the right. Each wave is drawn in its
author's letter, from a capital where it began. A * is where it caught a racer.

 turn + inner lane ------------------------------------------------+ new waves
    1 |             aA                                             | 1
    4 |             aa                                             |
      +------------------------------------------------------------+

 turn + outer lane ------------------------------------------------+ new waves
    1 |                                                            |
    4 |           Y                                                | 2
      +------------------------------------------------------------+

 wave  began when   on turn  lane   turns  squares back  caught
    1  Ada braked         2  inner      4             1
    2  You cut in         4  outer      2             0

Squares lost below speed 3:
 wave  began when      You    Ada     Bo     Cy
    1  Ada braked        0      3      0      0
       in all            0      3      0      0

You left the race after 5 turns.
Squares driven: Bo 24, You 19, Cy 19, Ada 13
Turns taken back: 5
Your moves: ffflf
