The Jam Comes Around, seed 3
You (Y) race Ada (A), Bo (B) and Cy (C) around a ring of 60 squares a lap.
Each of you counts laps from your own starting square. Traffic runs to the
right, and wraps around. A commuter is > cruising at 3, - slow or # stopped.
Commuters stop dead behind brake lights, and wait two turns to restart.
They move before you do. Nobody crashes: a car that's short of room goes as
far as it can, and that's its new speed.

  f, faster   speed up by 1, to at most 5 (an empty line does this too)
  h, hold     keep your speed
  l, lane     keep your speed and change lane, if the square beside is empty
  s, slower   ease off by 1
  b, brake    slow by 2, and show brake lights to the next car within 8 squares
  fflf        make several moves in a row
  look bff    forecast the traffic after those moves, without making them
  chart       trace the waves so far
  back 3      take back that many turns, or one if there's no number
  back to 12  go back to the start of that turn
  help, quit

The prompt says how many squares each move would probably take you.

inner |Y.....>.....>.....>....>......B....>.......>....>......>....|
outer |....>...>......A.....>......>.....>.....>....C......>...>...|
Lap 1 of 3. Squares driven: You 0, Ada 0, Bo 0, Cy 0
Your speed is 3. Next: faster 4, hold 3, lane 3, slower 2, brake 1?

Turn 1: You hold, Ada brake, Bo faster, Cy faster
inner |...Y.....>.....>.....>....>.......B...>.......>....>......>.|
outer |.......>#.......A.......>......>.....>.....>.....C.....>...>|
  Ada braked, and started wave 1.

Turn 2: You brake, Ada faster, Bo faster, Cy hold
inner |....Y.......>.....>.....>....>.........B.>.......>....>...#.|
outer |..>....##.........A........>......>.....>.....>......C....>.|
  You braked, and started wave 2.

Turn 3: You slower, Ada faster, Bo faster, Cy faster
inner |....Y..........>.....>.....>....>..........B>.......>....>#.|
outer |.>...>.##............A........>......>.....>.....>........C.|

Turn 4: You faster, Ada hold, Bo faster, Cy faster
inner |.....Y............>.....>.....>....>..........B>.......>.##.|
outer |...C>.-#.-..............A........>......>.....>.....>.......|

Turn 5: You faster, Ada faster, Bo faster, Cy lane
inner |....C..Y.............>.....>.....>....>..........B>.....-#.-|
outer |.....-##...-................A.......>......>.....>.....>....|
  Cy ran into your wave 2, from turn 2.

Turn 6: You lane (blocked), Ada faster, Bo faster, Cy faster
inner |.-....C..Y..............>.....>.....>....>..........B>..##..|
outer |.....###......>..................A.....>......>.....>.....>.|

Turn 7: You faster, Ada faster, Bo faster, Cy faster
inner |....>...C...Y..............>.....>.....>....>.........B-##..|
outer |.>...##.-........>....................A...>......>.....>....|
  Bo ran into your wave 2, from turn 2.
Lap 1 of 3. Squares driven: Bo 24, Ada 23, Cy 23, You 12
Your speed is 3. Next: faster 4, hold 3, lane 3, slower 2, brake 1?

Time runs down the chart, and traffic to the right. Each wave is drawn in its
author's letter, from a capital where it began. A * is where it caught a racer.

 turn + inner lane ------------------------------------------------+ new waves
    1 |                                                          Y | 2
    4 |    *                                                   yyy |
    7 |                                                      * yy  |
      +------------------------------------------------------------+

 turn + outer lane ------------------------------------------------+ new waves
    1 |       aA                                                   | 1
    4 |     aaa                                                    |
    7 |     aa                                                     |
      +------------------------------------------------------------+

 wave  began when   on turn  lane   turns  squares back  caught
    1  Ada braked         1  outer      7             3
    2  You braked         2  inner      6             2  Bo, Cy

Squares lost below speed 3:
 wave  began when      You    Ada     Bo     Cy
    1  Ada braked        0      3      0      0
    2  You braked        9      0      1      4
       in all            9      3      1      4

You left the race after 7 turns.
Squares driven: Bo 24, Ada 23, Cy 23, You 12
Your moves: hbsfflf
