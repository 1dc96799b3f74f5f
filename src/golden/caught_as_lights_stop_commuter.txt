The Jam Comes Around, seed 5
You (Y) race Ada (A), Bo (B) and Cy (C) around a ring of 60 squares a lap.
Each of you counts laps from your own starting square. Traffic runs to the
right, and wraps around. A commuter is > cruising at 3, - slow or # stopped.
Commuters stop dead behind brake lights, and wait two turns to restart.
They move before you do. Nobody crashes: a car that's short of room goes as
far as it can, and that's its new speed.

  f, faster   speed up by 1, to at most 5 (an empty line does this too)
  h, hold     keep your speed
  l, lane     keep your speed and change lane, if the square beside is empty
  s, slower   ease off by 1
  b, brake    slow by 2, and show brake lights to the next car within 8 squares
  fflf        make several moves in a row
  look bff    forecast the traffic after those moves, without making them
  chart       trace the waves so far
  back 3      take back that many turns, or one if there's no number
  back to 12  go back to the start of that turn
  help, quit

The prompt says how many squares each move would probably take you.

inner |Y.....>......>....>.....>.....B.....>....>......>.....>.....|
outer |..>......>.....A......>.....>....>......>....C......>.....>.|
Lap 1 of 3. Squares driven: You 0, Ada 0, Bo 0, Cy 0
Your speed is 3. Next: faster 4, hold 3, lane 3, slower 2, brake 1?

Turn 1: You brake, Ada hold, Bo faster, Cy faster
inner |.Y.......>......>....>.....>......B....>....>......>..#.....|
outer |.>...>......>.....A......>.....>....>......>.....C.....>....|
  You braked, and started wave 1.

Turn 2: You faster, Ada faster, Bo faster, Cy faster
inner |...Y........>......>....>.....>........B..>....>.....-#.....|
outer |....>...>......>......A.....>.....>....>......>.......C...>.|

Turn 3: You lane, Ada slower, Bo faster, Cy brake
inner |...............>......>....>.....>..........B>....>..##.....|
outer |.>...Y.>...>......>......A.....>.....>....>...#..........C..|
  Cy braked, and started wave 2.

Turn 4: You faster, Ada hold, Bo faster, Cy faster
inner |..................>......>....>.....>..........B>...-#.-....|
outer |.C..>...Y.>...>......>......A.....>.....>....>#.............|

Turn 5: You brake, Ada brake, Bo lane, Cy faster
inner |.....................>......>....>.....>...........>##...-..|
outer |...C#....Y...>...>...#.......A.......>.....>.##...B.........|
  Ada braked, and started wave 3.
  You braked, and started wave 4.
  Cy ran into your wave 4, from turn 5.
Lap 1 of 3. Squares driven: Bo 20, Cy 18, Ada 14, You 9
Your speed is 1. Next: faster 2, hold 1, lane 1, slower 0, brake 0?

Time runs down the chart, and traffic to the right. Each wave is drawn in its
author's letter, from a capital where it began. A * is where it caught a racer.

 turn + inner lane ------------------------------------------------+ new waves
    1 |                                                     yY     | 1
    4 |                                                    yy      |
      +------------------------------------------------------------+

 turn + outer lane ------------------------------------------------+ new waves
    1 |                                              C             | 2
    4 |   *Y                A                       cc             | 4 3
      +------------------------------------------------------------+

 wave  began when   on turn  lane   turns  squares back  caught
    1  You braked         1  inner      5             2
    2  Cy braked          3  outer      3             1
    3  Ada braked         5  outer      1             0
    4  You braked         5  outer      1             0  Cy

Squares lost below speed 3:
 wave  began when      You    Ada     Bo     Cy
    1  You braked        3      0      0      0
    3  Ada braked        0      2      0      0
    4  You braked        2      0      0      1
       You, no wave      1      0      0      0
       in all            6      2      0      1

You left the race after 5 turns.
Squares driven: Bo 20, Cy 18, Ada 14, You 9
Your moves: bflfb
