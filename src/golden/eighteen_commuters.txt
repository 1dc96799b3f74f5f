The Jam Comes Around, seed 5, 18 commuters
You (Y) race Ada (A), Bo (B) and Cy (C) around a ring of 60 squares a lap.
Each of you counts laps from your own starting square. Traffic runs to the
right, and wraps around. A commuter is > cruising at 3, - slow or # stopped.
Commuters stop dead behind brake lights, and wait two turns to restart.
They move before you do. Nobody crashes: a car that's short of room goes as
far as it can, and that's its new speed.

  f, faster   speed up by 1, to at most 5 (an empty line does this too)
  h, hold     keep your speed
  l, lane     keep your speed and change lane, if the square beside is empty
  s, slower   ease off by 1
  b, brake    slow by 2, and show brake lights to the next car within 8 squares
  fflf        make several moves in a row
  look bff    forecast the traffic after those moves, without making them
  chart       trace the waves so far
  back 3      take back that many turns, or one if there's no number
  back to 12  go back to the start of that turn
  help, quit

The prompt says how many squares each move would probably take you.

inner |Y....>.....>...>.....>....>...B....>.......>....>......>....|
outer |..>......>.....A....>....>....>.....>...>....C......>.....>.|
Lap 1 of 1. Squares driven: You 0, Ada 0, Bo 0, Cy 0
Your speed is 3. Next: faster 4, hold 3, lane 3, slower 2, brake 1?

Turn 1: You brake, Ada faster, Bo faster, Cy faster
inner |.Y......>.....>...>.....>....>....B...>.......>....>...#....|
outer |.>...>......>......A...>....>....>.....>...>.....C.....>....|
  You braked, and started wave 1.

Turn 2: You faster, Ada lane, Bo faster, Cy faster
inner |...Y.......>.....>#....A...>....>......B.>.......>....>#....|
outer |....>...>......>..........>....>....>.....>...>.......C...>.|
  Ada cut in, and started wave 2.
Lap 1 of 1. Squares driven: Bo 9, Cy 9, Ada 8, You 3
Your speed is 2. Next: faster 3, hold 2, lane 2, slower 1, brake 0?

Time runs down the chart, and traffic to the right. Each wave is drawn in its
author's letter, from a capital where it began. A * is where it caught a racer.

 turn + inner lane ------------------------------------------------+ new waves
    1 |                  A                                    Y    | 2 1
      +------------------------------------------------------------+

There were no waves in the outer lane.

 wave  began when   on turn  lane   turns  squares back  caught
    1  You braked         1  inner      2             0
    2  Ada cut in         2  inner      1             0

Squares lost below speed 3:
 wave  began when      You    Ada     Bo     Cy
    1  You braked        3      0      0      0
       in all            3      0      0      0

You left the race after 2 turns.
Squares driven: Bo 9, Cy 9, Ada 8, You 3
Your moves: bf
