The Jam Comes Around, seed 2
You (Y) race Ada (A), Bo (B) and Cy (C) around a ring of 60 squares a lap.
Each of you counts laps from your own starting square. Traffic runs to the
right, and wraps around. A commuter is > cruising at 3, - slow or # stopped.
Commuters stop dead behind brake lights, and wait two turns to restart.
They move before you do. Nobody crashes: a car that's short of room goes as
far as it can, and that's its new speed.

  f, faster   speed up by 1, to at most 5 (an empty line does this too)
  h, hold     keep your speed
  l, lane     keep your speed and change lane, if the square beside is empty
  s, slower   ease off by 1
  b, brake    slow by 2, and show brake lights to the next car within 8 squares
  fflf        make several moves in a row
  look bff    forecast the traffic after those moves, without making them
  chart       trace the waves so far
  back 3      take back that many turns, or one if there's no number
  back to 12  go back to the start of that turn
  help, quit

The prompt says how many squares each move would probably take you.

inner |Y......>.....>.....>....>.....B......>....>......>.....>....|
outer |..>.....>......A....>.....>......>......>....C......>...>...|
Lap 1 of 3. Squares driven: You 0, Ada 0, Bo 0, Cy 0
Your speed is 3. Next: faster 4, hold 3, lane 3, slower 2, brake 1?

Turn 1: You brake, Ada lane, Bo faster, Cy lane
inner |.Y........>...-...A...>....>......B.....>...-...C...>..#....|
outer |.....>.....>...........>.....>......>......>...........>...>|
  You braked, and started wave 1.

Turn 2: You faster, Ada faster, Bo faster, Cy lane
inner |...Y.........>..-.....A..>....>........B...>...>......-#....|
outer |..>.....>.....>...........>.....>......>......>....C......>.|

Turn 3: You faster, Ada faster, Bo faster, Cy faster
inner |......Y........-...>.......A>....>..........B.>...>...##....|
outer |.>...>.....>.....>...........>.....>......>......>.....C....|
Lap 1 of 3. Squares driven: Bo 14, Ada 12, Cy 10, You 6
Your speed is 3. Next: faster 4, hold 3, lane 3, slower 2, brake 1?

Turn 4: You faster, Ada lane, Bo faster, Cy hold
inner |..........Y.......>...>........>....>...........B>...>#.-...|
outer |....>...>.....>.....>..........A>.....>......>......>......C|
Lap 1 of 3. Squares driven: Bo 18, Ada 16, Cy 14, You 10
Your speed is 4. Next: faster 5, hold 4, lane 4, slower 3, brake 2?
That isn't a move or a command. Try f, h, l, s, b or help.
Lap 1 of 3. Squares driven: Bo 18, Ada 16, Cy 14, You 10
Your speed is 4. Next: faster 5, hold 4, lane 4, slower 3, brake 2?
That isn't a move or a command. Try f, h, l, s, b or help.
Lap 1 of 3. Squares driven: Bo 18, Ada 16, Cy 14, You 10
Your speed is 4. Next: faster 5, hold 4, lane 4, slower 3, brake 2?
You (Y) race Ada (A), Bo (B) and Cy (C) around a ring of 60 squares a lap.
Each of you counts laps from your own starting square. Traffic runs to the
right, and wraps around. A commuter is > cruising at 3, - slow or # stopped.
Commuters stop dead behind brake lights, and wait two turns to restart.
They move before you do. Nobody crashes: a car that's short of room goes as
far as it can, and that's its new speed.

  f, faster   speed up by 1, to at most 5 (an empty line does this too)
  h, hold     keep your speed
  l, lane     keep your speed and change lane, if the square beside is empty
  s, slower   ease off by 1
  b, brake    slow by 2, and show brake lights to the next car within 8 squares
  fflf        make several moves in a row
  look bff    forecast the traffic after those moves, without making them
  chart       trace the waves so far
  back 3      take back that many turns, or one if there's no number
  back to 12  go back to the start of that turn
  help, quit

The prompt says how many squares each move would probably take you.
Lap 1 of 3. Squares driven: Bo 18, Ada 16, Cy 14, You 10
Your speed is 4. Next: faster 5, hold 4, lane 4, slower 3, brake 2?

Turn 5: You lane, Ada faster, Bo lane, Cy brake
inner |.....................>...>........>....>............>##...-.|
outer |.C.....>.-....Y..>.....>..........A>.....>.....-...B#.......|
  Cy braked, and started wave 2.
Lap 1 of 3. Squares driven: Bo 21, Ada 19, Cy 16, You 14
Your speed is 4. Next: faster 5, hold 4, lane 4, slower 3, brake 2?

Time runs down the chart, and traffic to the right. Each wave is drawn in its
author's letter, from a capital where it began. A * is where it caught a racer.

 turn + inner lane ------------------------------------------------+ new waves
    1 |                                                      yY    | 1
    4 |                                                     yy     |
      +------------------------------------------------------------+

 turn + outer lane ------------------------------------------------+ new waves
    1 |                                                            |
    4 |                                                    C       | 2
      +------------------------------------------------------------+

 wave  began when   on turn  lane   turns  squares back  caught
    1  You braked         1  inner      5             2
    2  Cy braked          5  outer      1             0

Squares lost below speed 3:
 wave  began when      You    Ada     Bo     Cy
    1  You braked        3      0      0      0
    2  Cy braked         0      0      0      1
       in all            3      0      0      1

You left the race after 5 turns.
Squares driven: Bo 21, Ada 19, Cy 16, You 14
Your moves: bfffl
