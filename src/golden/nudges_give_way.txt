The Jam Comes Around, seed 7, 24 commuters
You (Y) race Ada (A), Bo (B) and Cy (C) around a ring of 60 squares a lap.
Each of you counts laps from your own starting square. Traffic runs to the
right, and wraps around. A commuter is > cruising at 3, - slow or # stopped.
Commuters stop dead behind brake lights, and wait two turns to restart.
They move before you do. Nobody crashes: a car that's short of room goes as
far as it can, and that's its new speed.

  f, faster   speed up by 1, to at most 5 (an empty line does this too)
  h, hold     keep your speed
  l, lane     keep your speed and change lane, if the square beside is empty
  s, slower   ease off by 1
  b, brake    slow by 2, and show brake lights to the next car within 8 squares
  fflf        make several moves in a row
  look bff    forecast the traffic after those moves, without making them
  chart       trace the waves so far
  back 3      take back that many turns, or one if there's no number
  back to 12  go back to the start of that turn
  help, quit

The prompt says how many squares each move would probably take you.

inner |Y..>.....>...>...>...>...>....B....>...>...>...>...>....>...|
outer |...>...>...>...A..>...>.....>....>...>...>...C..>....>...>..|
Lap 1 of 3. Squares driven: You 0, Ada 0, Bo 0, Cy 0
Your speed is 3. Next: faster 4, hold 3, lane 3, slower 2, brake 1?

Turn 1: You hold, Ada slower, Bo faster, Cy lane
inner |...Y..>.....>...>...>...>...>.....B...>...>.-...C.>...>....>|
outer |>.....>...>...>..A...>...>.....>....>...>...>......>....>...|

Turn 2: You hold, Ada faster, Bo hold, Cy faster
inner |..>...Y..>.....>...>...>...>...>......B..>.-..-.....C>...>..|
outer |...>.....>...>..-...A...>...>.....>....>...>...>......>....>|

Turn 3: You hold, Ada faster, Bo faster, Cy lane
inner |>....>...Y..>.....>...>...>...>...>......B-..-...>......>...|
outer |..>...>.....>..-...>....A..>...>.....>....>...>...>.....C>..|
Lap 1 of 3. Squares driven: Bo 11, Cy 11, You 9, Ada 9
Your speed is 3. Next: faster 4, hold 3, lane 3, slower 2, brake 1?

Nobody has started a wave.

Squares lost below speed 3:
 wave  began when      You    Ada     Bo     Cy
       Ada, no wave      0      1      0      0
       in all            0      1      0      0

You left the race after 3 turns.
Squares driven: Bo 11, Cy 11, You 9, Ada 9
Your moves: hhh
