The Jam Comes Around, seed 3, 0 commuters
You (Y) race Ada (A), Bo (B) and Cy (C) around a ring of 60 squares a lap.
Each of you counts laps from your own starting square. Traffic runs to the
right, and wraps around. A commuter is > cruising at 3, - slow or # stopped.
Commuters stop dead behind brake lights, and wait two turns to restart.
They move before you do. Nobody crashes: a car that's short of room goes as
far as it can, and that's its new speed.

  f, faster   speed up by 1, to at most 5 (an empty line does this too)
  h, hold     keep your speed
  l, lane     keep your speed and change lane, if the square beside is empty
  s, slower   ease off by 1
  b, brake    slow by 2, and show brake lights to the next car within 8 squares
  fflf        make several moves in a row
  look bff    forecast the traffic after those moves, without making them
  chart       trace the waves so far
  back 3      take back that many turns, or one if there's no number
  back to 12  go back to the start of that turn
  help, quit

The prompt says how many squares each move would probably take you.

inner |Y.............................B.............................|
outer |...............A.............................C..............|

Turn 1: You faster, Ada faster, Bo faster, Cy faster
inner |....Y.............................B.........................|
outer |...................A.............................C..........|

Turn 2: You faster, Ada faster, Bo faster, Cy faster
inner |.........Y.............................B....................|
outer |........................A.............................C.....|

Turn 3: You faster, Ada faster, Bo faster, Cy faster
inner |..............Y.............................B...............|
outer |.............................A.............................C|

Turn 4: You faster, Ada faster, Bo faster, Cy faster
inner |...................Y.............................B..........|
outer |....C.............................A.........................|

Turn 5: You faster, Ada faster, Bo faster, Cy faster
inner |........................Y.............................B.....|
outer |.........C.............................A....................|

Turn 6: You faster, Ada faster, Bo faster, Cy faster
inner |.............................Y.............................B|
outer |..............C.............................A...............|

Turn 7: You faster, Ada faster, Bo faster, Cy faster
inner |....B.............................Y.........................|
outer |...................C.............................A..........|

Turn 8: You faster, Ada faster, Bo faster, Cy faster
inner |.........B.............................Y....................|
outer |........................C.............................A.....|

Turn 9: You faster, Ada faster, Bo faster, Cy faster
inner |..............B.............................Y...............|
outer |.............................C.............................A|

Turn 10: You faster, Ada faster, Bo faster, Cy faster
inner |...................B.............................Y..........|
outer |....A.............................C.........................|

Turn 11: You faster, Ada faster, Bo faster, Cy faster
inner |........................B.............................Y.....|
outer |.........A.............................C....................|

Turn 12: You faster, Ada faster, Bo faster, Cy faster
inner |.............................B.............................Y|
outer |..............A.............................C...............|

Turn 13: You faster, Ada faster, Bo faster, Cy faster
inner |....Y.............................B.........................|
outer |...................A.............................C..........|

Nobody has started a wave.

You and Ada and Bo and Cy tie for the win in 13 turns!
Squares driven: You 64, Ada 64, Bo 64, Cy 64
Your moves: fffffffffffff
