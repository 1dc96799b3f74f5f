The Jam Comes Around, seed 1, 0 commuters
You (Y) race Ada (A), Bo (B) and Cy (C) around a ring of 60 squares a lap.
Each of you counts laps from your own starting square. Traffic runs to the
right, and wraps around. A commuter is > cruising at 3, - slow or # stopped.
Commuters stop dead behind brake lights, and wait two turns to restart.
They move before you do. Nobody crashes: a car that's short of room goes as
far as it can, and that's its new speed.

  f, faster   speed up by 1, to at most 5 (an empty line does this too)
  h, hold     keep your speed
  l, lane     keep your speed and change lane, if the square beside is empty
  s, slower   ease off by 1
  b, brake    slow by 2, and show brake lights to the next car within 8 squares
  fflf        make several moves in a row
  look bff    forecast the traffic after those moves, without making them
  chart       trace the waves so far
  back 3      take back that many turns, or one if there's no number
  back to 12  go back to the start of that turn
  help, quit

The prompt says how many squares each move would probably take you.

inner |Y.............................B.............................|
outer |...............A.............................C..............|
Lap 1 of 3. Squares driven: You 0, Ada 0, Bo 0, Cy 0
Your speed is 3. Next: faster 4, hold 3, lane 3, slower 2, brake 1?

Turn 1: You slower, Ada faster, Bo faster, Cy faster
inner |..Y...............................B.........................|
outer |...................A.............................C..........|

Turn 2: You slower, Ada faster, Bo faster, Cy faster
inner |...Y...................................B....................|
outer |........................A.............................C.....|

Turn 3: You slower, Ada faster, Bo faster, Cy faster
inner |...Y........................................B...............|
outer |.............................A.............................C|

Turn 4: You lane, Ada faster, Bo faster, Cy faster
inner |.................................................B..........|
outer |..CY..............................A.........................|

Turn 5: You lane, Ada faster, Bo faster, Cy lane
inner |..CY..................................................B.....|
outer |.......................................A....................|

Turn 6: You hold, Ada faster, Bo faster, Cy faster
inner |..CY.......................................................B|
outer |............................................A...............|

Turn 7: You hold, Ada faster, Bo faster, Cy lane
inner |..BY........................................................|
outer |..C..............................................A..........|

Turn 8: You hold, Ada faster, Bo faster, Cy faster
inner |..BY........................................................|
outer |...C..................................................A.....|

Turn 9: You hold, Ada faster, Bo faster, Cy faster
inner |..BY........................................................|
outer |.....C.....................................................A|

Turn 10: You hold, Ada lane, Bo lane, Cy faster
inner |..AY........................................................|
outer |..B.....C...................................................|

Turn 11: You hold, Ada faster, Bo faster, Cy faster
inner |..AY........................................................|
outer |...B........C...............................................|

Turn 12: You hold, Ada faster, Bo faster, Cy faster
inner |..AY........................................................|
outer |.....B...........C..........................................|

Turn 13: You hold, Ada lane, Bo faster, Cy faster
inner |...Y........................................................|
outer |..A.....B.............C.....................................|

Turn 14: You hold, Ada faster, Bo faster, Cy faster
inner |...Y........................................................|
outer |...A........B..............C................................|

Turn 15: You hold, Ada faster, Bo faster, Cy faster
inner |...Y........................................................|
outer |.....A...........B..............C...........................|

Turn 16: You hold, Ada faster, Bo faster, Cy faster
inner |...Y........................................................|
outer |........A.............B..............C......................|

Turn 17: You hold, Ada faster, Bo faster, Cy faster
inner |...Y........................................................|
outer |............A..............B..............C.................|

Turn 18: You hold, Ada faster, Bo faster, Cy faster
inner |...Y........................................................|
outer |.................A..............B..............C............|

Turn 19: You hold, Ada faster, Bo faster, Cy faster
inner |...Y........................................................|
outer |......................A..............B..............C.......|

Turn 20: You hold, Ada faster, Bo faster, Cy faster
inner |...Y........................................................|
outer |...........................A..............B..............C..|

Turn 21: You hold, Ada faster, Bo faster, Cy faster
inner |...Y........................................................|
outer |..C.............................A..............B............|

Turn 22: You hold, Ada faster, Bo faster, Cy faster
inner |...Y........................................................|
outer |.......C.............................A..............B.......|

Turn 23: You hold, Ada faster, Bo faster, Cy faster
inner |...Y........................................................|
outer |............C.............................A..............B..|

Turn 24: You hold, Ada faster, Bo faster, Cy faster
inner |...Y........................................................|
outer |..B..............C.............................A............|

Turn 25: You hold, Ada faster, Bo faster, Cy faster
inner |...Y........................................................|
outer |.......B..............C.............................A.......|

Turn 26: You hold, Ada faster, Bo faster, Cy faster
inner |...Y........................................................|
outer |............B..............C.............................A..|

Turn 27: You hold, Ada faster, Bo faster, Cy faster
inner |...Y........................................................|
outer |..A..............B..............C...........................|

Turn 28: You hold, Ada faster, Bo faster, Cy faster
inner |...Y........................................................|
outer |.......A..............B..............C......................|

Turn 29: You hold, Ada faster, Bo faster, Cy faster
inner |...Y........................................................|
outer |............A..............B..............C.................|

Turn 30: You hold, Ada faster, Bo faster, Cy faster
inner |...Y........................................................|
outer |.................A..............B..............C............|

Turn 31: You hold, Ada faster, Bo faster, Cy faster
inner |...Y........................................................|
outer |......................A..............B..............C.......|

Turn 32: You hold, Ada faster, Bo faster, Cy faster
inner |...Y........................................................|
outer |...........................A..............B..............C..|

Turn 33: You hold, Ada faster, Bo faster, Cy faster
inner |...Y........................................................|
outer |..C.............................A..............B............|

Turn 34: You hold, Ada faster, Bo faster, Cy faster
inner |...Y........................................................|
outer |.......C.............................A..............B.......|

Turn 35: You hold, Ada faster, Bo faster, Cy faster
inner |...Y........................................................|
outer |............C.............................A..............B..|

Turn 36: You hold, Ada faster, Bo faster, Cy faster
inner |...Y........................................................|
outer |..B..............C.............................A............|

Turn 37: You hold, Ada faster, Bo faster, Cy faster
inner |...Y........................................................|
outer |.......B..............C.............................A.......|

Turn 38: You hold, Ada faster, Bo faster, Cy faster
inner |...Y........................................................|
outer |............B..............C.............................A..|

Turn 39: You hold, Ada faster, Bo faster, Cy faster
inner |...Y........................................................|
outer |..A..............B..............C...........................|

Turn 40: You hold, Ada faster, Bo faster, Cy faster
inner |...Y........................................................|
outer |.......A..............B..............C......................|

Turn 41: You hold, Ada faster, Bo faster, Cy faster
inner |...Y........................................................|
outer |............A..............B..............C.................|

Turn 42: You hold, Ada faster, Bo faster, Cy faster
inner |...Y........................................................|
outer |.................A..............B..............C............|

Nobody has started a wave.

Squares lost below speed 3:
 wave  began when      You    Ada     Bo     Cy
       You, no wave    123     12     12     12
       in all          123     12     12     12

Ada and Bo and Cy tie for the win in 42 turns!
Squares driven: Ada 182, Bo 182, Cy 182, You 3
Your moves: sssllhhhhhhhhhhhhhhhhhhhhhhhhhhhhhhhhhhhhh
Type back to try again. Any other line leaves.
