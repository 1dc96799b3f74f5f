The Jam Comes Around, seed 7
You (Y) race Ada (A), Bo (B) and Cy (C) around a ring of 60 squares a lap.
Each of you counts laps from your own starting square. Traffic runs to the
right, and wraps around. A commuter is > cruising at 3, - slow or # stopped.
Commuters stop dead behind brake lights, and wait two turns to restart.
They move before you do. Nobody crashes: a car that's short of room goes as
far as it can, and that's its new speed.

  f, faster   speed up by 1, to at most 5 (an empty line does this too)
  h, hold     keep your speed
  l, lane     keep your speed and change lane, if the square beside is empty
  s, slower   ease off by 1
  b, brake    slow by 2, and show brake lights to the next car within 8 squares
  fflf        make several moves in a row
  look bff    forecast the traffic after those moves, without making them
  chart       trace the waves so far
  back 3      take back that many turns, or one if there's no number
  back to 12  go back to the start of that turn
  help, quit

The prompt says how many squares each move would probably take you.

inner |Y....>.......>.....>...>......B....>.......>.....>....>.....|
outer |....>.....>....A......>...>......>.....>.....C......>....>..|
Lap 1 of 1. Squares driven: You 0, Ada 0, Bo 0, Cy 0
Your speed is 3. Next: faster 4, hold 3, lane 3, slower 2, brake 1?

~ Forecast. The moves that you didn't give are only guesses.
~
~ Turn 1: You brake, Ada faster, Bo faster, Cy faster
~ inner |.Y......>.......>.....>...>.......B...>.......>.....>.#.....|
~ outer |>......>.....>.....A.....>...>......>.....>......C.....>....|
~   You braked, and started wave 1.
~
~ Turn 2: You faster, Ada faster, Bo faster, Cy faster
~ inner |...Y.......>.......>.....>...>.........B.>.......>...-#.....|
~ outer |...>......>.....>.......A...>...>......>.....>........C...>.|
~
~ Turn 3: You faster, Ada faster, Bo faster, Cy faster
~ inner |......Y.......>.......>.....>...>..........B>.......>##.....|
~ outer |.>....>......>.....>.........A.>...>......>.....>..........C|
~
~ Turn 4: You lane (blocked), Ada lane, Bo lane, Cy lane
~ inner |....C....Y.......>.......>..#.....A>...........>....##.-....|
~ outer |....>....>......>.....>...........>...>...#....B...>........|
~   Ada cut in, and started wave 2.
~   Bo cut in, and started wave 3.
~
~ Turn 5: You faster, Ada faster, Bo faster, Cy faster
~ inner |........C....Y......>......-#........A>...........>.##...-..|
~ outer |.......>....>......>.....>...........>...>#.........B.>.....|
~
~ Turn 6: You faster, Ada faster, Bo faster, Cy lane
~ inner |>.................Y....>...##...........A>.........-##......|
~ outer |.......#....C..>......>.....>...........>##.............B>..|
~   Cy cut in, and started wave 4.
~
~ Turn 7: You faster, Ada faster, Bo lane, Cy faster
~ inner |B..>...................Y..>#.-.............A>......##.-.....|
~ outer |>......#.........C>......>.....>........##.-................|
~
~ Later:
~   Turn 9: Ada cut in, and started wave 5.
~   Turn 9: Cy cut in, and started wave 6.
~   Turn 11: Bo cut in, and started wave 7.
~   Turn 12: Cy ran into Bo's wave 3, from turn 4.
~   Turn 15: Bo cut in, and started wave 8.
~
~ Squares driven by turn 15: Ada 63, Bo 63, Cy 58, You 52

Lap 1 of 1. Squares driven: You 0, Ada 0, Bo 0, Cy 0
Your speed is 3. Next: faster 4, hold 3, lane 3, slower 2, brake 1?

Nobody has started a wave.

You left the race after 0 turns.
Squares driven: You 0, Ada 0, Bo 0, Cy 0
