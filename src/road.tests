import ./helpers { inner, outer, road_of, solo, solo_road }

// Returns one car's speed in each turn, as racer 0 makes these moves.
fn speeds(start: Road, watched: Int, moves: [Move]) -> List<Int> {
  var road = start, seen = List<Int>()
  for move in moves {
    road = road.after(solo(move))
    seen.push(road.cars[watched].speed)
  }

  seen
}

test "a road needs four racers, and a square for each car" {
  expect Road.of([inner(0), inner(1), inner(2)]) is none
  expect Road.of([inner(0), inner(1), inner(2), inner(0)]) is none
  expect Road.of([inner(0), inner(1), inner(2), outer(0)]) is not none
}

expect Road.of([inner(0), inner(1), inner(2), inner(3), Car { ..outer(0), is_braking: true }])
  is none

test "a racer's speed stays between 0 and 5" {
  moves: List<Move> = [
    :faster,
    :faster,
    :faster,
    :hold,
    :slower,
    :brake,
    :slower,
    :brake,
    :slower,
    :faster,
  ]
  expect speeds(solo_road(inner(0), []), 0, moves) == [4, 5, 5, 5, 4, 2, 1, 0, 0, 1]
}

test "a racer closes up on a commuter, and then has to match its speed" {
  expect speeds(solo_road(inner(0, 5), [inner(4)]), 0, [:hold, :hold, :hold, :hold]) == [5, 4, 3, 3]
}

test "a racer can't count on another racer moving off" {
  road = road_of([inner(0), inner(2), outer(20), outer(40)]).after(solo(:hold))
  expect road.cars[0].square == 1 and road.cars[1].square == 5
}

test "a lane change keeps the speed, and needs an empty square" {
  expect solo_road(inner(9), [outer(10)]).after(solo(:lane)).cars[0]
    == Car { ..outer(12), is_held: true }
  expect solo_road(inner(9), [outer(9)]).after(solo(:lane)).cars[0] == inner(12)
}

test "racers who are side by side can't swap lanes" {
  road = road_of([inner(9), outer(9), inner(30), inner(40)]).after([:lane, :lane, :hold, :hold])
  expect road.cars[..2] == [inner(12), outer(12)]
}

test "cutting in slows the commuter behind to the room that's left" {
  room = each(0..=4)
  expect speeds(solo_road(outer(1 + room), [inner(0)]), 4, [:lane]) == [min(room, 3)]
}

test "brake lights stop a commuter dead, and it waits two turns to restart" {
  moves: List<Move> = [:brake, :faster, :faster, :faster, :faster, :faster, :faster]
  expect speeds(solo_road(inner(8), [inner(0)]), 4, moves) == [0, 0, 0, 1, 2, 3, 3]
}

test "brake lights don't show from far off, from the other lane or through a car" {
  expect speeds(solo_road(inner(9), [inner(0)]), 4, [:brake]) == [3]
  expect speeds(solo_road(outer(4), [inner(0)]), 4, [:brake]) == [3]
  expect speeds(solo_road(inner(8), [inner(0), inner(4)]), 4, [:brake]) == [3]
}

test "a commuter's wait begins only once it has room" {
  moves: List<Move> = [:hold, :hold, :faster, :faster, :faster, :faster]
  expect speeds(solo_road(inner(1, 0), [inner(0, 0)]), 4, moves) == [0, 0, 0, 0, 0, 1]
}
