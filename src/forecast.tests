import ./helpers { inner, outer, solo_road }

test "a racer's habit is to speed up, and to pull out from behind a slower car" {
  expect habit(solo_road(inner(0), [inner(9)]), 0) == :faster
  expect habit(solo_road(inner(0), [inner(1)]), 0) == :lane
  expect habit(solo_road(inner(0), [inner(1), outer(0)]), 0) == :faster
  expect habit(solo_road(inner(0), [inner(1), outer(1)]), 0) == :faster
}

test "a forecast follows the plan, and then the habit" {
  future = forecast(solo_road(inner(0), []), 0, [:brake, :hold], 4)
  expect future.turns.map(turn => turn.road.cars[0].speed) == [1, 1, 2, 3]
}
