import ./helpers { inner, outer }

expect inner(10).gap_to(inner(11)) == 0
expect inner(58).gap_to(inner(1)) == 2

test "room ends at the nearest car in the same lane" {
  cars = [inner(5), inner(57), outer(58), inner(2), inner(56)]
  expect inner(57).room(cars) == 4
  expect outer(58).room(cars) == 59
}

test "only a car on the same square of the other lane is beside" {
  expect inner(7).has_car_beside([inner(7), outer(7)])
  expect not inner(7).has_car_beside([inner(7), outer(6), outer(8)])
}

test "a car drives around the end of the ring, as far as it has room" {
  expect inner(58).driven(4, 4) == Car { lane: :inner, square: 2, speed: 4 }
  expect inner(58).driven(4, 2) == Car { lane: :inner, square: 0, speed: 2, is_held: true }
}
