import ./road { Move }

test "four racers start a quarter lap apart, among sixteen commuters" (seed: u64) {
  cars = starting_road(seed).cars
  expect cars.size == 20
  expect cars[..4].map(racer => racer.square) == [0, 15, 30, 45]
}

test "a seed repeats its road, and another seed gives another" {
  expect starting_road(1).cars == starting_road(1).cars
  expect starting_road(1).cars != starting_road(2).cars
}

test "traffic never slows if the racers stay in lane and off the brakes" (
  seed: u64,
  hurries: List<[Bool; 4]>,
) {
  var road = starting_road(seed)
  for hurry in hurries {
    var moves = [Move.hold; 4]
    for racer, is_hurrying in hurry {
      if is_hurrying { moves[racer] = :faster }
    }

    road = road.after(moves)
    expect road.cars.all(each => each.speed >= 3)
  }
}

test "one tap of the brakes leaves a jam that's still there three laps later" (seed: u64) {
  var road = starting_road(seed).after([:brake, :hold, :hold, :hold])
  for _ in 0..60 {
    road = road.after([:faster; 4])
    expect road.cars.any(each => each.speed == 0)
  }
}
