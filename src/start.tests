import ./helpers { inner, outer }
import ./road { Move }

test "four racers start a quarter lap apart, among sixteen commuters" (seed: u64) {
  cars = starting_road(seed).cars
  expect cars.size == 20
  expect cars[..4].map(racer => racer.square) == [0, 15, 30, 45]
}

test "a seed repeats its road, and another seed gives another" {
  expect starting_road(1).cars == starting_road(1).cars
  expect starting_road(1).cars != starting_road(2).cars
}

test "traffic never slows if the racers stay in lane and off the brakes" (
  seed: u64,
  count: CommuterCount,
  hurries: List<[Bool; 4]>,
) {
  var road = starting_road(seed, count)
  for hurry in hurries {
    var moves = [Move.hold; 4]
    for racer, is_hurrying in hurry {
      if is_hurrying { moves[racer] = :faster }
    }

    road = road.after(moves)
    expect road.cars.all(each => each.speed >= 3)
  }
}

test "one tap of the brakes leaves a jam that's still there three laps later" (seed: u64) {
  var road = starting_road(seed).after([:brake, :hold, :hold, :hold])
  for _ in 0..60 {
    road = road.after([:faster; 4])
    expect road.cars.any(each => each.speed == 0)
  }
}

test "sixteen commuters start three squares apart in alternate lanes, each nudged in turn" (
  seed: u64,
) {
  var rng = random.new(seed), cars: List<Car> = [inner(0), outer(15), inner(30), outer(45)]
  for square in 0..60 by 3 {
    if square % 15 == 0 { continue }
    nudged = square + rng.between(-1, 1)
    cars.push(if square % 2 == 0 { inner(nudged) } else { outer(nudged) })
  }

  expect starting_road(seed).cars == cars and starting_road(seed, 16).cars == cars
}

// Deals the commuters and spaces them evenly, as NOTES.md says, and reads them off the road.
fn places(count: Int) -> List<Car> {
  racers = [inner(0), outer(15), inner(30), outer(45)]
  var hands = [0; 4], unsorted = List<Car>(), cars = List<Car>()
  for n in 0..count { hands[n % 4] += 1 }
  for racer, k in hands {
    for j in 1..=k { unsorted.push(moved(racers[racer], 30 * j / (k + 1))) }
  }

  for square in 0..60 {
    for each in [inner(square), outer(square)] {
      if unsorted.has(each) { cars.push(each) }
    }
  }

  cars
}

fn moved(from: Car, squares: Int) -> Car {
  Car { ..from, square: (from.square + squares).floor_mod(60) }
}

expect places(0) == [] and places(1) == [inner(15)]
expect places(9).filter(each => each.lane == :inner).map(each => each.square) == [7, 15, 22, 40, 50]

// Gives each commuter just the nudge that it draws, however close that brings them.
fn as_drawn(seed: u64, count: Int) -> Road {
  var rng = random.new(seed), cars: List<Car> = [inner(0), outer(15), inner(30), outer(45)]
  for place in places(count) { cars.push(moved(place, rng.between(-1, 1))) }
  Road.of(cars) else panic("no two places are within two squares")
}

fn slows_by_itself(road: Road) -> Bool { road.after([:hold; 4]).cars.any(each => each.speed < 3) }

test "the nudges stand as drawn, unless the traffic would slow by itself" (seed: u64) {
  for count in 0..=24 {
    (road, drawn) = (starting_road(seed, count), as_drawn(seed, count))
    expect not slows_by_itself(road)
    if count <= 16 or not slows_by_itself(drawn) { expect road == drawn }
  }
}

test "a commuter gives up its nudge only to leave the one behind it room to cruise" (seed: u64) {
  for count in 0..=24 {
    (cars, drawn) = (starting_road(seed, count).cars, as_drawn(seed, count).cars)
    expect cars.size == 4 + count and cars[..4] == drawn[..4]
    for i, place in places(count) {
      own = cars[4 + i]
      expect [-1, 0, 1].any(nudge => own == moved(place, nudge))
      if own == drawn[4 + i] { continue }
      expect [1, 2].any(squares => own == moved(drawn[4 + i], squares))
      expect cars[4..].has(moved(own, -4))
    }
  }
}

fn inner_squares(road: Road) -> List<Int> {
  road.cars.filter(each => each.lane == :inner).map(each => Int(each.square)).sorted()
}

test "a rush hour that would jam by itself is opened up" {
  expect slows_by_itself(as_drawn(7, 24))
  expect inner_squares(as_drawn(7, 24)) == [0, 3, 9, 13, 16, 21, 25, 30, 35, 38, 42, 46, 50, 56]
  expect inner_squares(starting_road(7, 24))
    == [0, 3, 9, 13, 17, 21, 25, 30, 35, 39, 43, 47, 51, 56]
}
