// Compares the road with a plain model, which paints the cars on a grid and moves them one square
// at a time.
import random
import ./car { Car, Lane, Speed }
import ./road { Move, Road }

data ModelCar { lane: Int, square: Int, speed: Int, waited: Int = 0 }

// Returns the number of the car on each square of each lane.
fn painted(cars: [ModelCar]) -> Map<(Int, Int), Int> {
  var grid = Map<(Int, Int), Int>()
  for number, car in cars {
    expect not grid.has((car.lane, car.square))
    grid[(car.lane, car.square)] = number
  }

  grid
}

fn creep(edit car: ModelCar, wanted: Int, grid: Map<(Int, Int), Int>) {
  car.speed = 0
  while car.speed < wanted and not grid.has((car.lane, (car.square + 1) % 60)) {
    car.square = (car.square + 1) % 60
    car.speed += 1
  }
}

fn play_model_turn(edit cars: List<ModelCar>, moves: [Move]) {
  before = painted(cars)
  for racer, move in moves {
    edit car = cars[racer]
    if move == :lane and not before.has((1 - car.lane, car.square)) { car.lane = 1 - car.lane }
  }

  steered = painted(cars)
  for number in 4..cars.size {
    edit car = cars[number]
    in_view =
      [1, 2, 3, 4, 5, 6, 7, 8].filter_map(n => steered.get((car.lane, (car.square + n) % 60)))
    if in_view.first() is some(ahead) and ahead < 4 and moves[ahead] == :brake {
      car.speed = 0
      car.waited = 0
    } else if car.speed == 0
        and car.waited < 2
        and not steered.has((car.lane, (car.square + 1) % 60)) {
      car.waited += 1
    } else {
      car.waited = 0
      creep(edit car, min(car.speed + 1, 3), steered)
    }
  }

  commuted = painted(cars)
  for racer, move in moves {
    edit car = cars[racer]
    creep(
      edit car,
      match move {
        :faster => min(car.speed + 1, 5)
        :hold | :lane => car.speed
        :slower => car.speed - 1
        :brake => car.speed - 2
      },
      commuted,
    )
  }
}

fn as_model(car: Car) -> ModelCar {
  ModelCar { lane: Int(car.lane), square: car.square, speed: car.speed, waited: car.waited }
}

type CarCount = Int where 4 <= it <= 120

test "the road agrees with the model, from nearly empty to full" (
  seed: u16,
  count: CarCount,
  turns: List<[Move; 4]>,
) {
  var rng = random.new(seed), cars = List<Car>()
  for place in rng.sample(List.filled_by(120, n => n), count) {
    lane: Lane = if place < 60 { :inner } else { :outer }
    speed: Speed = rng.below(if cars.size < 4 { 6 } else { 4 })
    cars.push(Car { lane, square: place % 60, speed })
  }

  var model = cars.map(as_model), road = Road.of(cars) else panic("the places are different")
  for moves in turns {
    road = road.after(moves)
    play_model_turn(edit model, moves)
    expect road.cars.map(as_model) == model
  }
}
