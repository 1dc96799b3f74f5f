import random
import ./car { Lane }
import ./helpers { FewMoves, inner, outer, random_turns, road_of, solo_road }
import ./start { CommuterCount, starting_road }

test "on an open road, a driver speeds up" {
  expect choose(Race(solo_road(inner(0), []), 3), 0) == :faster
}

test "a driver steers around a stopped car before it has to slow down" {
  var race = Race(road_of([inner(0, 5), inner(13, 0), outer(58, 0), outer(59, 0)]), 3)
  for _ in 0..4 { race.play([choose(race, 0), :hold, :hold, :hold]) }
  expect race.distances[0] == 20
}

test "spite counts against the best rival, and not the others" {
  race = Race(road_of([inner(0, 5), outer(0, 1), inner(30, 2), outer(30, 3)]), 3)
  var future = Timeline(race.road())
  future.play([:hold; 4])
  expect prospects(race, 1, future) == 10 * 1
  expect prospects(race, 3, future) == 10 * 3 - 7 * 5
}

// On these roads, a rival who went only by its forecasts would stop beside the player's queue for
// good.
test "the rivals finish even if the player parks" {
  var race = Race(starting_road(each(22, 50, 80)), 3)
  while not race.has_finished() {
    expect race.turn() < 150
    race.play(with_rivals(race, :brake))
  }
}

type StoppingMove = Move where it is :hold | :slower | :brake

// The player stops for good in its lane, and then makes these moves over and over.
fn expect_rival_to_finish(take race: Race, stay: [StoppingMove; 3]) {
  while not race.has_finished() {
    expect race.turn() < 150
    is_moving = race.road().cars[player].speed > 0
    race.play(with_rivals(race, if is_moving { :brake } else { stay[race.turn() % 3] }))
  }

  expect not race.has_won(player)
}

test "if the player stops for good in one lane, a rival finishes" (
  seed: u32,
  count: CommuterCount,
  opening: FewMoves,
  stay: [StoppingMove; 3],
) {
  var race = Race(starting_road(seed, count), 2)
  for move in opening { race.play(with_rivals(race, move)) }
  expect_rival_to_finish(race, stay)
}

// The rivals and some of the commuters stand behind the player, nose to tail and in any order. The
// other commuters cruise in the other lane.
fn queue_behind_player(seed: u32, count: CommuterCount) -> Road {
  var rng = random.new(seed)
  queued = rng.between(max(count - 12, 0), min(count, 12))
  var squares = List.filled_by(3 + queued, n => 29 - n)
  rng.shuffle(edit squares)
  cruising = rng.sample(List.filled_by(15, n => outer(4 * n)), count - queued)
  road_of([inner(30, 0)] + squares.map(square => inner(square, 0)) + cruising)
}

test "one finishes even if they're all in the queue behind the player" (
  seed: u32,
  count: CommuterCount,
  stay: [StoppingMove; 3],
) {
  expect_rival_to_finish(Race(queue_behind_player(seed, count), 1), stay)
}

// The player holds still for this many turns, with Ada at its bumper, and Bo and Cy out of the way.
fn standing_race(turns: Int, commuters: [Car] = []) -> Race {
  cars: List<Car> = [inner(30, 0), inner(29, 0), outer(40, 0), outer(50, 0)]
  var race = Race(road_of(cars + commuters), 3)
  for _ in 0..turns { race.play([:hold; 4]) }
  race
}

test "the player is parked after five turns of driving no square" {
  turns = each(0..8)
  expect is_player_parked(standing_race(turns)) == (turns >= 5)
}

test "changing lane at a standstill is still parking, but driving one square ends it" {
  var race = standing_race(5)
  race.play([:lane, :hold, :hold, :hold])
  expect is_player_parked(race)

  race.play([:faster, :hold, :hold, :hold])
  for _ in 0..5 {
    expect not is_player_parked(race)
    race.play([:slower, :hold, :hold, :hold])
  }

  expect is_player_parked(race)
}

test "a turn that ends with a car right ahead doesn't count toward parking" {
  // The commuter moves off in turn 3.
  turns = each(0..10)
  expect is_player_parked(standing_race(turns, [inner(31, 0)])) == (turns >= 7)
}

test "a rival pulls out from behind a parked player" { expect choose(standing_race(5), 1) == :lane }

test "a rival who sees a win takes it, even in a parked player's queue" {
  // Ada drives round to one square short of the line, behind Bo. She guesses that he'll pull out.
  var race = Race(road_of([inner(31, 0), outer(30, 1), inner(30, 0), inner(10, 0)]), 1)
  for _ in 0..59 { race.play([:hold; 4]) }
  race.play([:hold, :lane, :hold, :hold])
  expect race.distances[1] == 59 and race.road().cars[1].speed == 0
  expect choose(race, 1) == :faster and choose(race, 2) == :lane
}

fn is_empty(road: Road, lane: Lane, square: Int) -> Bool {
  not road.cars.any(each => each.lane == lane and each.square == square % 60)
}

test "a stopped rival moves off or pulls out just when it has to, and otherwise goes by forecasts" (
  seed: u32,
  count: CommuterCount,
) {
  var race = Race(queue_behind_player(seed, count), 3), rng = random.new(seed), stood = 0
  for _ in 0..20 {
    road = race.road()
    for rival in 1..4 {
      Car { lane, square, speed, .. } = road.cars[rival]
      expected: Move = if speed == 0 and is_empty(road, lane, square + 1) {
        :faster
      } else if stood >= 5
          and lane == road.cars[player].lane
          and speed == 0
          and is_empty(road, lane.other, square)
          and is_empty(road, lane.other, square + 1) {
        :lane
      } else {
        best_forecast(race, rival)
      }

      expect choose(race, rival) == expected
    }

    // Everybody mostly stands still, so that the queue lasts.
    var moves = [Move.slower; 4]
    for edit move in moves {
      if rng.below(6) == 0 { move = Move.all[rng.below(5)] }
    }

    race.play(moves)
    own = race.road().cars[player]
    stood = if own.speed == 0 and is_empty(race.road(), own.lane, own.square + 1) {
      stood + 1
    } else {
      0
    }
  }
}

test "playing the traffic forward beats holding the pedal down" {
  var race = Race(starting_road(each(1, 2, 3)), 2)
  while not race.has_finished() { race.play(with_rivals(race, :faster)) }
  expect not race.has_won(player)
}

test "a leader who is three squares from the finish takes the win" {
  // Ada has driven 57 squares of a one-lap race, and the player 55. Both are at speed 3.
  var race = Race(road_of([inner(0, 1), outer(0), inner(30, 1), outer(30, 1)]), 1)
  for move in [Move.faster, :hold, :faster] { race.play([move, :hold, move, move]) }
  for _ in 0..16 { race.play([:hold; 4]) }
  expect race.distances == [55, 57, 55, 55]

  while not race.has_finished() { race.play([:faster, choose(race, 1), :hold, :hold]) }
  expect race.has_won(1)
}

// Plays the move in a copy of the race, with the others doing as a forecast would guess.
fn would_win(take race: Race, racer: Racer, move: Move) -> Bool {
  race.play(assumed_moves(race.road(), racer, move))
  race.has_won(racer)
}

test "a driver who can see a winning move makes one" (seed: u32, count: CommuterCount, calm: u8) {
  var race = Race(starting_road(seed, count), 1)
  for moves in random_turns(seed, calm) {
    if race.has_finished() { break }
    for racer in 0..racer_count {
      if Move.all.any(move => would_win(race, racer, move)) {
        expect would_win(race, racer, choose(race, racer))
      }
    }

    race.play(moves)
  }
}

// The racer has the inner lane to itself, and the others stay parked. It makes the opening moves,
// and then either chooses for itself or only speeds up.
fn turns_to_finish(racer: Racer, opening: [Move], is_choosing: Bool) -> Int {
  var cars: List<Car> = [outer(10, 0), outer(30, 0), outer(50, 0)]
  cars.insert(racer, inner(0))
  var race = Race(road_of(cars), 1)
  while not race.has_finished() {
    var moves = [Move.hold; 4]
    moves[racer] = opening.get(race.turn())
      else if is_choosing { choose(race, racer) } else { :faster }
    race.play(moves)
  }

  race.turn()
}

type MoveInLane = Move where it != :lane

test "on an open road, a driver with no spite finishes as soon as it can" (
  opening: [MoveInLane; 16],
) {
  for racer, driver in Driver.all {
    if driver.spite > 0 { continue }
    expect turns_to_finish(racer, opening, is_choosing: true)
      == turns_to_finish(racer, opening, is_choosing: false)
  }
}
