// Checks when a wave starts, whom it catches and how far back it goes. blame.tests checks its
// author.
import ./blame_model { Replay, brought, held_up_by, inherited, replay, shown, shows_move }
import ./helpers { charges_of, inner, outer, random_races, road_of, solo, traced }
import ./road { Move }
import ./start { starting_road }

test "one tap starts one wave, which outlives it and comes around to everybody in its lane" {
  (_, waves) = traced(starting_road(1), [[:brake, :faster, :faster, :faster]], 29)
  [wave] = waves else panic("there's one wave")
  expect wave.cause == Cause { author: 0, act: :braking, turn: 1, lane: :inner }
  expect wave.first_turn() == 1 and wave.last_turn() == 30
  expect wave.catches.map(each => each.racer)[..2] == [2, 0]
}

test "parking is dawdling, and is one wave however long it lasts" {
  (_, waves) = traced(starting_road(1), List.filled(20, [Move.slower, :faster, :faster, :faster]))
  expect waves.map(wave => wave.cause)
    == [Cause { author: 0, act: :dawdling, turn: 1, lane: :inner }]
}

test "a brake that nobody sees starts no wave" {
  start = road_of([inner(0), inner(30), outer(0), outer(30), outer(45)])
  expect traced(start, [[:brake, :hold, :hold, :hold]], 10).1 == []
}

test "every stopped commuter is in just one wave, whose author did what it says" (
  seed: u32,
  calm: u8,
) {
  for (history, waves) in random_races(seed, calm) {
    var stopped = List<(Int, Int, Int)>()
    for i, turn in history.turns {
      for each in turn.road.cars[4..] {
        if each.speed == 0 { stopped.push((i + 1, Int(each.lane), each.square)) }
      }
    }

    var charted = List<(Int, Int, Int)>()
    for wave in waves {
      cause = wave.cause
      for spot in wave.stops { charted.push((spot.turn, Int(cause.lane), spot.square)) }

      turn = history.turns[cause.turn - 1]
      expect cause.turn <= wave.first_turn() and turn.road.cars[cause.author].lane == cause.lane
      expect match cause.act {
        :braking => turn.moves[cause.author] == :brake
        :cutting_in => history.road_at(cause.turn - 1).cars[cause.author].lane != cause.lane
        :dawdling => turn.road.cars[cause.author].speed < 3
      }
    }

    expect charted.sorted() == stopped.sorted()
  }
}

test "a racer who is held up before any commuter stops is caught once it's a wave" {
  // Ada parks. The player is stuck behind her for some turns before the commuter arrives.
  start = road_of([inner(16), inner(20), outer(0), outer(30), inner(0)])
  (_, waves) = traced(start, List.filled(20, [Move.faster, :slower, :hold, :hold]))
  [wave] = waves else panic("there's one wave")
  expect wave.catches == [Catch { racer: 0, spot: Spot { turn: wave.first_turn(), square: 22 } }]
}

test "a racer who is held up by a car that's in no wave isn't caught" {
  // The player cuts in between a commuter and Ada, who is cruising.
  start = road_of([outer(10), inner(11), outer(30), outer(45), inner(9)])
  (_, waves) = traced(start, [[:lane, :hold, :hold, :hold]])
  expect waves.map(wave => (wave.cause.author, wave.catches.size)) == [(0, 0)]
}

test "a racer who brakes as it slams into a queue is blamed for its lights, and is caught once" {
  // Ada's brake stops a commuter at 21. The player comes up at speed 5, with another 8 squares
  // back.
  start = road_of([inner(13, 5), inner(25), outer(40), outer(50), inner(21), inner(7)])
  (history, waves) = traced(start, [[:hold, :brake, :hold, :hold], solo(:brake)], 1)
  expect history.now().cars[5].square == 10
  expect waves.map(wave => wave.cause.author) == [1, 0]
  expect waves[0].catches == [Catch { racer: 0, spot: Spot { turn: 2, square: 20 } }]
}

// A catch counts once, until the racer is back at 3, takes on another wave, or does something new
// to be blamed for while that wave isn't holding it.
fn ends_catch(race: Replay, turn: Int, racer: Int, wave: Cause) -> Bool {
  step = race[turn - 1][racer]
  takes_on_another = inherited(race, turn, racer) is some(other) and other != wave
  does_something_new = step.act is not none and brought(race, turn, racer) == step.act
  step.speed >= 3
    or takes_on_another
    or (does_something_new and held_up_by(race, turn, racer) != wave)
}

test "a wave's catches are the times that one of its cars held up a racer" (seed: u32, calm: u8) {
  for (history, waves) in random_races(seed, calm) {
    race = replay(history)
    for wave in waves {
      var expected = List<Catch>(), is_counted = [false; 4]
      for turn in wave.first_turn()..=race.size {
        for racer in 0..4 {
          step = race[turn - 1][racer]
          if held_up_by(race, turn, racer) == wave.cause and not is_counted[racer] {
            expected.push(Catch { racer, spot: Spot { turn, square: step.square } })
            is_counted[racer] = true
          }

          if ends_catch(race, turn, racer, wave.cause) { is_counted[racer] = false }
        }
      }

      expect wave.catches == expected
    }
  }
}

test "a wave doesn't catch a racer again who has only been trying to get clear of it" (
  seed: u32,
  calm: u8,
) {
  for (history, waves) in random_races(seed, calm) {
    charges = charges_of(history)
    for racer in 0..4 {
      // The racer has one charge for each turn in which it was slow. List those of its `faster`s.
      own = charges.filter(each => each.racer == racer)
      var speeding_up = List<Cause?>(), losses = 0
      for turn in history.turns {
        is_slow = turn.road.cars[racer].speed < 3
        speeding_up.push(
          if is_slow and turn.moves[racer] == :faster { own[losses].cause } else { none }
        )
        if is_slow { losses += 1 }
      }

      for wave in waves {
        turns = wave.catches.filter(each => each.racer == racer).map(each => each.spot.turn)
        for i in 1..turns.size {
          expect not speeding_up[turns[i - 1]..turns[i] - 1].all(cause => cause == wave.cause)
        }
      }
    }
  }
}

test "a wave travels back one square in three turns, even past a whole lap" {
  // The racers leave the inner lane to the commuters once one of them has cut in and out.
  commuters = List.filled_by(10, n => inner(6 * n))
  start = road_of([outer(1), outer(15), outer(30), outer(45)] + commuters)
  (_, waves) = traced(start, [[:lane, :hold, :hold, :hold], [:lane, :hold, :hold, :hold]], 238)
  expect waves.map(wave => wave.cause.act) == [:cutting_in]

  // By turn 240, 79 cars have left the front of the queue, and 4 are standing in it.
  expect waves[0].reach() == 82
}

test "a jam that its author starts again farther on hasn't traveled backward" {
  // The player stops a commuter, crawls two thirds of a lap, and stops it again.
  start = road_of([inner(10), outer(0), outer(20), outer(40), inner(6)])
  moves = List.filled(4, Move.slower)
    + List.filled(2, Move.faster)
    + List.filled(19, Move.hold)
    + List.filled(8, Move.slower)
  (_, waves) = traced(start, moves.map(move => solo(move)))
  [wave] = waves else panic("there's one wave")
  expect wave.stops[0].square == 12 and wave.stops.last()?.square == 54
  expect wave.reach() == 0
}

// These two count the squares from an act to a car, by the route that `shown` and `blamed` take.
fn shown_place(race: Replay, turn: Int, car: Int) -> Int {
  step = race[turn - 1][car]
  if car < 4 and step.is_queueing and shown(race, turn, step.ahead) is not none {
    return shown_place(race, turn, step.ahead) - step.squares_to_ahead
  }

  if shows_move(step) { return 0 }
  blamed_place(race, turn - 1, car) + step.speed
}

fn blamed_place(race: Replay, turn: Int, car: Int) -> Int {
  step = race[turn - 1][car]
  if car < 4 and step.ahead >= 4 and inherited(race, turn, car) is not none {
    blamed_place(race, turn, step.ahead) - step.squares_to_ahead
  } else if inherited(race, turn, car) is not none {
    shown_place(race, turn, step.ahead) - step.squares_to_ahead
  } else if brought(race, turn, car)?.turn == turn {
    0
  } else {
    blamed_place(race, turn - 1, car) + step.speed
  }
}

test "a wave's reach is how far behind its first stop it has stopped a commuter" (
  seed: u32,
  calm: u8,
) {
  for (history, waves) in random_races(seed, calm) {
    race = replay(history)
    for wave in waves {
      places = wave.stops.map(spot => {
        car = history.road_at(spot.turn).cars
          .find_where(each => each.lane == wave.cause.lane and each.square == spot.square)
        blamed_place(race, spot.turn, car else panic("a stop is where a car stood"))
      })

      expect wave.reach() == places.map(place => places[0] - place).max()
    }
  }
}
