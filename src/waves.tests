import random
import ./helpers { inner, outer, road_of }
import ./road { Moves }
import ./start { starting_road }
import ./timeline { Timeline }

// Plays these turns, and then `more` in which every racer speeds up.
fn traced(start: Road, turns: [Moves], more: Size = 0) -> (Timeline, List<Wave>) {
  var history = Timeline(start), tracer = Tracer(start)
  for i, moves in turns + List.filled(more, [Move.faster; 4]) {
    history.play(moves)
    tracer.follow(history.road_at(i), history.turns[i])
  }

  (history, tracer.waves)
}

// Draws a long run of moves. The higher `calm` is, the more of them just speed up.
fn random_turns(seed: u32, calm: u8) -> List<Moves> {
  var rng = random.new(seed), turns = List.filled(80, [Move.faster; 4])
  for edit moves in turns {
    for edit move in moves {
      if rng.below(1 + calm % 8) == 0 { move = Move.all[rng.below(5)] }
    }
  }

  turns
}

test "one tap starts one wave, which outlives it and comes around to everybody in its lane" {
  (_, waves) = traced(starting_road(1), [[:brake, :faster, :faster, :faster]], 29)
  [wave] = waves else panic("there's one wave")
  expect wave.cause == Cause { author: 0, act: :braking, turn: 1, lane: :inner }
  expect wave.first_turn() == 1 and wave.last_turn() == 30
  expect wave.catches.map(each => each.racer)[..2] == [2, 0]
}

test "a wave travels back one square in three turns, even past a whole lap" {
  // The racers leave the inner lane to the commuters once one of them has cut in and out.
  commuters = List.filled_by(10, n => inner(6 * n))
  start = road_of([outer(1), outer(15), outer(30), outer(45)] + commuters)
  (_, waves) = traced(start, [[:lane, :hold, :hold, :hold], [:lane, :hold, :hold, :hold]], 238)
  expect waves.map(wave => wave.cause.act) == [:cutting_in]

  // By turn 240, 79 cars have left the front of the queue, and 4 are standing in it.
  expect waves[0].reach() == 82
}

test "parking is dawdling, and is one wave however long it lasts" {
  (_, waves) = traced(starting_road(1), List.filled(20, [Move.slower, :faster, :faster, :faster]))
  expect waves.map(wave => wave.cause)
    == [Cause { author: 0, act: :dawdling, turn: 1, lane: :inner }]
}

test "a brake that nobody sees starts no wave" {
  start = road_of([inner(0), inner(30), outer(0), outer(30), outer(45)])
  expect traced(start, [[:brake, :hold, :hold, :hold]], 10).1 == []
}

test "a racer who cuts into the back of a queue doesn't take over its wave" {
  start = road_of([inner(20), outer(11), outer(30), outer(45), inner(16), inner(10), inner(4)])
  turns: List<Moves> = [[:brake, :hold, :hold, :hold], [:faster, :lane, :hold, :hold]]
  (history, waves) = traced(start, turns, 8)
  expect history.turns[1].road.cars[5].speed == 0
  expect waves.map(wave => wave.cause.author) == [0]
}

test "every stopped commuter is in just one wave, whose author did what it says" (
  seed: u32,
  calm: u8,
) {
  (history, waves) = traced(starting_road(seed), random_turns(seed, calm))
  var stopped = List<(Int, Int, Int)>()
  for i, turn in history.turns {
    for each in turn.road.cars[4..] {
      if each.speed == 0 { stopped.push((i + 1, Int(each.lane), each.square)) }
    }
  }

  var charted = List<(Int, Int, Int)>()
  for wave in waves {
    cause = wave.cause
    for spot in wave.stops { charted.push((spot.turn, Int(cause.lane), spot.square)) }

    turn = history.turns[cause.turn - 1]
    expect cause.turn <= wave.first_turn() and turn.road.cars[cause.author].lane == cause.lane
    expect match cause.act {
      :braking => turn.moves[cause.author] == :brake
      :cutting_in => history.road_at(cause.turn - 1).cars[cause.author].lane != cause.lane
      :dawdling => turn.road.cars[cause.author].speed < 3
    }
  }

  expect charted.sorted() == stopped.sorted()
}

test "a racer who only ever speeds up is never blamed" (seed: u32, calm: u8, innocent: Racer) {
  var turns = random_turns(seed, calm)
  for edit moves in turns { moves[innocent] = :faster }
  expect traced(starting_road(seed), turns).1.all(wave => wave.cause.author != innocent)
}
