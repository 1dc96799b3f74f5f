// Checks whose move each slow car is put down to. Most of these read that from the waves' authors.
import ./blame_model { blamed, replay }
import ./car { Square }
import ./helpers { inner, outer, random_races, random_turns, road_of, solo, traced }
import ./start { starting_road }
import ./timeline { Timeline }
import ./waves { Spot }

test "a racer who cuts into the back of a queue doesn't take over its wave" {
  start = road_of([inner(20), outer(11), outer(30), outer(45), inner(16), inner(10), inner(4)])
  turns: List<Moves> = [[:brake, :hold, :hold, :hold], [:faster, :lane, :hold, :hold]]
  (history, waves) = traced(start, turns, 8)
  expect history.turns[1].road.cars[5].speed == 0
  expect waves.map(wave => wave.cause.author) == [0]
}

// Ada parks, and a commuter and then the player pull up behind her, with Bo parked alongside. The
// player then makes these moves as a second commuter arrives. Returns where that one stops, and the
// authors of the waves.
fn wait_in_queue(moves: [Move]) -> (Square, List<Racer>) {
  start =
    road_of([inner(12), inner(20), outer(21, 0), outer(30, 0), inner(16), inner(0), inner(50)])
  parking = List.filled(4, [Move.faster, :slower, :hold, :hold])
  (history, waves) = traced(start, parking + moves.map(move => solo(move)))
  expect history.turns[3..].all(turn => turn.road.cars[0].square == 21)
  expect history.now().cars[5].speed == 0
  (history.now().cars[5].square, waves.map(wave => wave.cause.author))
}

test "a racer isn't blamed for standing in a queue that it can't leave" {
  expect wait_in_queue(List.filled(12, each(Move.faster, :hold, :lane, :slower))) == (20, [1])
}

test "a racer in a queue is blamed for braking only if that stops a commuter short" {
  expect wait_in_queue(List.filled(12, Move.brake)) == (15, [1, 0])
  expect wait_in_queue([Move.brake] + List.filled(11, Move.hold)) == (20, [1])
}

test "a queue's wave passes through racers who stand nose to tail" {
  // Ada parks, and Bo, the player and a commuter pull up behind her. Bo brakes as the last arrives.
  start = road_of([inner(12), inner(20), inner(16), outer(30), inner(0)])
  var turns = List.filled(12, [Move.faster, :slower, :faster, :hold])
  turns[each(4..12)][2] = :brake
  (history, waves) = traced(start, turns)
  expect history.now().cars.map(each => each.square) == [21, 23, 22, 6, 20]
  expect waves.map(wave => wave.cause.author) == [1]
}

test "a queue's wave passes through all four racers" {
  // Cy is last in line, so he hides the others' brake lights.
  start = road_of([inner(12), inner(20), inner(16), inner(8), inner(55)])
  var turns = List.filled(12, [Move.faster, :slower, :faster, :faster])
  turns[each(4..12)][each(0, 2)] = :brake
  (history, waves) = traced(start, turns)
  expect history.now().cars[..4].map(each => each.square) == [21, 23, 22, 20]
  expect waves.map(wave => wave.cause.author) == [1]
}

test "a brake that stops a commuter is the braker's, even if a rival cuts in ahead of it" {
  start = road_of([inner(20, 4), outer(22), outer(40), outer(50), inner(14)])
  (_, waves) = traced(start, [[:brake, :lane, :hold, :hold]])
  expect waves.map(wave => wave.cause)
    == [Cause { author: 0, act: :braking, turn: 1, lane: :inner }]
}

test "a cut-in that stops a commuter isn't put down to a rival who brakes farther ahead" {
  start = road_of([outer(39), inner(42), outer(10), outer(20), inner(38)])
  (_, waves) = traced(start, [[:lane, :brake, :hold, :hold]])
  expect waves.map(wave => wave.cause)
    == [Cause { author: 0, act: :cutting_in, turn: 1, lane: :inner }]
}

test "a rival who never drops below cruising speed isn't blamed for a racer who cuts in behind" {
  // Ada brakes from 5 to 3. The player cuts in right behind her, and a commuter stops a turn later.
  start = road_of([outer(19), inner(20, 5), outer(40), outer(50), inner(16)])
  (_, waves) = traced(start, [[:lane, :brake, :hold, :hold]], 1)
  expect waves.map(wave => wave.cause)
    == [Cause { author: 0, act: :cutting_in, turn: 1, lane: :inner }]
}

test "a cut-in isn't put down to a rival ahead who only stops in the same turn" {
  // In the last turn, Ada cuts in ahead of a commuter, as Cy brakes with no room to do otherwise.
  racers: List<Car> = [inner(26), inner(7, 5), outer(7, 5), outer(13, 5)]
  start = road_of(racers + [inner(21), inner(17), outer(18), inner(12)])
  turns: List<Moves> = [
    [:lane, :hold, :hold, :slower],
    [:lane, :hold, :brake, :faster],
    [:brake, :lane, :brake, :lane],
    [:lane, :lane, :lane, :brake],
  ]

  (_, waves) = traced(start, turns)
  expect waves.last()?.cause == Cause { author: 1, act: :cutting_in, turn: 4, lane: :inner }
}

test "each stopped commuter is put down to the act that the model traces it to" (
  seed: u32,
  calm: u8,
) {
  for (history, waves) in random_races(seed, calm) {
    race = replay(history)
    for i, turn in race {
      for car, step in turn {
        if car < 4 or step.speed > 0 { continue }
        charted = waves.filter(
          wave => Int(wave.cause.lane) == step.lane
            and wave.stops.any(spot => spot.turn == i + 1 and spot.square == step.square)
        )
        expect charted.size == 1 and charted[0].cause == blamed(race, i + 1, car)
      }
    }
  }
}

test "a racer who only ever speeds up is never blamed" (seed: u32, calm: u8, innocent: Racer) {
  var turns = random_turns(seed, calm)
  for edit moves in turns { moves[innocent] = :faster }
  expect traced(starting_road(seed), turns).1.all(wave => wave.cause.author != innocent)
}

// Replays a turn with one racer speeding up in place of its move.
fn without_move(history: Timeline, turn: Size, racer: Racer) -> Road {
  var moves = copy history.turns[turn - 1].moves
  moves[racer] = :faster
  history.road_at(turn - 1).after(moves)
}

fn traffic(road: Road) -> List<(Lane, Square, Int)> {
  road.cars.map(each => (each.lane, each.square, Int(each.waited)))
}

test "nobody is blamed for a move that left the traffic just as speeding up would have" (
  seed: u32,
  calm: u8,
) {
  for (history, waves) in random_races(seed, calm) {
    for wave in waves {
      Cause { author, turn, .. } = wave.cause
      expect traffic(without_move(history, turn, author)) != traffic(history.road_at(turn))
    }
  }
}

fn slow_traffic(road: Road) -> List<(Lane, Square, Int)> {
  road.cars.filter(each => each.speed < 3).map(each => (each.lane, each.square, Int(each.waited)))
}

test "nobody is blamed for braking or dawdling that slowed no car below 3" (seed: u32, calm: u8) {
  for (history, waves) in random_races(seed, calm) {
    for wave in waves {
      Cause { author, act, turn, .. } = wave.cause
      if act == :cutting_in { continue }
      expect slow_traffic(without_move(history, turn, author))
        != slow_traffic(history.road_at(turn))
    }
  }
}

test "a brake or a dawdle is blamed at once only for a car that it made a difference to" (
  seed: u32,
  calm: u8,
) {
  for (history, _) in random_races(seed, calm) {
    var blame = Blame(history.start)
    for turn in history.turns {
      held_up_by = blame.follow(turn)
      for i, now in turn.road.cars {
        for cause in [blame.cause_of(i), held_up_by.get(i) else none].filter_map(each => each) {
          if cause.turn < blame.turn or cause.act == :cutting_in or cause.author == i { continue }
          expect without_move(history, cause.turn, cause.author).cars[i] != now
        }
      }
    }
  }
}

// Returns what each car is put down to after one more turn, and what held each racer up in it.
fn causes_after(take blame: Blame, moves: Moves) -> (List<Cause?>, List<Cause?>) {
  held_up_by = blame.follow(Turn { moves, road: blame.road.after(moves) })
  (List.filled_by(blame.road.cars.size, i => blame.cause_of(i)), held_up_by)
}

test "a move that leaves the traffic as speeding up would have shifts no blame" (
  seed: u32,
  calm: u8,
) {
  for (history, _) in random_races(seed, calm) {
    var blame = Blame(history.start)
    for turn in history.turns {
      for racer in 0..4 {
        var moves = copy turn.moves
        moves[racer] = :faster
        if moves == turn.moves or traffic(blame.road.after(moves)) != traffic(turn.road) {
          continue
        }

        expect causes_after(blame, moves) == causes_after(blame, turn.moves)
      }

      _ = blame.follow(turn)
    }
  }
}

// Says whether a racer has just changed lane, and ended up right behind a car that was standing
// still and hasn't moved off.
fn has_joined_queue(history: Timeline, turn: Size, racer: Racer) -> Bool {
  (before, now) = (history.road_at(turn - 1).cars, history.road_at(turn).cars)
  own = now[racer]
  ahead = now.find_where(each => each.lane == own.lane and own.gap_to(each) == 0) else return false
  own.lane != before[racer].lane and before[ahead].speed == 0 and now[ahead].speed == 0
}

test "a commuter who would have driven on but for a racer's move is in that move's wave" (
  seed: u32,
  calm: u8,
) {
  for (history, waves) in random_races(seed, calm) {
    for turn in 1..=history.turns.size {
      (before, now) = (history.road_at(turn - 1).cars, history.road_at(turn).cars)
      for racer in 0..4 {
        if has_joined_queue(history, turn, racer) { continue }
        for i, spared in without_move(history, turn, racer).cars {
          is_stopped = i >= 4 and before[i].speed > 0 and now[i].speed == 0 and spared.speed > 0

          // A racer who leaves the lane may uncover another's brake lights, and isn't to blame.
          if not is_stopped or now[racer].lane != now[i].lane { continue }
          spot = Spot { turn, square: now[i].square }
          charted = waves.filter(wave => wave.cause.lane == now[i].lane and wave.stops.has(spot))
          expect charted.map(wave => (wave.cause.author, wave.cause.turn)) == [(racer, turn)]
        }
      }
    }
  }
}
