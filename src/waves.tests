import ./blame_model { Replay, brought, held_up_by, inherited, replay, shown, shows_move }
import ./car { Car, Lane }
import ./helpers { inner, outer, random_races, random_turns, road_of, solo, traced }
import ./road { Move, Moves }
import ./start { starting_road }
import ./timeline { Timeline }

test "one tap starts one wave, which outlives it and comes around to everybody in its lane" {
  (_, waves) = traced(starting_road(1), [[:brake, :faster, :faster, :faster]], 29)
  [wave] = waves else panic("there's one wave")
  expect wave.cause == Cause { author: 0, act: :braking, turn: 1, lane: :inner }
  expect wave.first_turn() == 1 and wave.last_turn() == 30
  expect wave.catches.map(each => each.racer)[..2] == [2, 0]
}

test "a wave travels back one square in three turns, even past a whole lap" {
  // The racers leave the inner lane to the commuters once one of them has cut in and out.
  commuters = List.filled_by(10, n => inner(6 * n))
  start = road_of([outer(1), outer(15), outer(30), outer(45)] + commuters)
  (_, waves) = traced(start, [[:lane, :hold, :hold, :hold], [:lane, :hold, :hold, :hold]], 238)
  expect waves.map(wave => wave.cause.act) == [:cutting_in]

  // By turn 240, 79 cars have left the front of the queue, and 4 are standing in it.
  expect waves[0].reach() == 82
}

test "parking is dawdling, and is one wave however long it lasts" {
  (_, waves) = traced(starting_road(1), List.filled(20, [Move.slower, :faster, :faster, :faster]))
  expect waves.map(wave => wave.cause)
    == [Cause { author: 0, act: :dawdling, turn: 1, lane: :inner }]
}

test "a brake that nobody sees starts no wave" {
  start = road_of([inner(0), inner(30), outer(0), outer(30), outer(45)])
  expect traced(start, [[:brake, :hold, :hold, :hold]], 10).1 == []
}

test "a racer who cuts into the back of a queue doesn't take over its wave" {
  start = road_of([inner(20), outer(11), outer(30), outer(45), inner(16), inner(10), inner(4)])
  turns: List<Moves> = [[:brake, :hold, :hold, :hold], [:faster, :lane, :hold, :hold]]
  (history, waves) = traced(start, turns, 8)
  expect history.turns[1].road.cars[5].speed == 0
  expect waves.map(wave => wave.cause.author) == [0]
}

test "every stopped commuter is in just one wave, whose author did what it says" (
  seed: u32,
  calm: u8,
) {
  for (history, waves) in random_races(seed, calm) {
    var stopped = List<(Int, Int, Int)>()
    for i, turn in history.turns {
      for each in turn.road.cars[4..] {
        if each.speed == 0 { stopped.push((i + 1, Int(each.lane), each.square)) }
      }
    }

    var charted = List<(Int, Int, Int)>()
    for wave in waves {
      cause = wave.cause
      for spot in wave.stops { charted.push((spot.turn, Int(cause.lane), spot.square)) }

      turn = history.turns[cause.turn - 1]
      expect cause.turn <= wave.first_turn() and turn.road.cars[cause.author].lane == cause.lane
      expect match cause.act {
        :braking => turn.moves[cause.author] == :brake
        :cutting_in => history.road_at(cause.turn - 1).cars[cause.author].lane != cause.lane
        :dawdling => turn.road.cars[cause.author].speed < 3
      }
    }

    expect charted.sorted() == stopped.sorted()
  }
}

test "a racer who only ever speeds up is never blamed" (seed: u32, calm: u8, innocent: Racer) {
  var turns = random_turns(seed, calm)
  for edit moves in turns { moves[innocent] = :faster }
  expect traced(starting_road(seed), turns).1.all(wave => wave.cause.author != innocent)
}

// Ada parks, and a commuter and then the player pull up behind her, with Bo parked alongside. The
// player then makes these moves as a second commuter arrives. Returns where that one stops, and the
// authors of the waves.
fn wait_in_queue(moves: [Move]) -> (Square, List<Racer>) {
  start =
    road_of([inner(12), inner(20), outer(21, 0), outer(30, 0), inner(16), inner(0), inner(50)])
  parking = List.filled(4, [Move.faster, :slower, :hold, :hold])
  (history, waves) = traced(start, parking + moves.map(move => solo(move)))
  expect history.turns[3..].all(turn => turn.road.cars[0].square == 21)
  expect history.now().cars[5].speed == 0
  (history.now().cars[5].square, waves.map(wave => wave.cause.author))
}

test "a racer isn't blamed for standing in a queue that it can't leave" {
  expect wait_in_queue(List.filled(12, each(Move.faster, :hold, :lane, :slower))) == (20, [1])
}

test "a racer in a queue is blamed for braking only if that stops a commuter short" {
  expect wait_in_queue(List.filled(12, Move.brake)) == (15, [1, 0])
  expect wait_in_queue([Move.brake] + List.filled(11, Move.hold)) == (20, [1])
}

// Replays a turn with one racer speeding up in place of its move.
fn without_move(history: Timeline, turn: Size, racer: Racer) -> Road {
  var moves = copy history.turns[turn - 1].moves
  moves[racer] = :faster
  history.road_at(turn - 1).after(moves)
}

fn traffic(road: Road) -> List<(Lane, Square, Int)> {
  road.cars.map(each => (each.lane, each.square, Int(each.waited)))
}

test "nobody is blamed for a move that left the traffic just as speeding up would have" (
  seed: u32,
  calm: u8,
) {
  for (history, waves) in random_races(seed, calm) {
    for wave in waves {
      Cause { author, turn, .. } = wave.cause
      expect traffic(without_move(history, turn, author)) != traffic(history.road_at(turn))
    }
  }
}

fn slow_traffic(road: Road) -> List<(Lane, Square, Int)> {
  road.cars.filter(each => each.speed < 3).map(each => (each.lane, each.square, Int(each.waited)))
}

test "nobody is blamed for braking or dawdling that slowed no car below 3" (seed: u32, calm: u8) {
  for (history, waves) in random_races(seed, calm) {
    for wave in waves {
      Cause { author, act, turn, .. } = wave.cause
      if act == :cutting_in { continue }
      expect slow_traffic(without_move(history, turn, author))
        != slow_traffic(history.road_at(turn))
    }
  }
}

test "a brake or a dawdle is blamed at once only for a car that it made a difference to" (
  seed: u32,
  calm: u8,
) {
  for (history, _) in random_races(seed, calm) {
    var blame = Blame(history.start)
    for turn in history.turns {
      held_up_by = blame.follow(turn)
      for i, now in turn.road.cars {
        for cause in [blame.cause_of(i), held_up_by.get(i) else none].filter_map(each => each) {
          if cause.turn < blame.turn or cause.act == :cutting_in or cause.author == i { continue }
          expect without_move(history, cause.turn, cause.author).cars[i] != now
        }
      }
    }
  }
}

// Returns what each car is put down to after one more turn, and what held each racer up in it.
fn causes_after(take blame: Blame, moves: Moves) -> (List<Cause?>, List<Cause?>) {
  held_up_by = blame.follow(Turn { moves, road: blame.road.after(moves) })
  (List.filled_by(blame.road.cars.size, i => blame.cause_of(i)), held_up_by)
}

test "a move that leaves the traffic as speeding up would have shifts no blame" (
  seed: u32,
  calm: u8,
) {
  for (history, _) in random_races(seed, calm) {
    var blame = Blame(history.start)
    for turn in history.turns {
      for racer in 0..4 {
        var moves = copy turn.moves
        moves[racer] = :faster
        if moves == turn.moves or traffic(blame.road.after(moves)) != traffic(turn.road) {
          continue
        }

        expect causes_after(blame, moves) == causes_after(blame, turn.moves)
      }

      _ = blame.follow(turn)
    }
  }
}

// Says whether a racer has just changed lane, and ended up right behind a car that was standing
// still and hasn't moved off.
fn has_joined_queue(history: Timeline, turn: Size, racer: Racer) -> Bool {
  (before, now) = (history.road_at(turn - 1).cars, history.road_at(turn).cars)
  own = now[racer]
  ahead = now.find_where(each => each.lane == own.lane and own.gap_to(each) == 0) else return false
  own.lane != before[racer].lane and before[ahead].speed == 0 and now[ahead].speed == 0
}

test "a commuter who would have driven on but for a racer's move is in that move's wave" (
  seed: u32,
  calm: u8,
) {
  for (history, waves) in random_races(seed, calm) {
    for turn in 1..=history.turns.size {
      (before, now) = (history.road_at(turn - 1).cars, history.road_at(turn).cars)
      for racer in 0..4 {
        if has_joined_queue(history, turn, racer) { continue }
        for i, spared in without_move(history, turn, racer).cars {
          is_stopped = i >= 4 and before[i].speed > 0 and now[i].speed == 0 and spared.speed > 0

          // A racer who leaves the lane may uncover another's brake lights, and isn't to blame.
          if not is_stopped or now[racer].lane != now[i].lane { continue }
          spot = Spot { turn, square: now[i].square }
          charted = waves.filter(wave => wave.cause.lane == now[i].lane and wave.stops.has(spot))
          expect charted.map(wave => (wave.cause.author, wave.cause.turn)) == [(racer, turn)]
        }
      }
    }
  }
}

test "a queue's wave passes through racers who stand nose to tail" {
  // Ada parks, and Bo, the player and a commuter pull up behind her. Bo brakes as the last arrives.
  start = road_of([inner(12), inner(20), inner(16), outer(30), inner(0)])
  var turns = List.filled(12, [Move.faster, :slower, :faster, :hold])
  turns[each(4..12)][2] = :brake
  (history, waves) = traced(start, turns)
  expect history.now().cars.map(each => each.square) == [21, 23, 22, 6, 20]
  expect waves.map(wave => wave.cause.author) == [1]
}

test "it does so even if all four racers are in the queue" {
  // Cy is last in line, so he hides the others' brake lights.
  start = road_of([inner(12), inner(20), inner(16), inner(8), inner(55)])
  var turns = List.filled(12, [Move.faster, :slower, :faster, :faster])
  turns[each(4..12)][each(0, 2)] = :brake
  (history, waves) = traced(start, turns)
  expect history.now().cars[..4].map(each => each.square) == [21, 23, 22, 20]
  expect waves.map(wave => wave.cause.author) == [1]
}

test "a racer who is held up before any commuter stops is caught once it's a wave" {
  // Ada parks. The player is stuck behind her for some turns before the commuter arrives.
  start = road_of([inner(16), inner(20), outer(0), outer(30), inner(0)])
  (_, waves) = traced(start, List.filled(20, [Move.faster, :slower, :hold, :hold]))
  [wave] = waves else panic("there's one wave")
  expect wave.catches == [Catch { racer: 0, spot: Spot { turn: wave.first_turn(), square: 22 } }]
}

test "a racer who is held up by a car that's in no wave isn't caught" {
  // The player cuts in between a commuter and Ada, who is cruising.
  start = road_of([outer(10), inner(11), outer(30), outer(45), inner(9)])
  (_, waves) = traced(start, [[:lane, :hold, :hold, :hold]])
  expect waves.map(wave => (wave.cause.author, wave.catches.size)) == [(0, 0)]
}

test "a jam that its author starts again farther on hasn't traveled backward" {
  // The player stops a commuter, crawls two thirds of a lap, and stops it again.
  start = road_of([inner(10), outer(0), outer(20), outer(40), inner(6)])
  moves = List.filled(4, Move.slower)
    + List.filled(2, Move.faster)
    + List.filled(19, Move.hold)
    + List.filled(8, Move.slower)
  (_, waves) = traced(start, moves.map(move => solo(move)))
  [wave] = waves else panic("there's one wave")
  expect wave.stops[0].square == 12 and wave.stops.last()?.square == 54
  expect wave.reach() == 0
}

test "a brake that stops a commuter is the braker's, even if a rival cuts in ahead of it" {
  start = road_of([inner(20, 4), outer(22), outer(40), outer(50), inner(14)])
  (_, waves) = traced(start, [[:brake, :lane, :hold, :hold]])
  expect waves.map(wave => wave.cause)
    == [Cause { author: 0, act: :braking, turn: 1, lane: :inner }]
}

test "a cut-in that stops a commuter isn't put down to a rival who brakes farther ahead" {
  start = road_of([outer(39), inner(42), outer(10), outer(20), inner(38)])
  (_, waves) = traced(start, [[:lane, :brake, :hold, :hold]])
  expect waves.map(wave => wave.cause)
    == [Cause { author: 0, act: :cutting_in, turn: 1, lane: :inner }]
}

test "a rival who never drops below cruising speed isn't blamed for a racer who cuts in behind" {
  // Ada brakes from 5 to 3. The player cuts in right behind her, and a commuter stops a turn later.
  start = road_of([outer(19), inner(20, 5), outer(40), outer(50), inner(16)])
  (_, waves) = traced(start, [[:lane, :brake, :hold, :hold]], 1)
  expect waves.map(wave => wave.cause)
    == [Cause { author: 0, act: :cutting_in, turn: 1, lane: :inner }]
}

test "a racer who brakes as it slams into a queue is blamed for its lights, and is caught once" {
  // Ada's brake stops a commuter at 21. The player comes up at speed 5, with another 8 squares
  // back.
  start = road_of([inner(13, 5), inner(25), outer(40), outer(50), inner(21), inner(7)])
  (history, waves) = traced(start, [[:hold, :brake, :hold, :hold], solo(:brake)], 1)
  expect history.now().cars[5].square == 10
  expect waves.map(wave => wave.cause.author) == [1, 0]
  expect waves[0].catches == [Catch { racer: 0, spot: Spot { turn: 2, square: 20 } }]
}

test "a cut-in isn't put down to a rival ahead who only stops in the same turn" {
  // In the last turn, Ada cuts in ahead of a commuter, as Cy brakes with no room to do otherwise.
  racers: List<Car> = [inner(26), inner(7, 5), outer(7, 5), outer(13, 5)]
  start = road_of(racers + [inner(21), inner(17), outer(18), inner(12)])
  turns: List<Moves> = [
    [:lane, :hold, :hold, :slower],
    [:lane, :hold, :brake, :faster],
    [:brake, :lane, :brake, :lane],
    [:lane, :lane, :lane, :brake],
  ]

  (_, waves) = traced(start, turns)
  expect waves.last()?.cause == Cause { author: 1, act: :cutting_in, turn: 4, lane: :inner }
}

// A catch counts once, until the racer is back at 3, takes on another wave, or does something new
// to be blamed for while that wave isn't holding it.
fn ends_catch(race: Replay, turn: Int, racer: Int, wave: Cause) -> Bool {
  step = race[turn - 1][racer]
  takes_on_another = inherited(race, turn, racer) is some(other) and other != wave
  does_something_new = step.act is not none and brought(race, turn, racer) == step.act
  step.speed >= 3
    or takes_on_another
    or (does_something_new and held_up_by(race, turn, racer) != wave)
}

test "a wave's catches are the times that one of its cars held up a racer" (seed: u32, calm: u8) {
  for (history, waves) in random_races(seed, calm) {
    race = replay(history)
    for wave in waves {
      var expected = List<Catch>(), is_counted = [false; 4]
      for turn in wave.first_turn()..=race.size {
        for racer in 0..4 {
          step = race[turn - 1][racer]
          if held_up_by(race, turn, racer) == wave.cause and not is_counted[racer] {
            expected.push(Catch { racer, spot: Spot { turn, square: step.square } })
            is_counted[racer] = true
          }

          if ends_catch(race, turn, racer, wave.cause) { is_counted[racer] = false }
        }
      }

      expect wave.catches == expected
    }
  }
}

// These two count the squares from an act to a car, by the route that `shown` and `blamed` take.
fn shown_place(race: Replay, turn: Int, car: Int) -> Int {
  step = race[turn - 1][car]
  if car < 4 and step.is_queueing and shown(race, turn, step.ahead) is not none {
    return shown_place(race, turn, step.ahead) - step.squares_to_ahead
  }

  if shows_move(step) { return 0 }
  blamed_place(race, turn - 1, car) + step.speed
}

fn blamed_place(race: Replay, turn: Int, car: Int) -> Int {
  step = race[turn - 1][car]
  if car < 4 and step.ahead >= 4 and inherited(race, turn, car) is not none {
    blamed_place(race, turn, step.ahead) - step.squares_to_ahead
  } else if inherited(race, turn, car) is not none {
    shown_place(race, turn, step.ahead) - step.squares_to_ahead
  } else if brought(race, turn, car)?.turn == turn {
    0
  } else {
    blamed_place(race, turn - 1, car) + step.speed
  }
}

test "a wave's reach is how far behind its first stop it has stopped a commuter" (
  seed: u32,
  calm: u8,
) {
  for (history, waves) in random_races(seed, calm) {
    race = replay(history)
    for wave in waves {
      places = wave.stops.map(spot => {
        car = history.road_at(spot.turn).cars
          .find_where(each => each.lane == wave.cause.lane and each.square == spot.square)
        blamed_place(race, spot.turn, car else panic("a stop is where a car stood"))
      })

      expect wave.reach() == places.map(place => places[0] - place).max()
    }
  }
}
