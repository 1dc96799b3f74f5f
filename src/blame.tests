// Compares the tracer with a plain model. The tracer hands causes forward, from turn to turn. The
// model starts at a stopped car and works back through the race, and reads only the moves and each
// car's lane, square and speed.
import ./costs { Charge }
import ./helpers { charges_of, random_races }
import ./timeline { Timeline }
import ./waves { Catch, Spot }

// What one car did in one turn.
data Step {
  lane: Int,
  square: Int,
  speed: Int,
  ahead: Int,  // The next car in its lane.
  squares_to_ahead: Int,
  is_held_up: Bool,
  is_queueing: Bool,      // It was held up, and doesn't answer for a move of its own.
  has_lights_seen: Bool,  // It braked, and so stopped a commuter who had room.
  act: Cause?,
}

// Has each car's step in each turn. Turn 1 is at position 0.
type Replay = List<List<Step>>

fn replay(history: Timeline) -> Replay {
  List.filled_by(history.turns.size, i => steps(history, i + 1))
}

fn steps(history: Timeline, turn: Size) -> List<Step> {
  (before, after) = (history.road_at(turn - 1).cars, history.road_at(turn).cars)

  // The racers drive after the commuters, but each sees the other racers where they were.
  var steered = [[-1; 60]; 2], grid = [[-1; 60]; 2], racers_view = [[false; 60]; 2]
  for i, now in after {
    steered[Int(now.lane)][before[i].square] = i
    grid[Int(now.lane)][now.square] = i
    racers_view[Int(now.lane)][if i < 4 { before[i].square } else { now.square }] = true
  }

  List.filled_by(after.size, i => {
    (was, now, lane) = (before[i], after[i], Int(after[i].lane))
    var square = now.square + 1
    while grid[lane][square % 60] < 0 { square += 1 }

    // Brake lights matter to the first car behind, if it's a commuter who is 2 to 8 squares back.
    move = history.turns[turn - 1].moves.get(i) else Move.faster
    behind = [1, 2, 3, 4, 5, 6, 7, 8].map(n => steered[lane][(was.square - n).floor_mod(60)])
    is_seen = behind.find_where(car => car >= 0) is some(gap) and gap > 0 and behind[gap] >= 4
    ahead = grid[lane][square % 60]
    is_ahead_standing = before[ahead].speed == 0 and after[ahead].speed == 0
    is_own_move = (move == :brake and is_seen) or (now.lane != was.lane and not is_ahead_standing)

    // A commuter that's moving always tries to speed up. A racer may not.
    is_blocked = if i < 4 { racers_view[lane][(now.square + 1) % 60] } else { was.speed > 0 }
    is_held_up = now.speed < 3 and now.speed <= was.speed and is_blocked
    act: Act? = if move == :brake {
      :braking
    } else if now.lane != was.lane {
      :cutting_in
    } else if move != :faster and now.speed < 3 and not is_held_up {
      :dawdling
    } else {
      none
    }

    Step {
      lane,
      square: now.square,
      speed: now.speed,
      ahead,
      squares_to_ahead: square - now.square,
      is_held_up,
      is_queueing: is_held_up and not is_own_move,
      has_lights_seen: move == :brake and is_seen,
      act: act.map(kind => Cause { author: i, act: kind, turn, lane: now.lane }),
    }
  })
}

fn slowed_before(race: Replay, turn: Int, car: Int) -> Cause? {
  if turn > 1 and race[turn - 2][car].speed < 3 { blamed(race, turn - 1, car) } else { none }
}

// The cause that a car brings to a turn: what it does itself, or else what had slowed it before.
fn brought(race: Replay, turn: Int, car: Int) -> Cause? {
  earlier = slowed_before(race, turn, car)
  act = race[turn - 1][car].act else return earlier
  if act.act == :dawdling and earlier?.author == car { earlier } else { act }
}

// Of this turn's moves, the car behind can only be held up by a cut-in or by brake lights.
fn shows_move(step: Step) -> Bool { step.act?.act == :cutting_in or step.has_lights_seen }

// The cause that a car shows to the one behind it. A racer in a queue shows the queue's.
fn shown(race: Replay, turn: Int, car: Int) -> Cause? {
  step = race[turn - 1][car]
  if car < 4 and step.is_queueing and shown(race, turn, step.ahead) is some(cause) { return cause }
  if shows_move(step) { step.act } else { slowed_before(race, turn, car) }
}

// The cause of the car that held this one up, if one did. A commuter has driven before a racer
// does.
fn held_up_by(race: Replay, turn: Int, car: Int) -> Cause? {
  step = race[turn - 1][car]
  if not step.is_held_up { return none }
  if car < 4 and step.ahead >= 4 { return blamed(race, turn, step.ahead) }
  shown(race, turn, step.ahead)
}

fn inherited(race: Replay, turn: Int, car: Int) -> Cause? {
  if race[turn - 1][car].is_queueing { held_up_by(race, turn, car) } else { none }
}

fn blamed(race: Replay, turn: Int, car: Int) -> Cause? {
  inherited(race, turn, car) else brought(race, turn, car)
}

test "each stopped commuter is put down to the act that the model traces it to" (
  seed: u32,
  calm: u8,
) {
  for (history, waves) in random_races(seed, calm) {
    race = replay(history)
    for i, turn in race {
      for car, step in turn {
        if car < 4 or step.speed > 0 { continue }
        charted = waves.filter(
          wave => Int(wave.cause.lane) == step.lane
            and wave.stops.any(spot => spot.turn == i + 1 and spot.square == step.square)
        )
        expect charted.size == 1 and charted[0].cause == blamed(race, i + 1, car)
      }
    }
  }
}

// A catch counts once, until the racer is back at 3, takes on another wave, or does something new
// to be blamed for while that wave isn't holding it.
fn has_left(race: Replay, turn: Int, racer: Int, wave: Cause) -> Bool {
  step = race[turn - 1][racer]
  takes_on_another = inherited(race, turn, racer) is some(other) and other != wave
  does_something_new = step.act is not none and brought(race, turn, racer) == step.act
  step.speed >= 3
    or takes_on_another
    or (does_something_new and held_up_by(race, turn, racer) != wave)
}

test "a wave's catches are the times that one of its cars held up a racer" (seed: u32, calm: u8) {
  for (history, waves) in random_races(seed, calm) {
    race = replay(history)
    for wave in waves {
      var expected = List<Catch>(), is_counted = [false; 4]
      for turn in wave.first_turn()..=race.size {
        for racer in 0..4 {
          step = race[turn - 1][racer]
          if held_up_by(race, turn, racer) == wave.cause and not is_counted[racer] {
            expected.push(Catch { racer, spot: Spot { turn, square: step.square } })
            is_counted[racer] = true
          }

          if has_left(race, turn, racer, wave.cause) { is_counted[racer] = false }
        }
      }

      expect wave.catches == expected
    }
  }
}

// These two count the squares from an act to a car, by the route that `shown` and `blamed` take.
fn shown_place(race: Replay, turn: Int, car: Int) -> Int {
  step = race[turn - 1][car]
  if car < 4 and step.is_queueing and shown(race, turn, step.ahead) is not none {
    return shown_place(race, turn, step.ahead) - step.squares_to_ahead
  }

  if shows_move(step) { return 0 }
  blamed_place(race, turn - 1, car) + step.speed
}

fn blamed_place(race: Replay, turn: Int, car: Int) -> Int {
  step = race[turn - 1][car]
  if car < 4 and step.ahead >= 4 and inherited(race, turn, car) is not none {
    blamed_place(race, turn, step.ahead) - step.squares_to_ahead
  } else if inherited(race, turn, car) is not none {
    shown_place(race, turn, step.ahead) - step.squares_to_ahead
  } else if brought(race, turn, car)?.turn == turn {
    0
  } else {
    blamed_place(race, turn - 1, car) + step.speed
  }
}

test "a wave's reach is how far behind its first stop it has stopped a commuter" (
  seed: u32,
  calm: u8,
) {
  for (history, waves) in random_races(seed, calm) {
    race = replay(history)
    for wave in waves {
      places = wave.stops.map(spot => {
        car = history.road_at(spot.turn).cars
          .find_where(each => each.lane == wave.cause.lane and each.square == spot.square)
        blamed_place(race, spot.turn, car else panic("a stop is where a car stood"))
      })

      expect wave.reach() == places.map(place => places[0] - place).max()
    }
  }
}

// The move that a slow racer's loss in this turn is charged to, by the first rule that fits.
fn charged(race: Replay, history: Timeline, turn: Int, racer: Int) -> Cause? {
  if held_up_by(race, turn, racer) is some(cause) { return cause }

  if turn > 1 {
    (was, now) = (race[turn - 2][racer], race[turn - 1][racer])
    if history.turns[turn - 1].moves[racer] == :faster
        or (now.lane != was.lane and was.is_held_up) {
      expect was.speed < 3
      return charged(race, history, turn - 1, racer)
    }
  }

  own = blamed(race, turn, racer)
  expect own?.author == racer
  own
}

test "each lost square is charged to the move that the model traces it to" (seed: u32, calm: u8) {
  for (history, _) in random_races(seed, calm) {
    race = replay(history)
    var expected = List<Charge>()
    for i, turn in race {
      for racer, step in turn[..4] {
        if step.speed >= 3 { continue }
        cause = charged(race, history, i + 1, racer) else panic("one of the rules fits")
        expected.push(Charge { racer, cause, squares: 3 - step.speed })
      }
    }

    expect charges_of(history) == expected
  }
}
