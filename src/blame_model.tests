// A plain model of blame, which the tests of blame, waves and costs compare their answers with. The
// program hands causes forward, from turn to turn. The model starts at a slow car and works back
// through the race, and reads only the moves and each car's lane, square and speed.
import ./blame { Act, Cause }
import ./road { Move }
import ./timeline { Timeline }

// What one car did in one turn.
pub data Step {
  lane: Int,
  square: Int,
  speed: Int,
  ahead: Int,  // The next car in its lane.
  squares_to_ahead: Int,
  is_held_up: Bool,
  is_queueing: Bool,      // It was held up, and doesn't answer for a move of its own.
  has_lights_seen: Bool,  // It braked, and so stopped a commuter who had room.
  act: Cause?,
}

// Has each car's step in each turn. Turn 1 is at position 0.
pub type Replay = List<List<Step>>

pub fn replay(history: Timeline) -> Replay {
  List.filled_by(history.turns.size, i => steps(history, i + 1))
}

fn steps(history: Timeline, turn: Size) -> List<Step> {
  (before, after) = (history.road_at(turn - 1).cars, history.road_at(turn).cars)

  // The racers drive after the commuters, but each sees the other racers where they were.
  var steered = [[-1; 60]; 2], grid = [[-1; 60]; 2], racers_view = [[false; 60]; 2]
  for i, now in after {
    steered[Int(now.lane)][before[i].square] = i
    grid[Int(now.lane)][now.square] = i
    racers_view[Int(now.lane)][if i < 4 { before[i].square } else { now.square }] = true
  }

  List.filled_by(after.size, i => {
    (was, now, lane) = (before[i], after[i], Int(after[i].lane))
    var square = now.square + 1
    while grid[lane][square % 60] < 0 { square += 1 }

    // Brake lights matter to the first car behind, if it's a commuter who is 2 to 8 squares back.
    move = history.turns[turn - 1].moves.get(i) else Move.faster
    behind = [1, 2, 3, 4, 5, 6, 7, 8].map(n => steered[lane][(was.square - n).floor_mod(60)])
    is_seen = behind.find_where(car => car >= 0) is some(gap) and gap > 0 and behind[gap] >= 4
    ahead = grid[lane][square % 60]
    is_ahead_standing = before[ahead].speed == 0 and after[ahead].speed == 0
    is_own_move = (move == :brake and is_seen) or (now.lane != was.lane and not is_ahead_standing)

    // A commuter that's moving always tries to speed up. A racer may not.
    is_blocked = if i < 4 { racers_view[lane][(now.square + 1) % 60] } else { was.speed > 0 }
    is_held_up = now.speed < 3 and now.speed <= was.speed and is_blocked
    act: Act? = if move == :brake {
      :braking
    } else if now.lane != was.lane {
      :cutting_in
    } else if move != :faster and now.speed < 3 and not is_held_up {
      :dawdling
    } else {
      none
    }

    Step {
      lane,
      square: now.square,
      speed: now.speed,
      ahead,
      squares_to_ahead: square - now.square,
      is_held_up,
      is_queueing: is_held_up and not is_own_move,
      has_lights_seen: move == :brake and is_seen,
      act: act.map(kind => Cause { author: i, act: kind, turn, lane: now.lane }),
    }
  })
}

fn slowed_before(race: Replay, turn: Int, car: Int) -> Cause? {
  if turn > 1 and race[turn - 2][car].speed < 3 { blamed(race, turn - 1, car) } else { none }
}

// The cause that a car brings to a turn: what it does itself, or else what had slowed it before.
pub fn brought(race: Replay, turn: Int, car: Int) -> Cause? {
  earlier = slowed_before(race, turn, car)
  act = race[turn - 1][car].act else return earlier
  if act.act == :dawdling and earlier?.author == car { earlier } else { act }
}

// Of this turn's moves, the car behind can only be held up by a cut-in or by brake lights.
pub fn shows_move(step: Step) -> Bool { step.act?.act == :cutting_in or step.has_lights_seen }

// The cause that a car shows to the one behind it. A racer in a queue shows the queue's.
pub fn shown(race: Replay, turn: Int, car: Int) -> Cause? {
  step = race[turn - 1][car]
  if car < 4 and step.is_queueing and shown(race, turn, step.ahead) is some(cause) { return cause }
  if shows_move(step) { step.act } else { slowed_before(race, turn, car) }
}

// The cause of the car that held this one up, if one did. A commuter has driven before a racer
// does.
pub fn held_up_by(race: Replay, turn: Int, car: Int) -> Cause? {
  step = race[turn - 1][car]
  if not step.is_held_up { return none }
  if car < 4 and step.ahead >= 4 { return blamed(race, turn, step.ahead) }
  shown(race, turn, step.ahead)
}

pub fn inherited(race: Replay, turn: Int, car: Int) -> Cause? {
  if race[turn - 1][car].is_queueing { held_up_by(race, turn, car) } else { none }
}

pub fn blamed(race: Replay, turn: Int, car: Int) -> Cause? {
  inherited(race, turn, car) else brought(race, turn, car)
}
