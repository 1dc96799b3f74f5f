// Who is racing, and how a computer driver picks a move.
import ./car { Car, ring_size, top_speed }
import ./forecast { assumed_moves, forecast }
import ./race { Distances, Race }
import ./road { Move, Moves, Racer, Road, racer_count }
import ./timeline { Timeline }

// `foresight` is how many turns a driver plays forward. `spite` is how many squares of its own it
// would give up to cost its best rival ten. The first row is for when the computer drives for you.
pub table Driver | title: Str | letter: Str | foresight: Size | spite: Int {
  you            | "You"      | "Y"         | 16              | 3
  ada            | "Ada"      | "A"         | 24              | 0
  bo             | "Bo"       | "B"         | 6               | 0
  cy             | "Cy"       | "C"         | 20              | 7
}

pub const player: Racer = 0
const parking_turns = 5  // The player is parked after standing still, with room, for this long.

pub fn driver_of(racer: Racer) -> Driver { Driver.all[racer] }

// Everybody chooses at once, so the rivals don't get to see the player's move.
pub fn with_rivals(race: Race, player_move: Move) -> Moves {
  claim result[player] == player_move

  // Each rival's move is worked out from the race so far, and from nothing else.
  claim every racer in 0..racer_count {
    if racer != player { result[racer] == choose(race, racer) }
  }

  var moves = [player_move; racer_count]
  for racer in 0..racer_count {
    if racer != player { moves[racer] = choose(race, racer) }
  }

  moves
}

// Takes a win if there's one in sight. Otherwise goes by its forecasts, unless it has to get going.
pub fn choose(race: Race, racer: Racer) -> Move {
  winning_move(race, racer) else standstill_move(race, racer) else best_forecast(race, racer)
}

// Returns the move that a stopped driver has to make, if there is one. Left to its forecasts, it
// would sometimes block the road for good, and they always expect a parked player to drive off.
fn standstill_move(race: Race, racer: Racer) -> Move? {
  own = race.road().cars[racer]
  if own.speed > 0 { return none }

  has_room_ahead = own.room(race.road().cars) > 0
  must_pull_out = not has_room_ahead
    and own.lane == race.road().cars[player].lane
    and is_player_parked(race)
    and can_pull_out(own, race.road())

  if has_room_ahead { :faster } else if must_pull_out { :lane } else { none }
}

fn is_player_parked(race: Race) -> Bool {
  race.turn() >= parking_turns and race.history.turns.last_items(parking_turns).all(turn => {
    parked = turn.road.cars[player]
    parked.speed == 0 and parked.room(turn.road.cars) > 0
  })
}

// Says whether the square beside a car and the one ahead of that are both empty.
fn can_pull_out(own: Car, road: Road) -> Bool {
  not own.has_car_beside(road.cars) and Car { ..own, lane: own.lane.other }.room(road.cars) > 0
}

// Forecasts every pair of moves, and begins on the best pair. A tie goes to the earlier move.
fn best_forecast(race: Race, racer: Racer) -> Move {
  foresight = driver_of(racer).foresight
  var best = Move.faster, best_score = Int.min_value()
  for first in Move.all {
    for second in Move.all {
      score = prospects(race, racer, forecast(race.road(), racer, [first, second], foresight))
      if score > best_score {
        best = first
        best_score = score
      }
    }
  }

  best
}

// Of the moves that are forecast to win the race in this turn, returns the one that goes farthest.
fn winning_move(race: Race, racer: Racer) -> Move? {
  var best: Move? = none, farthest = 0
  for move in Move.all {
    distances = driven(race.distances, race.road().after(assumed_moves(race.road(), racer, move)))
    own = distances[racer]
    if race.is_finish(own) and own >= best_rival(distances, racer) and own > farthest {
      best = move
      farthest = own
    }
  }

  best
}

// A driver scores this much for each square of its own, and loses its spite for each of its best
// rival's, so that spite can be a whole number.
const own_square_score = 10

// No turn of a forecast scores more than this, either way, so their sum fits in an Int. A distance
// is below 1 << 51, since a race has at most 1 << 48 turns, and a square scores less than 1 << 5.
const max_turn_score = 1 << 56

// Adds up how well the racer stands after each turn, so that an early gain counts for more than a
// late and less certain one. Once the race would be over, the standings stay as they are.
fn prospects(race: Race, racer: Racer, future: Timeline) -> Int {
  proved require future.turns.size <= driver_of(racer).foresight

  var distances = race.distances, score = 0
  for i, turn in future.turns {
    invariant every distance in distances { distance <= top_speed * (race.turn() + i) }
    invariant score.abs() <= i * max_turn_score

    if not distances.any(distance => race.is_finish(distance)) {
      distances = driven(distances, turn.road)
    }

    // The final standings are counted back from the line. If the winner's squares beyond it
    // counted, it would pay to ease off short of the line, and cross it later with a longer stride.
    (own, rival) = (distances[racer], best_rival(distances, racer))
    lead = max(own, rival)
    beyond = if race.is_finish(lead) { lead % ring_size } else { 0 }
    score += own_square_score * (own - beyond) - driver_of(racer).spite * (rival - beyond)
  }

  score
}

// Adds the squares that each racer drove in the turn that led to this road.
fn driven(distances: Distances, road: Road) -> Distances {
  proved require every distance in distances { distance <= Size.largest() - top_speed }

  var after = distances
  for racer in 0..racer_count { after[racer] = distances[racer] + road.cars[racer].speed }
  after
}

fn best_rival(distances: [Size], racer: Racer) -> Size {
  var best: Size = 0
  for each, distance in distances {
    if each != racer { best = max(best, distance) }
  }

  best
}
