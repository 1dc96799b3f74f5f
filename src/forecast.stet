// Plays the traffic forward. Commuters are predictable, so only the racers' moves are guessed.
import ./car { Car, ring_size }
import ./road { Move, Moves, Racer, Road, racer_count }
import ./timeline { Timeline }

// One racer follows the plan for as long as it lasts.
pub fn forecast(road: Road, racer: Racer, plan: [Move], turns: Size) -> Timeline {
  claim result.start == road and result.turns.size == turns
  claim every i in 0..min(plan.size, turns) { result.turns[i].moves[racer] == plan[i] }

  var future = Timeline(road)
  for turn in 0..turns {
    future.play(assumed_moves(future.now(), racer, plan.get(turn)))
  }

  future
}

// Guesses a turn's moves. Apart from the one that's planned, each is the racer's habit.
pub fn assumed_moves(road: Road, racer: Racer, planned: Move?) -> Moves {
  var moves = [Move.hold; racer_count]
  for each in 0..racer_count { moves[each] = habit(road, each) }
  if planned is some(move) { moves[racer] = move }
  moves
}

// What a racer does without thinking: it speeds up, unless it's hemmed in and the other lane is
// more open.
fn habit(road: Road, racer: Racer) -> Move {
  own = road.cars[racer]
  room = likely_room(own, road.cars)
  if room > own.speed or own.has_car_beside(road.cars) { return :faster }
  if likely_room(Car { ..own, lane: own.lane.other }, road.cars) > room { :lane } else { :faster }
}

// Guesses how far a racer could drive this turn, if the commuters kept their speeds.
fn likely_room(racer: Car, cars: [Car]) -> Int {
  var room = ring_size
  for i, other in cars {
    moves_off = if i < racer_count { 0 } else { other.speed }
    if other.lane == racer.lane { room = min(room, racer.gap_to(other) + moves_off) }
  }

  room
}
