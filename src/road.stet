// The rules of the road. A turn has three parts:
//
// 1. The racers steer and show their brake lights, all at once.
// 2. The commuters drive, all at once.
// 3. The racers drive, all at once, and may use the room that the commuters have just left.
//
// Without that room, a racer could never draw level with a commuter to pass it.
import ./car { Car, Speed, cruising_speed, restart_delay, ring_size, top_speed }

pub const racer_count = 4
pub const brake_light_range = 8  // A commuter reacts to brake lights that are this close.

// A racer is a position in the road's list of cars.
pub type Racer = Int where 0 <= it < racer_count
pub type Moves = [Move; racer_count]

pub table Move | speed_change: Int {
  faster       | 1
  hold         | 0
  lane         | 0
  slower       | -1
  brake        | -2
}

// The racers come first, and the other cars are commuters. A car keeps its position in the list.
pub type Road { pub readonly cars: List<Car> } where cars.size >= racer_count
  claim are_apart(@cars)
  claim only_racers_brake(@cars)

// No two cars are on the same square.
pub spec fn are_apart(cars: [Car]) -> Bool {
  every i in 0..cars.size {
    every j in 0..cars.size {
      if i != j and cars[i].lane == cars[j].lane { cars[i].square != cars[j].square }
    }
  }
}

pub spec fn only_racers_brake(cars: [Car]) -> Bool {
  every i in racer_count..cars.size { not cars[i].is_braking }
}

// A car has at least as much room as the car ahead has just moved. The exception is a racer behind
// a commuter, since it may already have used that room.
pub spec fn have_headway(cars: [Car]) -> Bool {
  every i, behind in cars {
    every j, ahead in cars {
      if behind.lane == ahead.lane and (i >= racer_count or j < racer_count) {
        behind.gap_to(ahead) >= ahead.speed
      }
    }
  }
}

// No car is below cruising speed, or so close to the next that it'll have to slow down.
pub spec fn Road.is_flowing(self) -> Bool {
  have_headway(@cars) and every each in @cars { each.speed >= cruising_speed }
}

// Counts the squares that a racer fell short of cruising speed, in the turn that led to this road.
pub spec fn Road.lost(self, racer: Racer) -> Int { max(cruising_speed - @cars[racer].speed, 0) }

// Returns none if there are too few cars for the racers, two are on the same square, or a commuter
// shows brake lights.
pub fn Road.of(take cars: List<Car>) -> Road? {
  claim (result is not none)
    == (cars.size >= racer_count and are_apart(cars) and only_racers_brake(cars))
  claim if result is some(road) { road.cars == cars }

  if cars.size < racer_count { return none }
  for i, one in cars {
    if i >= racer_count and one.is_braking { return none }
    for j, other in cars {
      if i != j and one.lane == other.lane and one.square == other.square { return none }
    }
  }

  Road { cars }
}

// Plays one turn. The race, the forecasts and the computer drivers all go through here.
pub fn Road.after(self, moves: Moves) -> Road {
  // No car enters or leaves, and each moves just as far as its speed says.
  claim result.cars.size == @cars.size
  claim every i, now in result.cars { now.square == (@cars[i].square + now.speed) % ring_size }

  // No car reaches or passes another in the lane that they drive in.
  claim every i, behind in result.cars {
    every j, ahead in result.cars {
      if i != j and behind.lane == ahead.lane {
        behind.speed <= @cars[i].gap_to(@cars[j]) + ahead.speed
      }
    }
  }

  // Nor do cars pass through each other sideways: a lane change needs an empty square.
  claim every i, now in result.cars {
    if now.lane != @cars[i].lane {
      every other in @cars { other.lane != now.lane or other.square != @cars[i].square }
    }
  }

  claim have_headway(result.cars)
  claim every racer in 0..racer_count { result.cars[racer].is_braking == (moves[racer] == :brake) }

  Road { cars: drive_racers(drive_commuters(steer(@cars, moves)), moves) }
}

fn steer(cars: [Car], moves: Moves) -> List<Car> {
  List.filled_by(cars.size, i => if i < racer_count {
    steered(cars[i], moves[i], cars)
  } else {
    cars[i]
  })
}

fn steered(racer: Car, move: Move, cars: [Car]) -> Car {
  changes_lane = move == :lane and not racer.has_car_beside(cars)
  lane = if changes_lane { racer.lane.other } else { racer.lane }
  Car { ..racer, lane, is_braking: move == :brake }
}

fn drive_commuters(cars: [Car]) -> List<Car> {
  List.filled_by(cars.size, i => if i < racer_count {
    cars[i]
  } else {
    commuter_after(cars[i], cars)
  })
}

// A commuter knows only how much room it has, and whether the car ahead is braking.
fn commuter_after(commuter: Car, cars: [Car]) -> Car {
  room = commuter.room(cars)
  if room < brake_light_range and is_behind_brake_lights(commuter, room, cars) {
    return Car { ..commuter, speed: 0, waited: 0, is_held: true }
  }

  if commuter.speed == 0 and room > 0 and commuter.waited < restart_delay {
    return Car { ..commuter, waited: commuter.waited + 1, is_held: false }
  }

  commuter.driven(min(commuter.speed + 1, cruising_speed), room)
}

fn is_behind_brake_lights(commuter: Car, room: Int, cars: [Car]) -> Bool {
  cars.any(
    other => other.is_braking and other.lane == commuter.lane and commuter.gap_to(other) == room
  )
}

fn drive_racers(cars: [Car], moves: Moves) -> List<Car> {
  List.filled_by(cars.size, i => if i < racer_count {
    racer_after(cars[i], moves[i], cars)
  } else {
    cars[i]
  })
}

fn racer_after(racer: Car, move: Move, cars: [Car]) -> Car {
  wanted: Speed = (racer.speed + move.speed_change).clamp(0, top_speed)
  room = racer.room(cars)

  // A racer with no room to go faster is held, whether or not it tried to.
  Car { ..racer.driven(wanted, room), is_held: room <= min(wanted, racer.speed) }
}

// Traffic that's flowing goes on flowing, for as long as the racers only speed up or hold.
pub proof fn undisturbed_traffic_never_jams(road: Road, moves: Moves) {
  require road.is_flowing()
  require every move in moves { move is :faster | :hold }

  claim road.after(moves).is_flowing()

  // Nobody steers, so every commuter has room to cruise, and then leaves that much to a racer.
  spec seen = steer(road.cars, moves)
  prove every i, each in seen { each == Car { ..road.cars[i], is_braking: false } }
  prove every i in racer_count..seen.size { seen[i].room(seen) >= cruising_speed }
  spec commuted = drive_commuters(seen)
  prove every each in commuted { each.speed >= cruising_speed }
  prove every i in 0..racer_count {
    every j in racer_count..seen.size {
      if seen[i].lane == seen[j].lane { commuted[i].gap_to(commuted[j]) >= cruising_speed }
    }
  }

  prove every i in 0..racer_count { commuted[i].room(commuted) >= cruising_speed }
}

// A car drops below cruising speed only if it's a racer who did something, or if it's held up by
// the next car in its lane. That car was slow already, or has cut in, or is a commuter who has just
// slowed in front of a racer. Or else its brake lights have stopped a commuter who had room.
pub proof fn slowing_has_a_reason(road: Road, moves: Moves, now: [Car], slowed: Size, next: Size) {
  require have_headway(road.cars), now == road.after(moves).cars
  require slowed < now.size, next < now.size
  require road.cars[slowed].speed >= cruising_speed, now[slowed].speed < cruising_speed
  require now[next].lane == now[slowed].lane
  require now[slowed].gap_to(now[next]) == now[slowed].room(now)

  claim brakes_or_cuts_in(road, moves, now, slowed)
    or (slowed < racer_count and moves[slowed] == :slower and not now[slowed].is_held)
    or (now[slowed].is_held
      and (road.cars[next].speed < cruising_speed
        or now[next].lane != road.cars[next].lane
        or (slowed < racer_count <= next and now[next].speed < cruising_speed)
        or (next < racer_count <= slowed
          and moves[next] == :brake
          and now[slowed].speed == 0
          and road.cars[slowed].gap_to(road.cars[next]) > 0)))

  // Cars keep their order, so the next car is the one that was next when this one drove.
  spec seen = steer(road.cars, moves)
  spec commuted = drive_commuters(seen)
  prove every i in 0..now.size {
    seen[i].lane == now[i].lane and seen[i].square == road.cars[i].square
  }

  prove every i in 0..now.size {
    if now[i].lane == now[slowed].lane {
      seen[slowed].gap_to(seen[next]) <= seen[slowed].gap_to(seen[i])
    }
  } by {
    order_is_kept(road, moves, now, slowed, next, i)
  }

  prove seen[slowed].room(seen) == seen[slowed].gap_to(seen[next])
  prove if slowed < racer_count {
    commuted[slowed].room(commuted)
      >= seen[slowed].gap_to(seen[next]) + if next < racer_count { 0 } else { now[next].speed }
  } by {
    racer_gains_room(road, moves, slowed, next)
  }
}

// A racer has the room that it had before the commuters drove, and what the next one has left.
proof fn racer_gains_room(road: Road, moves: Moves, racer: Int, next: Size) {
  require 0 <= racer < racer_count, next < road.cars.size
  require steer(road.cars, moves)[next].lane == steer(road.cars, moves)[racer].lane
  require steer(road.cars, moves)[racer].room(steer(road.cars, moves))
    == road.cars[racer].gap_to(road.cars[next])

  spec commuted = drive_commuters(steer(road.cars, moves))
  claim commuted[racer].room(commuted)
    >= road.cars[racer].gap_to(road.cars[next])
      + if next < racer_count { 0 } else { commuted[next].speed }
}

spec fn brakes_or_cuts_in(road: Road, moves: Moves, now: [Car], i: Size) -> Bool {
  i < racer_count and i < now.size and (moves[i] == :brake or now[i].lane != road.cars[i].lane)
}

// Of two cars that are ahead in the same lane, the nearer one was nearer before the turn too.
proof fn order_is_kept(road: Road, moves: Moves, now: [Car], from: Size, near: Size, far: Size) {
  require now == road.after(moves).cars, from < now.size, near < now.size, far < now.size
  claim if now[near].lane == now[from].lane
      and now[far].lane == now[from].lane
      and now[from].gap_to(now[near]) <= now[from].gap_to(now[far]) {
    road.cars[from].gap_to(road.cars[near]) <= road.cars[from].gap_to(road.cars[far])
  }
}

// If two racers trade cars and moves, every commuter does just what it would have done anyway.
pub proof fn commuters_treat_racers_alike(
  road: Road,
  moves: Moves,
  traded: Road,
  traded_moves: Moves,
  one: Racer,
  other: Racer,
) {
  require traded.cars.size == road.cars.size
  require every i in 0..road.cars.size { traded.cars[i] == road.cars[trade(i, one, other)] }
  require every i in 0..racer_count { traded_moves[i] == moves[trade(i, one, other)] }

  claim every i in racer_count..road.cars.size {
    traded.after(traded_moves).cars[i] == road.after(moves).cars[i]
  }

  // Before and after steering, the two roads hold the same cars in a different order.
  spec size = road.cars.size
  prove every i in 0..size { road.cars[i] == traded.cars[trade(i, one, other)] }

  spec seen = steer(road.cars, moves)
  spec traded_seen = steer(traded.cars, traded_moves)
  prove every i in 0..size { traded_seen[i] == seen[trade(i, one, other)] }
  prove every i in 0..size { seen[i] == traded_seen[trade(i, one, other)] }
  prove every i in racer_count..size {
    commuter_after(seen[i], seen) == commuter_after(seen[i], traded_seen)
  }
}

spec fn trade(i: Int, one: Int, other: Int) -> Int {
  if i == one { other } else if i == other { one } else { i }
}
