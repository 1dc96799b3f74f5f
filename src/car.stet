// One car on the ring, and how far it is from the others.

pub const ring_size = 60
pub const cruising_speed = 3  // Commuters never go faster than this.
pub const top_speed = 5
pub const restart_delay = 2  // A stopped commuter waits this many turns with room to move.

// Traffic drives toward the higher squares, and the last square leads to the first.
pub type Square = Int where 0 <= it < ring_size
pub type Gap = Int where 0 <= it < ring_size
pub type Speed = Int where 0 <= it <= top_speed
pub type Wait = Int where 0 <= it <= restart_delay

pub table Lane | other: Lane {
  inner        | :outer
  outer        | :inner
}

// A car doesn't say who drives it, so the rules of the road can't tell one racer from another.
pub data Car {
  lane: Lane,
  square: Square,
  speed: Speed = cruising_speed,  // How far it moved in the last turn.
  waited: Wait = 0,
  is_braking: Bool = false,  // Its brake lights are on.
  is_held: Bool = false,     // The car ahead kept it from going any faster.
}

// Counts the squares between two cars, going forward. A car is nearly a whole lap behind itself.
pub fn Car.gap_to(self, ahead: Car) -> Gap {
  claim (@square + result + 1) % ring_size == ahead.square

  between = ahead.square - @square - 1
  if between < 0 { between + ring_size } else { between }
}

// Counts the empty squares before the next car in this car's lane.
pub fn Car.room(self, cars: [Car]) -> Gap {
  claim every other in cars {
    if other.lane == @lane { result <= @gap_to(other) }
  }

  claim result == ring_size - 1
    or any other in cars { other.lane == @lane and result == @gap_to(other) }

  var room: Gap = ring_size - 1
  for other in cars {
    if other.lane == @lane { room = min(room, @gap_to(other)) }
  }

  room
}

pub fn Car.has_car_beside(self, cars: [Car]) -> Bool {
  cars.any(other => other.lane != @lane and other.square == @square)
}

// Drives at the wanted speed, or as near to it as the room allows.
pub fn Car.driven(self, wanted: Speed, room: Gap) -> Car {
  speed = min(wanted, room)
  Car { ..self, square: (@square + speed) % ring_size, speed, waited: 0, is_held: speed < wanted }
}
