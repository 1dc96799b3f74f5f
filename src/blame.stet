// Puts each slow car down to something that a racer did. This only watches the road, and never
// affects it.
//
// Every car that's below cruising speed carries a cause. A racer gets a new one by braking, cutting
// in or dawdling, and a car that's held up takes the cause of the car ahead.
import ./car { Car, Lane, cruising_speed }
import ./road { Move, Racer, Road, have_headway, racer_count, slowing_has_a_reason }
import ./timeline { Turn }

pub type Act = braking | cutting_in | dawdling
pub data Cause { author: Racer, act: Act, turn: Size, lane: Lane }

// The cause that a car carries. `place` counts the squares from the act to the car, along the way
// that the cause came, so it's negative behind the act and doesn't wrap around with the ring.
pub data Link { cause: Cause, place: Int }

pub type Blame { pub readonly road: Road, pub readonly turn: Size = 0, links: List<Link?> }
  claim have_headway(@road.cars)
  claim @links.size == @road.cars.size

  // Every slow car has a racer to blame, and no other car does.
  claim every i, each in @road.cars { (each.speed < cruising_speed) == (@links[i] is not none) }

pub fn Blame.new(take start: Road) -> Blame {
  proved require start.is_flowing()  // A jam that's there from the start would have no author.

  Blame { links: start.cars.map(_ => none), road: start }
}

pub fn Blame.link_of(self, position: Size) -> Link {
  proved require position < @road.cars.size and @road.cars[position].speed < cruising_speed
  claim never panics

  @links[position] else panic("every slow car has a cause")
}

pub fn Blame.cause_of(self, racer: Racer) -> Cause? { @links[racer]?.cause }

// Returns, for each racer who was held up in this turn, the cause of the car that held it.
pub fn Blame.follow(edit self, turn: Turn) -> List<Cause?> {
  proved require turn.road == @road.after(turn.moves)
  claim @road == turn.road and @turn == old @turn + 1 and result.size == racer_count

  (before, cars) = (@road.cars[..], turn.road.cars[..])
  brought = List.filled_by(cars.size, i => {
    kept = @links[i].map(link => Link { ..link, place: link.place + cars[i].speed })
    if i < racer_count and act_of(i, turn.moves[i], before[i], cars[i], kept) is some(act) {
      Link { cause: Cause { author: i, act, turn: @turn + 1, lane: cars[i].lane }, place: 0 }
    } else {
      kept
    }
  })

  // A racer who joins a queue passes on its cause, rather than start a new wave. That takes a pass
  // for each racer, since they may all stand nose to tail.
  var shown = copy brought
  for _ in 0..racer_count {
    invariant shown.size == cars.size
    invariant every i in 0..cars.size {
      if brought[i] is not none { shown[i] is not none }
    }

    shown = spread(shown, cars, i => i < racer_count)
  }

  // The rest is in the order that the cars drove. A stopped commuter keeps its cause.
  commuted = spread(shown, cars, i => i >= racer_count and before[i].speed > 0)
  driven = spread(commuted, cars, i => i < racer_count)

  prove every i in 0..cars.size {
    if cars[i].speed < cruising_speed and before[i].speed < cruising_speed { shown[i] is not none }
  }

  prove every i in racer_count..cars.size {
    if cars[i].speed < cruising_speed and before[i].speed >= cruising_speed {
      commuted[i] is not none
    }
  } by {
    slowing_has_a_reason(@road, turn.moves, cars, i, next_in_lane(i, cars))
  }

  prove every i in 0..racer_count {
    if cars[i].speed < cruising_speed and before[i].speed >= cruising_speed {
      driven[i] is not none
    }
  } by {
    slowing_has_a_reason(@road, turn.moves, cars, i, next_in_lane(i, cars))
  }

  self = Blame {
    road: turn.road,
    turn: @turn + 1,
    links: List.filled_by(cars.size, i => if cars[i].speed < cruising_speed {
      driven[i]
    } else {
      none
    }),
  }

  List.filled_by(racer_count, racer => from_holder(racer, commuted, cars)?.cause)
}

// Says what a racer did in this turn that it could be blamed for.
fn act_of(racer: Racer, move: Move, before: Car, now: Car, kept: Link?) -> Act? {
  if move == :brake { return :braking }
  if now.lane != before.lane { return :cutting_in }

  is_dawdling = move != :faster and now.speed < cruising_speed and not now.is_held
  if is_dawdling and kept?.cause.author != racer { :dawdling } else { none }
}

// Gives each chosen car that was held up the cause of the car ahead, if that has one.
fn spread(links: [Link?], cars: [Car], is_chosen: fn(Size) -> Bool) -> List<Link?> {
  List.filled_by(cars.size, i => if is_chosen(i) {
    from_holder(i, links, cars) else links[i]
  } else {
    links[i]
  })
}

fn from_holder(position: Size, links: [Link?], cars: [Car]) -> Link? {
  held = cars[position]
  if not held.is_held or held.speed >= cruising_speed { return none }
  ahead = next_in_lane(position, cars)
  link = try links[ahead]
  Link { ..link, place: link.place - held.gap_to(cars[ahead]) - 1 }
}

fn next_in_lane(position: Size, cars: [Car]) -> Size {
  require position < cars.size
  claim never panics
  claim result < cars.size and cars[result].lane == cars[position].lane
  claim cars[position].gap_to(cars[result]) == cars[position].room(cars)

  behind = cars[position]
  room = behind.room(cars)
  cars.find_where(other => other.lane == behind.lane and behind.gap_to(other) == room)
    else panic("a car that's alone in its lane is behind itself")
}
