// Traces each jam to the racer who started it. This only watches the road, and never affects it.
//
// Every car that's below cruising speed carries a cause. A racer gets a new one by braking, cutting
// in or dawdling, and a car that's held up takes the cause of the car ahead. A cause becomes a wave
// once it has brought a commuter to a stop.
import ./car { Car, Lane, Square, cruising_speed }
import ./road { Move, Racer, Road, racer_count }
import ./timeline { Turn }

pub type Act = braking | cutting_in | dawdling
pub data Cause { author: Racer, act: Act, turn: Size, lane: Lane }
pub data Spot { turn: Size, square: Square }
pub data Catch { racer: Racer, spot: Spot }

pub data Wave {
  cause: Cause,
  stops: List<Spot> = [],     // Each commuter that stood still in it, turn by turn.
  catches: List<Catch> = [],  // Each time that it slowed a racer below cruising speed.
  first_place: Int,           // Where its first commuter stopped.
  rear_place: Int,            // Where the one that's farthest back did.
}

// The cause that a car carries. `place` counts the squares from the act to the car, along the way
// that the cause came, so it's negative behind the act and doesn't wrap around with the ring.
data Link { cause: Cause, place: Int }

pub type Tracer {
  pub readonly waves: List<Wave> = [],  // In order of their first stops.
  pub readonly turn: Size = 0,
  links: List<Link?>,                                      // One for each car.
  caught_in: [Cause?; racer_count] = [none; racer_count],  // So that each catch is counted once.
}

// The road's traffic has to be flowing freely, or a jam would have no author.
pub fn Tracer.new(start: Road) -> Tracer { Tracer { links: start.cars.map(_ => none) } }

pub fn Tracer.follow(edit self, before: Road, turn: Turn) {
  @turn += 1
  cars = turn.road.cars
  for i, each in cars {
    if edit @links[i] is some(link) { link.place += each.speed }
  }

  for racer in 0..racer_count {
    @note_act(racer, turn.moves[racer], before.cars[racer], cars[racer])
  }

  // A racer who joins a queue passes on its cause, rather than start a new wave. That takes a pass
  // for each racer, since they may all stand nose to tail.
  for _ in 0..racer_count { @spread(cars, i => i < racer_count) }

  // The rest is in the order that the cars drove. A stopped commuter keeps its cause.
  @spread(cars, i => i >= racer_count and before.cars[i].speed > 0)
  offered = copy @links
  @spread(cars, i => i < racer_count)

  for i in racer_count..cars.size {
    if cars[i].speed == 0 { @note_stop(@link_of(i), cars[i].square) }
  }

  for racer in 0..racer_count {
    if is_held_up(cars[racer]) and offered[next_in_lane(cars[racer], cars)] is some(link) {
      @note_catch(link.cause, racer, cars[racer].square)
    }
  }

  for i, each in cars {
    if each.speed >= cruising_speed { @links[i] = none }
  }

  for racer in 0..racer_count {
    if @caught_in[racer] != @links[racer]?.cause { @caught_in[racer] = none }
  }
}

fn is_held_up(car: Car) -> Bool { car.is_held and car.speed < cruising_speed }

fn Tracer.link_of(self, position: Size) -> Link {
  @links[position] else panic("traffic slows only when a racer disturbs it")
}

fn Tracer.note_act(edit self, racer: Racer, move: Move, before: Car, now: Car) {
  is_already_to_blame = @links[racer]?.cause.author == racer
  is_dawdling = move != :faster and now.speed < cruising_speed and not now.is_held
  act: Act = if move == :brake {
    :braking
  } else if now.lane != before.lane {
    :cutting_in
  } else if is_dawdling and not is_already_to_blame {
    :dawdling
  } else {
    return
  }

  @links[racer] = Link {
    cause: Cause { author: racer, act, turn: @turn, lane: now.lane },
    place: 0,
  }
}

// Gives each chosen car that was held up the cause of the car ahead, if that has one.
fn Tracer.spread(edit self, cars: [Car], is_chosen: fn(Size) -> Bool) {
  offered = copy @links
  for i, each in cars {
    if not is_chosen(i) or not is_held_up(each) { continue }
    ahead = next_in_lane(each, cars)
    if offered[ahead] is some(link) {
      @links[i] = Link { ..link, place: link.place - each.gap_to(cars[ahead]) - 1 }
    }
  }
}

fn next_in_lane(behind: Car, cars: [Car]) -> Size {
  room = behind.room(cars)
  cars.find_where(other => other.lane == behind.lane and behind.gap_to(other) == room)
    else panic("a car that's alone in its lane is behind itself")
}

fn Tracer.note_stop(edit self, link: Link, square: Square) {
  Link { cause, place } = link
  spot = Spot { turn: @turn, square }
  if @waves.find_last_where(wave => wave.cause == cause) is some(at) {
    edit wave = @waves[at]
    wave.stops.push(spot)
    wave.rear_place = min(wave.rear_place, place)
  } else {
    @waves.push(Wave { cause, stops: [spot], first_place: place, rear_place: place })
  }
}

fn Tracer.note_catch(edit self, cause: Cause, racer: Racer, square: Square) {
  if @caught_in[racer] == cause { return }
  at = @waves.find_last_where(wave => wave.cause == cause) else return  // It stopped no commuter.
  @caught_in[racer] = cause
  @waves[at].catches.push(Catch { racer, spot: Spot { turn: @turn, square } })
}

pub fn Wave.first_turn(self) -> Size { @stops[0].turn }
pub fn Wave.last_turn(self) -> Size { @stops[@stops.size - 1].turn }

// Counts the squares that the wave has traveled against the traffic, which can be more than a lap.
pub fn Wave.reach(self) -> Int { @first_place - @rear_place }
