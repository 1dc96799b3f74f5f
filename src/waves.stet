// Traces each jam to the racer who started it. This only watches the road, and never affects it.
//
// Every car that's below cruising speed carries a cause. A racer gets a new one by braking, cutting
// in or dawdling, and a car that's held up takes the cause of the car ahead. A cause becomes a wave
// once it has brought a commuter to a stop.
import ./car { Car, Lane, Square, cruising_speed, ring_size }
import ./road { Move, Racer, Road, racer_count }
import ./timeline { Turn }

pub type Act = braking | cutting_in | dawdling
pub data Cause { author: Racer, act: Act, turn: Size, lane: Lane }
pub data Spot { turn: Size, square: Square }
pub data Catch { racer: Racer, spot: Spot }

pub data Wave {
  cause: Cause,
  stops: List<Spot> = [],     // Each commuter that stood still in it, turn by turn.
  catches: List<Catch> = [],  // Each time that it slowed a racer below cruising speed.
}

pub type Tracer {
  pub readonly waves: List<Wave> = [],  // In order of their first stops.
  pub readonly turn: Size = 0,
  causes: List<Cause?>,                                    // One for each car.
  caught_in: [Cause?; racer_count] = [none; racer_count],  // So that each catch is counted once.
}

// The road's traffic has to be flowing freely, or a jam would have no author.
pub fn Tracer.new(start: Road) -> Tracer { Tracer { causes: start.cars.map(_ => none) } }

pub fn Tracer.follow(edit self, before: Road, turn: Turn) {
  @turn += 1
  cars = turn.road.cars
  for racer in 0..racer_count {
    @note_act(racer, turn.moves[racer], before.cars[racer], cars[racer])
  }

  // A racer who joins a queue passes on its cause, rather than start a new wave. That takes a pass
  // for each racer, since they may all stand nose to tail.
  for _ in 0..racer_count { @spread(cars, i => i < racer_count) }

  // The rest is in the order that the cars drove. A stopped commuter keeps its cause.
  @spread(cars, i => i >= racer_count and before.cars[i].speed > 0)
  offered = copy @causes
  @spread(cars, i => i < racer_count)

  for i in racer_count..cars.size {
    if cars[i].speed == 0 { @note_stop(@cause_of(i), cars[i].square) }
  }

  for racer in 0..racer_count {
    if is_held_up(cars[racer]) and offered[next_in_lane(cars[racer], cars)] is some(cause) {
      @note_catch(cause, racer, cars[racer].square)
    }
  }

  for i, each in cars {
    if each.speed >= cruising_speed { @causes[i] = none }
  }

  for racer in 0..racer_count {
    if @caught_in[racer] != @causes[racer] { @caught_in[racer] = none }
  }
}

fn is_held_up(car: Car) -> Bool { car.is_held and car.speed < cruising_speed }

fn Tracer.cause_of(self, position: Size) -> Cause {
  @causes[position] else panic("traffic slows only when a racer disturbs it")
}

fn Tracer.note_act(edit self, racer: Racer, move: Move, before: Car, now: Car) {
  is_already_to_blame = @causes[racer]?.author == racer
  is_dawdling = move != :faster and now.speed < cruising_speed and not now.is_held
  act: Act = if move == :brake {
    :braking
  } else if now.lane != before.lane {
    :cutting_in
  } else if is_dawdling and not is_already_to_blame {
    :dawdling
  } else {
    return
  }

  @causes[racer] = Cause { author: racer, act, turn: @turn, lane: now.lane }
}

// Gives each chosen car that was held up the cause of the car ahead, if that has one.
fn Tracer.spread(edit self, cars: [Car], is_chosen: fn(Size) -> Bool) {
  offered = copy @causes
  for i, each in cars {
    if is_chosen(i) and is_held_up(each) {
      @causes[i] = offered[next_in_lane(each, cars)] else offered[i]
    }
  }
}

fn next_in_lane(behind: Car, cars: [Car]) -> Size {
  room = behind.room(cars)
  cars.find_where(other => other.lane == behind.lane and behind.gap_to(other) == room)
    else panic("a car that's alone in its lane is behind itself")
}

fn Tracer.note_stop(edit self, cause: Cause, square: Square) {
  spot = Spot { turn: @turn, square }
  if @waves.find_last_where(wave => wave.cause == cause) is some(at) {
    @waves[at].stops.push(spot)
  } else {
    @waves.push(Wave { cause, stops: [spot] })
  }
}

fn Tracer.note_catch(edit self, cause: Cause, racer: Racer, square: Square) {
  if @caught_in[racer] == cause { return }
  at = @waves.find_last_where(wave => wave.cause == cause) else return  // It stopped no commuter.
  @caught_in[racer] = cause
  @waves[at].catches.push(Catch { racer, spot: Spot { turn: @turn, square } })
}

pub fn Wave.first_turn(self) -> Size { @stops[0].turn }
pub fn Wave.last_turn(self) -> Size { @stops[@stops.size - 1].turn }

// Counts the squares that the wave has traveled against the traffic, which can be more than a lap.
pub fn Wave.reach(self) -> Int {
  half = ring_size / 2
  var behind = 0, farthest = 0
  for i in 1..@stops.size {
    behind += (@stops[i - 1].square - @stops[i].square + half).floor_mod(ring_size) - half
    farthest = max(farthest, behind)
  }

  farthest
}
