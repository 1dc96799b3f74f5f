// Keeps the record of the waves. A cause becomes a wave once it has brought a commuter to a stop.
import ./blame { Blame, Cause, Link, max_drift, max_turns }
import ./car { Square, cruising_speed }
import ./costs { Ledger, has_cost, total }
import ./road { Racer, Road, racer_count }
import ./timeline { Timeline, Turn }

pub data Spot { turn: Size, square: Square }
pub data Catch { racer: Racer, spot: Spot }

pub data Wave {
  cause: Cause,
  stops: List<Spot> = [],     // Each commuter that stood still in it, turn by turn.
  catches: List<Catch> = [],  // Each time that it slowed a racer below cruising speed.
  first_place: Place,         // Where its first commuter stopped.
  rear_place: Place,          // Where the one that's farthest back did.
} where stops.size > 0

pub type Place = Int where -max_turns * max_drift <= it <= max_turns * max_drift

// All of the waves' stops and catches are in these first turns.
pub spec fn fit_in(waves: [Wave], turns: Int) -> Bool {
  every wave in waves {
    (every spot in wave.stops { 1 <= spot.turn <= turns })
      and every caught in wave.catches { 1 <= caught.spot.turn <= turns }
  }
}

// Each commuter before position `end` that's standing still is noted in the wave of its cause.
spec fn has_stops(waves: [Wave], blame: Blame, end: Int) -> Bool {
  every i, each in blame.road.cars {
    if racer_count <= i < end and each.speed == 0 {
      has_stop(waves, blame.cause_of(i), Spot { turn: blame.turn, square: each.square })
    }
  }
}

spec fn has_stop(waves: [Wave], cause: Cause?, spot: Spot) -> Bool {
  any wave in waves { wave.cause == cause and wave.stops.has(spot) }
}

// Each of the earlier waves is still there, with the same cause and all of its stops.
spec fn keeps_stops(earlier: [Wave], waves: [Wave]) -> Bool {
  earlier.size <= waves.size and every i, wave in earlier {
    waves[i].cause == wave.cause and every spot in wave.stops { waves[i].stops.has(spot) }
  }
}

pub type Tracer {
  pub readonly waves: List<Wave> = [],  // In order of their first stops.
  pub readonly blame: Blame,
  pub readonly ledger: Ledger = Ledger(),

  // The wave that each racer is in, so that a catch is counted only once.
  caught_in: [Cause?; racer_count] = [none; racer_count],
}
  claim fit_in(@waves, @blame.turn)

  // A wave that caught a racer has cost that racer at least one square.
  claim every wave in @waves {
    every caught in wave.catches { has_cost(@ledger.charges, wave.cause, caught.racer) }
  }

pub fn Tracer.new(start: Road) -> Tracer {
  proved require start.is_flowing()

  Tracer { blame: Blame(start) }
}

// The tracer that has followed just these turns, if they make a race.
pub spec fn replayed(start: Road, turns: [Turn]) -> Tracer? {
  last = turns.last() else return if start.is_flowing() { started(start) } else { none }
  tracer = try replayed(start, turns[..turns.size - 1])
  if last.road != tracer.blame.road.after(last.moves) or tracer.blame.turn >= max_turns {
    return none
  }

  followed(tracer, last)
}

// A proof can only run the tracer's code through a function with an optional result, which it reads
// as none if memory runs out. These two are for `replayed`.
fn started(start: Road) -> Tracer? {
  proved require start.is_flowing()

  Tracer(start)
}

fn followed(take tracer: Tracer, turn: Turn) -> Tracer? {
  proved require turn.road == tracer.blame.road.after(turn.moves) and tracer.blame.turn < max_turns

  tracer.follow(turn)
  tracer
}

// Traces a race from its start. That's quick even for a long one, since no driver has to choose.
pub fn Tracer.of(history: Timeline) -> Tracer {
  proved require history.start.is_flowing()
  claim result.blame.road == history.now() and result.blame.turn == history.turns.size
  claim result == replayed(history.start, history.turns)
  claim every racer in 0..racer_count { total(result.ledger.charges, racer) == history.lost(racer) }

  var tracer = Tracer(history.start)
  for played, turn in history.turns {
    invariant tracer.blame.turn == played and tracer.blame.road == history.road_at(played)
    invariant tracer == replayed(history.start, history.turns[..played])

    tracer.follow(turn)
  }

  tracer
}

pub fn Tracer.follow(edit self, turn: Turn) {
  proved require turn.road == @blame.road.after(turn.moves) and @blame.turn < max_turns
  claim @blame.road == turn.road and @blame.turn == old @blame.turn + 1

  // Every commuter that's standing still is noted, and no earlier stop is lost.
  claim has_stops(@waves, @blame, turn.road.cars.size) and keeps_stops(old @waves, @waves)

  claim every racer in 0..racer_count {
    total(@ledger.charges, racer) == total(old @ledger.charges, racer) + turn.road.lost(racer)
  }

  before = @blame.road
  held_up_by = @blame.follow(turn)
  @ledger.follow(before, turn.moves, @blame, held_up_by)

  cars = turn.road.cars
  for i in racer_count..cars.size {
    invariant has_stops(@waves, @blame, i) and keeps_stops(old @waves, @waves)

    if cars[i].speed == 0 { @note_stop(@blame.link_of(i), cars[i].square) }
  }

  for racer in 0..racer_count {
    invariant has_stops(@waves, @blame, cars.size) and keeps_stops(old @waves, @waves)

    @note_catch(racer, held_up_by[racer])
  }
}

fn Tracer.note_stop(edit self, link: Link, square: Square) {
  proved require @blame.turn > 0 and link.place.abs() <= max_turns * max_drift
  claim keeps_stops(old @waves, @waves)
  claim has_stop(@waves, link.cause, Spot { turn: @blame.turn, square })

  Link { cause, place } = link
  spot = Spot { turn: @blame.turn, square }
  if @waves.find_last_where(wave => wave.cause == cause) is some(at) {
    edit wave = @waves[at]
    wave.stops.push(spot)
    wave.rear_place = min(wave.rear_place, place)
  } else {
    @waves.push(Wave { cause, stops: [spot], first_place: place, rear_place: place })
  }
}

// A racer is caught in a wave when one of its cars holds the racer up. That counts once, until the
// racer has left the wave.
fn Tracer.note_catch(edit self, racer: Racer, held_up_by: Cause?) {
  proved require @blame.turn > 0
  proved require if held_up_by is some(cause) { has_cost(@ledger.charges, cause, racer) }
  claim keeps_stops(old @waves, @waves)

  if @caught_in[racer] is some(wave) and not has_left(wave, racer, held_up_by, @blame) { return }
  @caught_in[racer] = none

  cause = held_up_by else return
  at = @waves.find_last_where(wave => wave.cause == cause) else return  // It stopped no commuter.
  spot = Spot { turn: @blame.turn, square: @blame.road.cars[racer].square }
  @waves[at].catches.push(Catch { racer, spot })
  @caught_in[racer] = cause
}

// A racer leaves a wave when it's back at cruising speed, is held up by another move, or does
// something new to be blamed for while that wave isn't holding it.
fn has_left(wave: Cause, racer: Racer, held_up_by: Cause?, blame: Blame) -> Bool {
  is_cruising = blame.road.cars[racer].speed >= cruising_speed
  is_held_by_another = held_up_by is some(cause) and cause != wave
  has_new_blame = blame.cause_of(racer)?.turn == blame.turn
  is_cruising or is_held_by_another or (has_new_blame and held_up_by != wave)
}

pub fn Wave.first_turn(self) -> Size { @stops[0].turn }
pub fn Wave.last_turn(self) -> Size { @stops[@stops.size - 1].turn }

// Counts the squares that the wave has traveled against the traffic, which can be more than a lap.
pub fn Wave.reach(self) -> Int { @first_place - @rear_place }
