// Puts each slow car down to something that a racer did. This only watches the road, and never
// affects it.
//
// Every car that's below cruising speed carries a cause. A racer gets a new one by braking, cutting
// in or dawdling, and a car that's held up takes the cause of the car ahead. But the cars behind a
// racer go by where it began the turn, so only a cut-in and brake lights can affect them at once.
import ./car { Car, Lane, cruising_speed, ring_size }
import ./road { Move, Moves, Racer, Road, have_headway, racer_count, slowing_has_a_reason }
import ./timeline { Turn }

pub type Act = braking | cutting_in | dawdling
pub data Cause { author: Racer, act: Act, turn: Size, lane: Lane }

// The cause that a car carries. `place` counts the squares from the act to the car, along the way
// that the cause came, so it's negative behind the act and doesn't wrap around with the ring.
pub data Link { cause: Cause, place: Int }

// No race can be longer, since its history is a list.
pub const max_turns = 1 << 48
pub type TurnCount = Int where 0 <= it <= max_turns

// A place moves less than this in a turn, since its car drives once and it's handed back six times.
pub const max_drift = 7 * ring_size

spec fn are_within(links: [Link?], limit: Int) -> Bool {
  every each in links {
    if each is some(link) { -limit <= link.place <= limit }
  }
}

// Each cause is one of the earlier ones, or is from a move in this turn that wasn't `faster`.
spec fn are_known(links: [Link?], earlier: [Link?], moves: Moves, turn: Int) -> Bool {
  every each in links {
    if each is some(link) {
      (any given in earlier { given?.cause == link.cause })
        or (link.cause.turn == turn and moves[link.cause.author] != :faster)
    }
  }
}

// The cause is a brake or a dawdle that was made in this turn.
spec fn is_new_slowing(cause: Cause?, turn: Int) -> Bool {
  cause is some(made) and made.turn == turn and made.act != :cutting_in
}

// The car is a commuter who had room, and was stopped by this racer's brake lights.
spec fn is_stopped_by(racer: Racer?, position: Size, before: [Car], cars: [Car]) -> Bool {
  racer is some(braker)
    and racer_count <= position < cars.size == before.size
    and cars[position].speed == 0
    and cars[braker].is_braking
    and next_in_lane(position, cars) == braker
    and cars[position].gap_to(before[braker]) > 0
}

pub type Blame { pub readonly road: Road, pub readonly turn: TurnCount = 0, links: List<Link?> }
  claim have_headway(@road.cars)
  claim @links.size == @road.cars.size
  claim are_within(@links, @turn * max_drift)
  claim every each in @links {
    if each is some(link) { link.cause.turn <= @turn }
  }

  // Every slow car has a racer to blame, and no other car does.
  claim every i, each in @road.cars { (each.speed < cruising_speed) == (@links[i] is not none) }

pub fn Blame.new(take start: Road) -> Blame {
  proved require start.is_flowing()  // A jam that's there from the start would have no author.

  Blame { links: start.cars.map(_ => none), road: start }
}

pub fn Blame.link_of(self, position: Size) -> Link {
  proved require position < @road.cars.size and @road.cars[position].speed < cruising_speed
  claim result == @links[position]
  claim result.place.abs() <= max_turns * max_drift

  @links[position] else panic("every slow car has a cause")
}

pub fn Blame.cause_of(self, position: Size) -> Cause? {
  proved require position < @road.cars.size

  @links[position]?.cause
}

// Returns, for each racer who was held up in this turn, the cause of the car that held it.
pub fn Blame.follow(edit self, turn: Turn) -> List<Cause?> {
  proved require turn.road == @road.after(turn.moves) and @turn < max_turns
  claim @road == turn.road and @turn == old @turn + 1 and result.size == racer_count
  claim every racer, holder in result {
    if holder is not none { turn.road.cars[racer].speed < cruising_speed }
  }

  // A commuter that had stopped keeps its cause, whatever happens ahead of it.
  claim every i in racer_count..@links.size {
    if (old @road).cars[i].speed == 0 { @links[i]?.cause == (old @links)[i]?.cause }
  }

  // Causes are only handed on, apart from those of racers who did more than speed up in this turn.
  claim are_known(@links, old @links, turn.moves, @turn)

  // In its own turn, a brake or a dawdle is blamed for no commuter but one that its lights stopped,
  // and for no other racer but one that runs into that commuter.
  claim every i in racer_count..@links.size {
    if is_new_slowing(@links[i]?.cause, @turn) {
      is_stopped_by(@links[i]?.cause.author, i, (old @road).cars, @road.cars)
    }
  }

  claim every racer, holder in result {
    if is_new_slowing(holder, @turn) {
      is_stopped_by(holder?.author, next_in_lane(racer, @road.cars), (old @road).cars, @road.cars)
    }
  }

  claim every racer in 0..racer_count {
    if is_new_slowing(@links[racer]?.cause, @turn) {
      @links[racer]?.cause.author == racer or @links[racer]?.cause == result[racer]
    }
  }

  number = @turn + 1
  (before, cars) = (@road.cars[..], turn.road.cars[..])
  kept = @kept_in(turn)
  brought = @brought_to(turn, kept)
  may_queue =
    List.filled_by(cars.size, i => i < racer_count and not answers_for_move(i, before, cars))

  // A racer who joins a queue passes on its cause, rather than start a new wave. That takes a pass
  // for each racer, since they may all stand nose to tail.
  var shown = shown_behind(kept, brought, before, cars)
  for pass in 0..racer_count {
    invariant are_within(shown, @turn * max_drift + (pass + 1) * ring_size)
    invariant shown.size == cars.size
    invariant every i in racer_count..cars.size { shown[i] == kept[i] }
    invariant are_known(shown, @links, turn.moves, number)
    invariant every each in shown { not is_new_slowing(each?.cause, number) }
    invariant every i in 0..cars.size {
      if before[i].speed < cruising_speed or cars[i].lane != before[i].lane { shown[i] is not none }
    }

    shown = spread(shown, cars, may_queue)
  }

  // The rest is in the order that the cars drove.
  commuted = after_commuters(shown, brought, before, cars)
  prove are_within(commuted, @turn * max_drift + 6 * ring_size)
  driven = after_racers(commuted, brought, cars, may_queue)

  // Each pass keeps what the one before it had. These steps keep the search short.
  prove are_known(commuted, @links, turn.moves, number)
  prove are_known(driven, @links, turn.moves, number)
  prove are_within(driven, number * max_drift)

  // A slow car was slow before, and so had a cause, or else it has just been given one.
  prove every i in racer_count..cars.size {
    if cars[i].speed < cruising_speed and before[i].speed >= cruising_speed {
      commuted[i] is not none
    }
  } by {
    slowing_has_a_reason(@road, turn.moves, cars, i, next_in_lane(i, cars))
  }

  prove every i in 0..racer_count {
    if cars[i].speed < cruising_speed and before[i].speed >= cruising_speed {
      driven[i] is not none
    }
  } by {
    slowing_has_a_reason(@road, turn.moves, cars, i, next_in_lane(i, cars))
  }

  self = Blame { road: turn.road, turn: number, links: for_slow_cars(driven, cars) }
  List.filled_by(racer_count, racer => from_holder(racer, commuted, cars)?.cause)
}

// Gives each car the cause that it had, at the place that it drives to in this turn.
fn Blame.kept_in(self, turn: Turn) -> List<Link?> {
  proved require turn.road.cars.size == @links.size
  claim result.size == @links.size

  List.filled_by(@links.size, i => {
    @links[i].map(link => Link { ..link, place: link.place + turn.road.cars[i].speed })
  })
}

// Gives each car the cause of what it does in this turn, or else the one that it kept.
fn Blame.brought_to(self, turn: Turn, kept: [Link?]) -> List<Link?> {
  proved require turn.road.cars.size == @links.size == kept.size
  claim result.size == @links.size

  List.filled_by(@links.size, i => {
    now = turn.road.cars[i]
    if i < racer_count and act_of(i, turn.moves[i], @road.cars[i], now, kept[i]) is some(act) {
      Link { cause: Cause { author: i, act, turn: @turn + 1, lane: now.lane }, place: 0 }
    } else {
      kept[i]
    }
  })
}

// Each car shows the one behind it what was slowing it already, unless it has just cut in.
fn shown_behind(kept: [Link?], brought: [Link?], before: [Car], cars: [Car]) -> List<Link?> {
  proved require kept.size == brought.size == before.size == cars.size

  List.filled_by(cars.size, i => if cars[i].lane == before[i].lane { kept[i] } else { brought[i] })
}

// A stopped commuter keeps its cause. A moving one takes the brake that stops it, or else what the
// car that holds it up is showing.
fn after_commuters(shown: [Link?], brought: [Link?], before: [Car], cars: [Car]) -> List<Link?> {
  proved require shown.size == brought.size == before.size == cars.size
    and are_within(shown, max_turns * max_drift)
    and are_within(brought, max_turns * max_drift)
  claim result.size == cars.size

  List.filled_by(cars.size, i => if i < racer_count or before[i].speed == 0 {
    shown[i]
  } else if is_stopped_short(i, before, cars) {
    from_holder(i, brought, cars)
  } else {
    from_holder(i, shown, cars) else shown[i]
  })
}

// A racer takes the cause of the queue that holds it up, or else the one that it brought.
fn after_racers(
  commuted: [Link?],
  brought: [Link?],
  cars: [Car],
  may_queue: [Bool],
) -> List<Link?> {
  proved require commuted.size == brought.size == cars.size == may_queue.size
    and are_within(commuted, max_turns * max_drift)

  List.filled_by(cars.size, i => if i >= racer_count {
    commuted[i]
  } else if may_queue[i] {
    from_holder(i, commuted, cars) else brought[i]
  } else {
    brought[i]
  })
}

fn for_slow_cars(links: [Link?], cars: [Car]) -> List<Link?> {
  proved require links.size == cars.size

  List.filled_by(cars.size, i => if cars[i].speed < cruising_speed { links[i] } else { none })
}

// Says what a racer did in this turn that it could be blamed for.
fn act_of(racer: Racer, move: Move, before: Car, now: Car, kept: Link?) -> Act? {
  if move == :brake { return :braking }
  if now.lane != before.lane { return :cutting_in }

  is_dawdling = move != :faster and now.speed < cruising_speed and not now.is_held
  if is_dawdling and kept?.cause.author != racer { :dawdling } else { none }
}

// Says whether a racer keeps the blame for its move, even if the car ahead holds it up. A cut-in is
// its own unless that car is standing still, and a brake is if the lights stopped a commuter who
// had room to go on.
fn answers_for_move(racer: Racer, before: [Car], cars: [Car]) -> Bool {
  proved require racer < cars.size == before.size

  if cars[racer].lane != before[racer].lane {
    ahead = next_in_lane(racer, cars)
    return before[ahead].speed > 0 or cars[ahead].speed > 0
  }

  for i in racer_count..cars.size {
    if is_stopped_short(i, before, cars) and next_in_lane(i, cars) == racer { return true }
  }

  false
}

// Says whether a commuter had room to go on, but was stopped by the brake lights ahead of it.
fn is_stopped_short(commuter: Size, before: [Car], cars: [Car]) -> Bool {
  proved require commuter < cars.size == before.size

  (own, ahead) = (cars[commuter], next_in_lane(commuter, cars))
  own.is_held and own.speed == 0 and cars[ahead].is_braking and own.gap_to(before[ahead]) > 0
}

// Gives each chosen car that was held up the cause of the car ahead, if that has one.
fn spread(links: [Link?], cars: [Car], is_chosen: [Bool]) -> List<Link?> {
  proved require links.size == cars.size == is_chosen.size
    and are_within(links, max_turns * max_drift)
  claim result.size == links.size

  List.filled_by(cars.size, i => if is_chosen[i] {
    from_holder(i, links, cars) else links[i]
  } else {
    links[i]
  })
}

fn from_holder(position: Size, links: [Link?], cars: [Car]) -> Link? {
  proved require position < cars.size == links.size and are_within(links, max_turns * max_drift)

  held = cars[position]
  if not held.is_held or held.speed >= cruising_speed { return none }
  ahead = next_in_lane(position, cars)
  link = try links[ahead]
  Link { ..link, place: link.place - held.gap_to(cars[ahead]) - 1 }
}

fn next_in_lane(position: Size, cars: [Car]) -> Size {
  proved require position < cars.size
  claim result < cars.size and cars[result].lane == cars[position].lane
  claim cars[position].gap_to(cars[result]) == cars[position].room(cars)

  behind = cars[position]
  room = behind.room(cars)
  cars.find_where(other => other.lane == behind.lane and behind.gap_to(other) == room)
    else panic("a car that's alone in its lane is behind itself")
}
