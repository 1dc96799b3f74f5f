// Puts each slow car down to something that a racer did. This only watches the road, and never
// affects it.
//
// Every car that's below cruising speed carries a cause. A racer gets a new one by braking, cutting
// in or dawdling, and a car that's held up takes the cause of the car ahead. But the cars behind a
// racer go by where it began the turn, so only a cut-in and brake lights can affect them at once.
part proofs/blame

import ./car { Car, Lane, cruising_speed, ring_size }
import ./road { Move, Moves, Racer, Road, have_headway, racer_count, slowing_has_a_reason }
import ./timeline { Turn }

pub type Act = braking | cutting_in | dawdling
pub data Cause { author: Racer, act: Act, turn: Size, lane: Lane }

// The cause that a car carries. `place` counts the squares from the act to the car, along the way
// that the cause came, so it's negative behind the act and doesn't wrap around with the ring.
pub data Link { cause: Cause, place: Int }

// No race can be longer, since its history is a list.
pub const max_turns = 1 << 48
pub type TurnCount = Int where 0 <= it <= max_turns

// A place moves less than this in a turn, since its car drives once and it's handed back six times.
pub const max_drift = 7 * ring_size

spec fn are_within(links: [Link?], limit: Int) -> Bool {
  every each in links {
    if each is some(link) { -limit <= link.place <= limit }
  }
}

// Each cause is one of the earlier ones, or is from a move in this turn that wasn't `faster`.
spec fn are_known(links: [Link?], earlier: [Link?], moves: Moves, turn: Int) -> Bool {
  every each in links {
    if each is some(link) {
      (any given in earlier { given?.cause == link.cause })
        or (link.cause.turn == turn and moves[link.cause.author] != :faster)
    }
  }
}

// The cause is a brake or a dawdle that was made in this turn.
spec fn is_new_slowing(cause: Cause?, turn: Int) -> Bool {
  cause is some(made) and made.turn == turn and made.act != :cutting_in
}

// The car is a commuter who had room, and was stopped by this racer's brake lights.
spec fn is_stopped_by(racer: Racer?, position: Size, before: [Car], cars: [Car]) -> Bool {
  racer is some(braker)
    and racer_count <= position < cars.size == before.size
    and cars[position].speed == 0
    and cars[braker].is_braking
    and next_in_lane(position, cars) == braker
    and cars[position].gap_to(before[braker]) > 0
}

// In its own turn, a brake or a dawdle is blamed for no commuter but one that its lights stopped,
// and for no other racer but one that runs into that commuter.
spec fn blames_only_behind_lights(
  links: [Link?],
  held_up_by: [Cause?],
  before: [Car],
  cars: [Car],
  turn: Int,
) -> Bool {
  links.size == cars.size >= held_up_by.size == racer_count
    and (every i in racer_count..links.size {
      if is_new_slowing(links[i]?.cause, turn) {
        is_stopped_by(links[i]?.cause.author, i, before, cars)
      }
    })
    and (every racer, cause in held_up_by {
      if is_new_slowing(cause, turn) {
        is_stopped_by(cause?.author, next_in_lane(racer, cars), before, cars)
      }
    })
    and every racer in 0..racer_count {
      if is_new_slowing(links[racer]?.cause, turn) {
        links[racer]?.cause.author == racer or links[racer]?.cause == held_up_by[racer]
      }
    }
}

pub type Blame { pub readonly road: Road, pub readonly turn: TurnCount = 0, links: List<Link?> }
  claim have_headway(@road.cars)
  claim @links.size == @road.cars.size
  claim are_within(@links, @turn * max_drift)
  claim every each in @links {
    if each is some(link) { link.cause.turn <= @turn }
  }

  // Every slow car has a racer to blame, and no other car does.
  claim every i, each in @road.cars { (each.speed < cruising_speed) == (@links[i] is not none) }

pub fn Blame.new(take start: Road) -> Blame {
  proved require start.is_flowing()  // A jam that's there from the start would have no author.

  Blame { links: start.cars.map(_ => none), road: start }
}

pub fn Blame.link_of(self, position: Size) -> Link {
  proved require position < @road.cars.size and @road.cars[position].speed < cruising_speed
  claim result == @links[position]
  claim result.place.abs() <= max_turns * max_drift

  @links[position] else panic("every slow car has a cause")
}

pub fn Blame.cause_of(self, position: Size) -> Cause? {
  proved require position < @road.cars.size

  @links[position]?.cause
}

// Follows one turn. Returns, for each racer who was held up in it, the cause of the car ahead.
pub fn Blame.follow(edit self, turn: Turn) -> List<Cause?> {
  proved require turn.road == @road.after(turn.moves) and @turn < max_turns
  claim @road == turn.road and @turn == old @turn + 1 and result.size == racer_count
  claim every racer, cause in result {
    if cause is not none { turn.road.cars[racer].speed < cruising_speed }
  }

  // A commuter that had stopped keeps its cause, whatever happens ahead of it.
  claim every i in racer_count..@links.size {
    if (old @road).cars[i].speed == 0 { @links[i]?.cause == (old @links)[i]?.cause }
  }

  // Causes are only handed on, apart from those of racers who did more than speed up in this turn.
  claim are_known(@links, old @links, turn.moves, @turn)
  claim blames_only_behind_lights(@links, result, (old @road).cars, @road.cars, @turn)

  // The causes are handed on in the order that the road plays the turn.
  handover = Handover { earlier: self, turn }
  var links = handover.after_steering()
  links = handover.after_queueing(links)
  links = handover.after_commuters(links)
  held_up_by = List.filled_by(racer_count, racer => handover.from_car_ahead(racer, links)?.cause)
  links = handover.after_racers(links)

  self = Blame { road: turn.road, turn: handover.number(), links }
  held_up_by
}

// One turn, and the blame as it stood before it. Each of its four steps returns a link for every
// car.
type Handover { earlier: read Blame, turn: read Turn }
  claim @turn.road == @earlier.road.after(@turn.moves) and @earlier.turn < max_turns

fn Handover.before(self) -> [Car] { @earlier.road.cars }
fn Handover.now(self) -> [Car] { @turn.road.cars }
fn Handover.number(self) -> TurnCount { @earlier.turn + 1 }

// 1. The racers steer. One who cuts in is in the way at once, and every other car carries on with
// the cause that it had.
fn Handover.after_steering(self) -> List<Link?> {
  claim @are_sound(result, 1) and @are_ready_to_drive(result)

  List.filled_by(@now().size, i => if @has_cut_in(i) { @own_act(i) } else { @carried_on(i) })
}

// 2. A racer in a queue passes on its cause, rather than start a new wave. That takes a pass for
// each racer, since they may all stand nose to tail.
fn Handover.after_queueing(self, take links: List<Link?>) -> List<Link?> {
  proved require @are_sound(links, 1) and @are_ready_to_drive(links)
  claim @are_sound(result, 5) and @are_ready_to_drive(result)

  for pass in 0..racer_count {
    invariant @are_sound(links, 1 + pass) and @are_ready_to_drive(links)

    links = List.filled_by(links.size, i => @from_queue(i, links) else links[i])
  }

  links
}

// 3. The commuters drive. A stopped one keeps its cause. A moving one takes the brake that stops it
// short, or else the cause of the car that holds it up.
fn Handover.after_commuters(self, links: [Link?]) -> List<Link?> {
  proved require @are_sound(links, 5) and @are_ready_to_drive(links)
  claim @are_sound(result, 6) and @are_ready_for_racers(result)

  proof @commuters_slow_for_a_reason()

  List.filled_by(links.size, i => if i < racer_count or @before()[i].speed == 0 {
    links[i]
  } else if @stopped_short_by(i) is some(braker) {
    @own_act(braker).map(link => link.handed_back(@now()[braker], @now()[i]))
  } else {
    @from_car_ahead(i, links) else links[i]
  })
}

// 4. The racers drive. One in a queue takes its cause as it now stands, and any other answers for
// its own act. That ends the turn, which clears every car that's at cruising speed.
fn Handover.after_racers(self, links: [Link?]) -> List<Link?> {
  proved require @are_sound(links, 6) and @are_ready_for_racers(links)
  claim @are_sound(result, 7) and @are_settled(result, links)

  proof @racers_slow_for_a_reason()

  List.filled_by(links.size, i => if @now()[i].speed < cruising_speed {
    @from_queue(i, links) else @own_act(i) else links[i]
  } else {
    none
  })
}

// Returns the cause that a car had, at the place that it drives to in this turn.
fn Handover.carried_on(self, position: Size) -> Link? {
  proved require position < @now().size

  link = try @earlier.links[position]
  Link { ..link, place: link.place + @now()[position].speed }
}

// Returns a new cause, if the car is a racer who did something that it could be blamed for.
fn Handover.own_act(self, position: Size) -> Link? {
  author = try Racer.of(position)
  act = try @act_of(author)
  Link { cause: Cause { author, act, turn: @number(), lane: @now()[author].lane }, place: 0 }
}

fn Handover.act_of(self, racer: Racer) -> Act? {
  (move, now) = (@turn.moves[racer], @now()[racer])
  if move == :brake { return :braking }
  if @has_cut_in(racer) { return :cutting_in }

  is_dawdling = move != :faster and now.speed < cruising_speed and not now.is_held
  if is_dawdling and @earlier.cause_of(racer)?.author != racer { :dawdling } else { none }
}

// Returns the cause of the queue, if the car is a racer who is held up and doesn't answer for a
// move.
fn Handover.from_queue(self, position: Size, links: [Link?]) -> Link? {
  proved require links.size == @now().size and are_within(links, max_turns * max_drift)

  racer = try Racer.of(position)
  link = try @from_car_ahead(racer, links)
  if @answers_for_move(racer) { none } else { link }
}

// Returns the cause of the car ahead, if that has one and held this car below cruising speed.
fn Handover.from_car_ahead(self, position: Size, links: [Link?]) -> Link? {
  proved require position < links.size == @now().size and are_within(links, max_turns * max_drift)

  held = @now()[position]
  if not held.is_held or held.speed >= cruising_speed { return none }
  ahead = next_in_lane(position, @now())
  links[ahead].map(link => link.handed_back(@now()[ahead], held))
}

fn Link.handed_back(self, ahead: Car, behind: Car) -> Link {
  proved require @place.abs() <= max_turns * max_drift

  Link { ..self, place: @place - behind.gap_to(ahead) - 1 }
}

// Says whether a racer keeps the blame for its move, even if the car ahead holds it up. A cut-in is
// its own unless that car is standing still, and a brake is if the lights stopped a commuter short.
fn Handover.answers_for_move(self, racer: Racer) -> Bool {
  if @has_cut_in(racer) {
    ahead = next_in_lane(racer, @now())
    return @before()[ahead].speed > 0 or @now()[ahead].speed > 0
  }

  if not @now()[racer].is_braking { return false }
  for commuter in racer_count..@now().size {
    if @stopped_short_by(commuter) == racer { return true }
  }

  false
}

// Returns the racer whose brake lights stopped this commuter, if it had room to go on.
fn Handover.stopped_short_by(self, commuter: Size) -> Racer? {
  proved require commuter < @now().size

  own = @now()[commuter]
  if not own.is_held or own.speed > 0 { return none }
  ahead = try Racer.of(next_in_lane(commuter, @now()))
  if @now()[ahead].is_braking and own.gap_to(@before()[ahead]) > 0 { ahead } else { none }
}

fn Handover.has_cut_in(self, position: Size) -> Bool {
  proved require position < @now().size

  @now()[position].lane != @before()[position].lane
}

fn next_in_lane(position: Size, cars: [Car]) -> Size {
  proved require position < cars.size
  claim result < cars.size and cars[result].lane == cars[position].lane
  claim cars[position].gap_to(cars[result]) == cars[position].room(cars)

  behind = cars[position]
  room = behind.room(cars)
  cars.find_where(other => other.lane == behind.lane and behind.gap_to(other) == room)
    else panic("a car that's alone in its lane is behind itself")
}
