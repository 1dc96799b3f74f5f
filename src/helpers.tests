// Small roads and long races for the tests.
import random
import ./blame { Cause }
import ./car { Car, Lane, Speed, Square }
import ./costs { Charge }
import ./race { Race }
import ./road { Move, Moves, Road }
import ./start { starting_road }
import ./timeline { Timeline }
import ./waves { Catch, Spot, Tracer, Wave }

// These are written out, so that a test doesn't take them from the code that it checks.
pub const racer_names: List<Text> = ["You", "Ada", "Bo", "Cy"]

pub type FewMoves = List<Move> where it.size <= 10

pub fn inner(square: Square, speed: Speed = 3) -> Car { Car { lane: :inner, square, speed } }
pub fn outer(square: Square, speed: Speed = 3) -> Car { Car { lane: :outer, square, speed } }

pub fn road_of(take cars: List<Car>) -> Road { Road.of(cars) else panic("the test's cars overlap") }

// Racer 0 and these commuters have the road to themselves, apart from three racers who are parked
// at the end of the outer lane. The commuters are numbered from 4.
pub fn solo_road(racer: Car, commuters: [Car]) -> Road {
  road_of([racer, outer(57, 0), outer(58, 0), outer(59, 0)] + commuters)
}

pub fn solo(move: Move) -> Moves { [move, :hold, :hold, :hold] }

// Plays one lap on an empty road, where each racer holds its starting speed.
pub fn steady_race(speeds: [Int; 4]) -> Race {
  cars = [inner(0, speeds[0]), outer(0, speeds[1]), inner(30, speeds[2]), outer(30, speeds[3])]
  var race = Race(road_of(cars), 1)
  while not race.has_finished() { race.play([:hold; 4]) }
  race
}

// Plays these turns, and then `more` in which every racer speeds up.
pub fn traced(start: Road, turns: [Moves], more: Size = 0) -> (Timeline, List<Wave>) {
  var history = Timeline(start), tracer = Tracer(start)
  for i, moves in turns + List.filled(more, [Move.faster; 4]) {
    history.play(moves)
    tracer.follow(history.turns[i])
  }

  (history, tracer.waves)
}

// Returns the charges for a race that has been played.
pub fn charges_of(history: Timeline) -> List<Charge> { Tracer.of(history).ledger.charges }

// Draws a long run of moves. The higher `calm` is, the more of them just speed up. For half of
// its values one racer crawls instead: it stops, moves off at 1 or 2, and keeps that up a while.
pub fn random_turns(seed: u32, calm: u8) -> List<Moves> {
  var rng = random.new(seed), turns = List.filled(80, [Move.faster; 4])
  for edit moves in turns {
    for edit move in moves {
      if rng.below(1 + calm % 8) == 0 { move = Move.all[rng.below(5)] }
    }
  }

  if calm % 16 >= 8 {
    var crawl = List<Move>()
    while crawl.size < turns.size {
      crawl.grow_by(rng.between(3, 5), :slower)
      crawl.grow_by(rng.between(1, 2), :faster)
      crawl.grow_by(rng.below(30), :hold)
    }

    crawler = rng.below(4)
    for i, edit moves in turns { moves[crawler] = crawl[i] }
  }

  turns
}

// The racers and four commuters start in a bunch, each about as close as flowing traffic can be.
fn bunched_road(edit rng: random.Rng) -> Road {
  var cars = List.filled(8, inner(0)), order = List.filled_by(8, i => i), filled = [0; 2]
  rng.shuffle(edit order)
  for i in order {
    lane = rng.below(2)
    speed: Speed = if i < 4 { rng.between(3, 5) } else { 3 }
    filled[lane] += speed + rng.between(1, 2)
    cars[i] = Car { lane: Lane.all[lane], square: filled[lane], speed }
  }

  road_of(cars)
}

const bunched_moves: List<Move> = [:faster, :hold, :slower, :lane, :lane, :lane, :brake, :brake]

// Traces a long race in the usual traffic, one with any count of commuters, and many short ones
// from a bunch. The racers seldom meet in a long one.
pub fn random_races(seed: u32, calm: u8) -> List<(Timeline, List<Wave>)> {
  var rng = random.new(seed), races = List<(Timeline, List<Wave>)>()
  races.push(traced(starting_road(seed), random_turns(seed, calm)))
  races.push(traced(starting_road(seed, seed % 25), random_turns(seed, calm)))
  for _ in 0..60 {
    turns = List.filled_by(4, _ => {
      var moves = [Move.faster; 4]
      for edit move in moves { move = bunched_moves[rng.below(bunched_moves.size)] }
      moves
    })

    races.push(traced(bunched_road(edit rng), turns))
  }

  races
}

fn spot(turn: Size, square: Int) -> Spot { Spot { turn, square } }

// The player's wave crosses the end of the ring. Cy's stops just one commuter, for one turn.
pub fn two_waves() -> List<Wave> {
  [
    Wave {
      cause: Cause { author: 0, act: :braking, turn: 1, lane: :outer },
      stops: [spot(1, 1), spot(3, 0), spot(4, 0), spot(6, 59), spot(7, 59)],
      catches: [
        Catch { racer: 2, spot: spot(4, 58) },
        Catch { racer: 0, spot: spot(7, 58) },
        Catch { racer: 2, spot: spot(7, 57) },
      ],
      first_place: -3,
      rear_place: -5,
    },
    Wave {
      cause: Cause { author: 3, act: :cutting_in, turn: 3, lane: :outer },
      stops: [spot(4, 30)],
      catches: [Catch { racer: 3, spot: spot(6, 29) }],
      first_place: -1,
      rear_place: -1,
    },
  ]
}
