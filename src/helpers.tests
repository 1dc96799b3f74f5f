// Small roads and long races for the tests.
import random
import ./car { Car, Speed, Square }
import ./road { Move, Moves, Road }
import ./timeline { Timeline }
import ./waves { Tracer, Wave }

pub fn inner(square: Square, speed: Speed = 3) -> Car { Car { lane: :inner, square, speed } }
pub fn outer(square: Square, speed: Speed = 3) -> Car { Car { lane: :outer, square, speed } }

pub fn road_of(take cars: List<Car>) -> Road { Road.of(cars) else panic("the test's cars overlap") }

// Racer 0 and these commuters have the road to themselves, apart from three racers who are parked
// at the end of the outer lane. The commuters are numbered from 4.
pub fn solo_road(racer: Car, commuters: [Car]) -> Road {
  road_of([racer, outer(57, 0), outer(58, 0), outer(59, 0)] + commuters)
}

pub fn solo(move: Move) -> Moves { [move, :hold, :hold, :hold] }

// Plays these turns, and then `more` in which every racer speeds up.
pub fn traced(start: Road, turns: [Moves], more: Size = 0) -> (Timeline, List<Wave>) {
  var history = Timeline(start), tracer = Tracer(start)
  for i, moves in turns + List.filled(more, [Move.faster; 4]) {
    history.play(moves)
    tracer.follow(history.turns[i])
  }

  (history, tracer.waves)
}

// Draws a long run of moves. The higher `calm` is, the more of them just speed up. For half of
// its values one racer crawls instead: it stops, moves off at 1 or 2, and keeps that up a while.
pub fn random_turns(seed: u32, calm: u8) -> List<Moves> {
  var rng = random.new(seed), turns = List.filled(80, [Move.faster; 4])
  for edit moves in turns {
    for edit move in moves {
      if rng.below(1 + calm % 8) == 0 { move = Move.all[rng.below(5)] }
    }
  }

  if calm % 16 >= 8 {
    var crawl = List<Move>()
    while crawl.size < turns.size {
      crawl.grow_by(rng.between(3, 5), :slower)
      crawl.grow_by(rng.between(1, 2), :faster)
      crawl.grow_by(rng.below(30), :hold)
    }

    crawler = rng.below(4)
    for i, edit moves in turns { moves[crawler] = crawl[i] }
  }

  turns
}
