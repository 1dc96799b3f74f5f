// Small roads for the tests.
import ./car { Car, Speed, Square }
import ./road { Move, Moves, Road }

pub fn inner(square: Square, speed: Speed = 3) -> Car { Car { lane: :inner, square, speed } }
pub fn outer(square: Square, speed: Speed = 3) -> Car { Car { lane: :outer, square, speed } }

pub fn road_of(take cars: List<Car>) -> Road { Road.of(cars) else panic("the test's cars overlap") }

// Racer 0 and these commuters have the road to themselves, apart from three racers who are parked
// at the end of the outer lane. The commuters are numbered from 4.
pub fn solo_road(racer: Car, commuters: [Car]) -> Road {
  road_of([racer, outer(57, 0), outer(58, 0), outer(59, 0)] + commuters)
}

pub fn solo(move: Move) -> Moves { [move, :hold, :hold, :hold] }
