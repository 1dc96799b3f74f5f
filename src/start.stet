// Lays out the road for a rolling start.
import random
import ./car { Car, Lane, ring_size }
import ./road { Road, racer_count }

// The cars alternate between the lanes, this many squares apart. That's loose enough to flow, but
// denser than the traffic that leaves a jam, so a jam is fed as fast as it drains.
const spacing = 3

// The racers are evenly spread, and the seed nudges each commuter by up to one square.
pub fn starting_road(seed: u64) -> Road {
  claim result.is_flowing()
  claim never panics

  var rng = random.new(seed), racers = List<Car>(), commuters = List<Car>()
  for place in 0..ring_size / spacing {
    lane: Lane = if place % 2 == 0 { :inner } else { :outer }
    square = place * spacing
    if square % (ring_size / racer_count) == 0 {
      racers.push(Car { lane, square })
    } else {
      commuters.push(Car { lane, square: square + rng.between(-1, 1) })
    }
  }

  Road.of(racers + commuters) else panic("the cars are laid out apart")
}
