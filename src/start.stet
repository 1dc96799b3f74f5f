// Lays out the road for a rolling start.
import random
import ./car { Car, Lane, cruising_speed, ring_size }
import ./road { Racer, Road, racer_count }

pub type CommuterCount = Int where 0 <= it <= 24

// This many are denser than the traffic that leaves a jam, so a jam is fed as fast as it drains.
pub const usual_commuters = 16

const stretch_size = ring_size / 2  // Each racer has this much of its own lane ahead of it.

// The racers are evenly spread, and the commuters are dealt to their stretches in turn. A
// commuter's lead is how many squares it stands ahead of its stretch's racer.
pub fn starting_road(seed: u64, count: CommuterCount = usual_commuters) -> Road {
  claim result.is_flowing()
  claim never panics

  left_to_right = List.filled_by(count, dealt => dealt).sorted_by(dealt => {
    place = ahead_of(dealt % racer_count, even_lead(dealt, count))
    (place.square, Int(place.lane))
  })

  var rng = random.new(seed), leads = List.filled(count, 0)
  for dealt in left_to_right { leads[dealt] = even_lead(dealt, count) + rng.between(-1, 1) }

  // In heavy traffic, the nudges can leave a commuter no room to cruise, which would start a jam
  // that has no author. The one in front of it then starts farther on.
  for dealt in racer_count..count {
    leads[dealt] = max(leads[dealt], leads[dealt - racer_count] + cruising_speed + 1)
  }

  racers = List.filled_by(racer_count, racer => ahead_of(racer, 0))
  commuters = left_to_right.map(dealt => ahead_of(dealt % racer_count, leads[dealt]))
  Road.of(racers + commuters) else panic("the cars are laid out apart")
}

// Spaces a stretch's commuters evenly. `dealt` counts those that were dealt before this one.
fn even_lead(dealt: Size, count: CommuterCount) -> Int {
  proved require dealt < count

  in_stretch = (count - dealt % racer_count).ceil_div(racer_count)
  stretch_size * (dealt / racer_count + 1) / (in_stretch + 1)
}

// Returns a cruising car that's this many squares ahead of where the racer starts.
fn ahead_of(racer: Racer, lead: Int) -> Car {
  proved require 0 <= lead < stretch_size

  lane: Lane = if racer % 2 == 0 { :inner } else { :outer }
  Car { lane, square: (racer * (ring_size / racer_count) + lead) % ring_size }
}
