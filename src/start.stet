// Lays out the road for a rolling start.
//
// Each racer has a stretch of its own lane ahead of it, and the commuters are dealt to these in
// turn. Here a commuter goes by its number in the deal, from 0, and its lead is how many squares it
// stands ahead of its stretch's racer.
import random
import ./car { Car, Lane, cruising_speed, ring_size }
import ./road { Racer, Road, racer_count }

pub type CommuterCount = Int where 0 <= it <= 24
type Nudge = Int where -1 <= it <= 1

// This many are denser than the traffic that leaves a jam, so a jam is fed as fast as it drains.
pub const usual_commuters = 16

const stretch_size = ring_size / 2
const safe_distance = cruising_speed + 1  // A commuter that's any closer to the next has to slow.

// The racers are evenly spread, and the seed nudges each commuter by up to one square.
pub fn starting_road(seed: u64, count: CommuterCount = usual_commuters) -> Road {
  claim result.cars.size == racer_count + count
  claim result.is_flowing()
  claim never panics

  order = left_to_right(count)
  var rng = random.new(seed), nudges = List<Nudge>()
  nudges.grow_by(count, 0)
  for dealt in order { nudges[dealt] = rng.between(-1, 1) }

  leads = nudged_leads(nudges, count)
  racers = List.filled_by(racer_count, racer => ahead_of(racer, 0))
  commuters = order.map(dealt => ahead_of(dealt % racer_count, leads[dealt]))
  Road.of(racers + commuters) else panic("the cars are laid out apart")
}

// Lists the commuters as their even places are drawn, with the inner lane first on a tie.
fn left_to_right(count: CommuterCount) -> List<Int> {
  claim result.size == count and result.all_distinct(dealt => dealt)
  claim every dealt in result { 0 <= dealt < count }

  places = List.filled_by(count, dealt => {
    place = ahead_of(dealt % racer_count, even_lead(dealt, count))
    (place.square, Int(place.lane), dealt)
  })

  places.sorted().map(((_, _, dealt)) => dealt)
}

// In heavy traffic, the nudges can leave a commuter no room to cruise, which would start a jam that
// has no author. The one in front of it then starts farther on.
fn nudged_leads(nudges: [Nudge], count: CommuterCount) -> List<Int> {
  proved require nudges.size == count
  claim result.size == count
  claim every dealt, lead in result { (lead - even_lead(dealt, count)).abs() <= 1 }
  claim every front in 0..count {
    every rear in 0..front {
      if rear % racer_count == front % racer_count { result[front] - result[rear] >= safe_distance }
    }
  }

  var leads = List.filled_by(count, dealt => even_lead(dealt, count) + nudges[dealt])
  for dealt in racer_count..count {
    leads[dealt] = max(leads[dealt], leads[dealt - racer_count] + safe_distance)
  }

  leads
}

// Spaces a stretch's commuters evenly.
fn even_lead(dealt: Size, count: CommuterCount) -> Int {
  proved require dealt < count
  claim safe_distance <= result < stretch_size - safe_distance

  in_stretch = (count - dealt % racer_count).ceil_div(racer_count)
  stretch_size * (dealt / racer_count + 1) / (in_stretch + 1)
}

// Returns a cruising car that's this many squares ahead of where the racer starts.
fn ahead_of(racer: Racer, lead: Int) -> Car {
  proved require 0 <= lead < stretch_size

  lane: Lane = if racer % 2 == 0 { :inner } else { :outer }
  Car { lane, square: (racer * (ring_size / racer_count) + lead) % ring_size }
}
