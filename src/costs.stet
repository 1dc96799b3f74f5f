// Charges each square that a racer loses to one move. This only watches the road, and never affects
// it.
//
// A charge isn't always the cause that the racer carries. One who pulls out of a queue answers for
// cutting in, but the squares that it loses in getting going again are still the queue's.
import ./blame { Blame, Cause }
import ./car { Car, cruising_speed }
import ./road { Move, Moves, Racer, Road, racer_count }

pub type Loss = Int where 1 <= it <= cruising_speed
pub data Charge { racer: Racer, cause: Cause, squares: Loss }

pub type Ledger {
  pub readonly charges: List<Charge> = [],  // In the order that the squares were lost.

  // What each racer's loss in the latest turn was charged to, if it had one.
  latest: [Cause?; racer_count] = [none; racer_count],
}

pub fn Ledger.new() -> Ledger { Ledger {} }

// Charges one turn's losses. `blame` has followed that turn already, and gave `holders`.
pub fn Ledger.follow(edit self, before: Road, moves: Moves, blame: Blame, holders: [Cause?]) {
  proved require holders.size == racer_count

  for racer in 0..racer_count {
    now = blame.road.cars[racer]
    if now.speed >= cruising_speed {
      @latest[racer] = none
      continue
    }

    carried_on = if is_recovering(moves[racer], before.cars[racer], now) {
      @latest[racer]
    } else {
      none
    }

    cause = holders[racer] else carried_on else blame.link_of(racer).cause
    @charges.push(Charge { racer, cause, squares: cruising_speed - now.speed })
    @latest[racer] = cause
  }
}

// Says whether a slow racer's move is part of getting going again.
fn is_recovering(move: Move, before: Car, now: Car) -> Bool {
  was_held_up = before.is_held and before.speed < cruising_speed
  move == :faster or (was_held_up and now.lane != before.lane)
}
