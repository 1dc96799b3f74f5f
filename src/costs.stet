// Charges each square that a racer loses to one move, and adds up the charges. This only watches
// the road, and never affects it.
//
// A charge isn't always the cause that the racer carries. One who pulls out of a queue answers for
// cutting in, but the squares that it loses in getting going again are still the queue's.
import ./blame { Blame, Cause }
import ./car { Car, cruising_speed }
import ./road { Move, Moves, Racer, Road, racer_count }

pub type Loss = Int where 1 <= it <= cruising_speed
pub data Charge { racer: Racer, cause: Cause, squares: Loss }

// Adds up the squares that a racer has been charged for.
pub spec fn total(charges: [Charge], racer: Int) -> Int {
  charges.sum(charge => if charge.racer == racer { charge.squares } else { 0 })
}

// The move has cost the racer at least one square.
pub spec fn has_cost(charges: [Charge], cause: Cause, racer: Int) -> Bool {
  any charge in charges {
    charge.cause == cause and charge.racer == racer and charge.squares >= 1
  }
}

pub type Ledger {
  pub readonly charges: List<Charge> = [],  // In the order that the squares were lost.

  // What each racer's loss in the latest turn was charged to, if it had one.
  latest: [Cause?; racer_count] = [none; racer_count],
}

pub fn Ledger.new() -> Ledger { Ledger {} }

// Charges one turn's losses. `blame` has followed that turn already, and gave `held_up_by`.
pub fn Ledger.follow(edit self, before: Road, moves: Moves, blame: Blame, held_up_by: [Cause?]) {
  proved require held_up_by.size == racer_count

  // Each racer is charged for just the squares that it lost, and the earlier charges stand.
  claim every racer in 0..racer_count {
    total(@charges, racer) == total(old @charges, racer) + blame.road.lost(racer)
  }

  claim @charges.size >= old @charges.size and @charges[..old @charges.size] == old @charges

  // The move that held a racer up has cost it something.
  claim every racer, hold_up in held_up_by {
    if hold_up is some(cause) and blame.road.lost(racer) > 0 { has_cost(@charges, cause, racer) }
  }

  for racer in 0..racer_count {
    now = blame.road.cars[racer]
    if now.speed >= cruising_speed {
      @latest[racer] = none
      continue
    }

    carried_on = if is_recovering(moves[racer], before.cars[racer], now) {
      @latest[racer]
    } else {
      none
    }

    cause = held_up_by[racer] else carried_on else blame.link_of(racer).cause
    @charges.push(Charge { racer, cause, squares: cruising_speed - now.speed })
    @latest[racer] = cause
  }
}

// Says whether a slow racer's move is part of getting going again.
fn is_recovering(move: Move, before: Car, now: Car) -> Bool {
  was_held_up = before.is_held and before.speed < cruising_speed
  move == :faster or (was_held_up and now.lane != before.lane)
}

pub fn lost_by(racer: Racer, charges: [Charge]) -> Int {
  claim result == total(charges, racer)

  charges.filter(charge => charge.racer == racer).sum(charge => charge.squares)
}

// Adds up what each racer lost. There's a row for each wave, and then one for each author's moves
// that aren't waves yet.
pub fn cost_rows(wave_causes: [Cause], charges: [Charge]) -> List<[Int; racer_count]> {
  claim result.size == wave_causes.size + racer_count

  // No square is left out of the table, or is in it twice.
  claim every racer in 0..racer_count { result.sum(row => row[racer]) == total(charges, racer) }

  var wave_rows = Map<Cause, Size>()
  for i, cause in wave_causes { wave_rows[cause] = i }

  var rows = List.filled(wave_causes.size + racer_count, [0; racer_count])
  for done, charge in charges {
    invariant every row in rows {
      every squares in row { 0 <= squares <= 3 * done }
    }

    invariant every racer in 0..racer_count {
      rows.sum(row => row[racer]) == total(charges[..done], racer)
    }

    row = wave_rows.get(charge.cause) else (wave_causes.size + charge.cause.author)
    rows[row][charge.racer] += charge.squares
  }

  rows
}
