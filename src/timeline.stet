// A run of turns from some starting road. The race's history is one, and so is each forecast.
import ./road { Moves, Racer, Road }

pub data Turn { moves: Moves, road: Road }  // The road is as the moves left it.

pub type Timeline { pub readonly start: Road, pub readonly turns: List<Turn> }
  // Each turn follows from the one before by the rules of the road.
  claim every i, turn in @turns {
    turn.road == (if i == 0 { @start } else { @turns[i - 1].road }).after(turn.moves)
  }

pub fn Timeline.new(take start: Road) -> Timeline { Timeline { start, turns: [] } }

// Returns the road after this many turns.
pub fn Timeline.road_at(self, played: Size) -> read Road {
  require played <= @turns.size

  if played == 0 { @start } else { @turns[played - 1].road }
}

pub fn Timeline.now(self) -> read Road { @road_at(@turns.size) }

pub fn Timeline.play(edit self, moves: Moves) {
  claim @start == old @start
  claim @turns == old @turns + [Turn { moves, road: (old self).now().after(moves) }]

  @turns.push(Turn { moves, road: @now().after(moves) })
}

pub fn Timeline.take_back(edit self) {
  proved require @turns.size > 0
  claim @start == old @start and @turns == (old @turns)[..old @turns.size - 1]

  @turns.truncate(@turns.size - 1)
}

// Counts the squares that a racer has driven since the start.
pub fn Timeline.distance(self, racer: Racer) -> Int {
  @turns.sum(turn => turn.road.cars[racer].speed)
}

// Counts the squares that a racer has lost since the start.
pub spec fn Timeline.lost(self, racer: Racer) -> Int { @turns.sum(turn => turn.road.lost(racer)) }

// A forecast that was made after `made_at` turns matches what happened next, square for square, for
// as many turns as the drivers chose the moves that it assumed.
pub proof fn forecast_comes_true(
  history: Timeline,
  forecast: Timeline,
  made_at: Size,
  turns: Size,
) {
  require made_at + turns <= history.turns.size, turns <= forecast.turns.size
  require forecast.start == history.road_at(made_at)
  require every i in 0..turns { forecast.turns[i].moves == history.turns[made_at + i].moves }

  claim every i in 0..turns { forecast.turns[i].road == history.turns[made_at + i].road }

  if turns > 0 { forecast_comes_true(history, forecast, made_at, turns - 1) }
}
