// Checks which move each lost square is charged to. The table of costs is in chart.tests.
import ./blame_model { Replay, blamed, held_up_by, replay }
import ./helpers { charges_of, inner, outer, random_races, road_of, solo, traced }
import ./timeline { Timeline }

// Lists the player's losses as the author and turn of the move that's charged, and the squares.
fn player_losses(start: Road, turns: [Moves]) -> List<(Int, Int, Int)> {
  charges_of(traced(start, turns).0)
    .filter(charge => charge.racer == 0)
    .map(charge => (charge.cause.author, charge.cause.turn, charge.squares))
}

fn on_open_road(moves: [Move]) -> List<(Int, Int, Int)> {
  start = road_of([inner(0), outer(20), outer(30), outer(40)])
  player_losses(start, moves.map(move => solo(move)))
}

test "a brake pays for getting going again, and only for squares below 3" {
  expect on_open_road([:brake, :faster, :faster, :faster]) == [(0, 1, 2), (0, 1, 1)]
  expect on_open_road([:faster, :faster, :brake, :hold]) == []
}

test "dawdling on stays with the racer's own move, until it makes another" {
  expect on_open_road([:slower, :hold, :lane, :brake, :faster])
    == [(0, 1, 1), (0, 1, 1), (0, 3, 1), (0, 4, 3), (0, 4, 2)]
}

// Ada brakes in turn 1, and the commuter behind her stops. The player runs into it in turn 2, at
// speed 1, and then makes these moves. Bo is on this square of the other lane, and cruises.
fn after_running_into_ada(moves: [Move], bo: Int = 40) -> List<(Int, Int, Int)> {
  start = road_of([inner(16), inner(25), outer(bo), outer(50), inner(21)])
  opening: List<Moves> = [[:hold, :brake, :hold, :hold], solo(:hold)]
  player_losses(start, opening + moves.map(move => solo(move)))
}

test "a racer who is held up is charged to the car ahead's move, whatever it does itself" {
  expect after_running_into_ada([each(Move.faster, :hold, :slower, :brake)])
    == [(1, 1, 2), (1, 1, 3)]
}

test "pulling out of a queue and speeding up are part of the queue's cost" {
  expect after_running_into_ada([:lane, :faster, :faster]) == [(1, 1, 2), (1, 1, 2), (1, 1, 1)]
}

test "dawdling or weaving after pulling out is the racer's own cost" {
  expect after_running_into_ada([:lane, :hold, :faster])[2..] == [(0, 3, 2), (0, 3, 1)]
  expect after_running_into_ada([:lane, :faster, :hold])[2..] == [(1, 1, 1), (0, 3, 1)]
  expect after_running_into_ada([:lane, :faster, :lane])[2..] == [(1, 1, 1), (0, 5, 1)]
}

test "a blocked lane change isn't getting going again" {
  // The queue moves off in turn 4, just as Bo draws level with the player.
  expect after_running_into_ada([:hold, :lane], bo: 11).last() == (0, 4, 3)
  expect after_running_into_ada([:hold, :lane]).last() == (1, 1, 3)
}

test "a racer who cuts in behind a car that's put down to no move pays for that itself" {
  start = road_of([outer(10), inner(11), outer(30), outer(45)])
  expect player_losses(start, [solo(:lane), solo(:faster)]) == [(0, 1, 3), (0, 1, 2)]
}

test "a wave that caught a racer has cost that racer a square for each time" (seed: u32, calm: u8) {
  for (history, waves) in random_races(seed, calm) {
    charges = charges_of(history)
    for wave in waves {
      for racer in 0..4 {
        cost = charges.filter(each => each.cause == wave.cause and each.racer == racer)
        expect cost.size >= wave.catches.count(caught => caught.racer == racer)
      }
    }
  }
}

// The move that a slow racer's loss in this turn is charged to, by the first rule that fits.
fn charged(race: Replay, history: Timeline, turn: Int, racer: Int) -> Cause? {
  if held_up_by(race, turn, racer) is some(cause) { return cause }

  if turn > 1 {
    (was, now) = (race[turn - 2][racer], race[turn - 1][racer])
    if history.turns[turn - 1].moves[racer] == :faster
        or (now.lane != was.lane and was.is_held_up) {
      expect was.speed < 3
      return charged(race, history, turn - 1, racer)
    }
  }

  own = blamed(race, turn, racer)
  expect own?.author == racer
  own
}

test "each lost square is charged to the move that the model traces it to" (seed: u32, calm: u8) {
  for (history, _) in random_races(seed, calm) {
    race = replay(history)
    var expected = List<Charge>()
    for i, turn in race {
      for racer, step in turn[..4] {
        if step.speed >= 3 { continue }
        cause = charged(race, history, i + 1, racer) else panic("one of the rules fits")
        expected.push(Charge { racer, cause, squares: 3 - step.speed })
      }
    }

    expect charges_of(history) == expected
  }
}
