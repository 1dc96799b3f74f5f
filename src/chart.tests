import ./blame { Cause }
import ./helpers { charges_of, racer_names, random_races, random_turns, traced, two_waves }
import ./road { Racer }
import ./start { starting_road }

test "the chart draws each wave in its author's letter, and lists it" {
  expect chart_lines(two_waves(), 7)[2..] == [
    "",
    "There were no waves in the inner lane.",
    "",
    " turn + outer lane ------------------------------------------------+ new waves",
    "    1 |yY                                                          | 1",
    "    4 |y                            *C                           *y| 2",
    "    7 |                                                         **y|",
    "      +------------------------------------------------------------+",
    "",
    " wave  began when   on turn  lane   turns  squares back  caught",
    "    1  You braked         1  outer      7             2  You, Bo x2",
    "    2  Cy cut in          3  outer      1             0  Cy",
  ]
}

expect chart_lines([], 0) == ["Nobody has started a wave."]

fn is_in_cell(spot: Spot, first_turn: Int, square: Int) -> Bool {
  first_turn <= spot.turn < first_turn + 3 and spot.square == square
}

// Works out one cell by itself. Where waves share it, the latest shows.
fn cell(waves: [Wave], first_turn: Int, square: Int) -> Text {
  if waves.last_where(wave => is_in_cell(wave.stops[0], first_turn, square)) is some(wave) {
    return ["Y", "A", "B", "C"][wave.cause.author]
  }

  if waves.any(wave => wave.catches.any(each => is_in_cell(each.spot, first_turn, square))) {
    return "*"
  }

  wave = waves.last_where(each => each.stops.any(stop => is_in_cell(stop, first_turn, square)))
    else return " "
  ["y", "a", "b", "c"][wave.cause.author]
}

test "the chart of a race has each wave in its own lane, letter and number" (seed: u32, calm: u8) {
  (_, waves) = traced(starting_road(seed), random_turns(seed, calm))
  lines = chart_lines(waves, 80)
  for lane in Lane.all {
    in_lane = waves.filter(wave => wave.cause.lane == lane)
    top = lines.find_where(line => line.starts_with(" turn + {lane.name} lane")) else {
      expect in_lane.is_empty()
      continue
    }

    for row in 0..27 {
      first_turn = 3 * row + 1
      var expected = "{"{first_turn}".pad_start(5)} |", numbers = ""
      for square in 0..60 {
        expected += cell(in_lane, first_turn, square)
        for i, wave in waves {
          if wave.cause.lane == lane and is_in_cell(wave.stops[0], first_turn, square) {
            numbers += " {i + 1}"
          }
        }
      }

      expect lines[top + 1 + row] == "{expected}|{numbers}"
    }
  }

  for i, row in lines.last_items(waves.size) {
    cause = waves[i].cause
    expect row.trim().starts_with("{i + 1}  {racer_names[cause.author]} ")
  }
}

fn charge(racer: Racer, author: Racer, turn: Size, squares: Int) -> Charge {
  Charge { racer, cause: Cause { author, act: :braking, turn, lane: :outer }, squares }
}

expect cost_lines(two_waves(), []) == []

test "the costs list the waves that cost anything, and then each author's other moves" {
  charges = [charge(3, 3, 1, 2), charge(2, 0, 1, 3), charge(0, 0, 5, 1), charge(1, 3, 6, 1)]
  expect cost_lines(two_waves(), charges) == [
    "",
    "Squares lost below speed 3:",
    " wave  began when      You    Ada     Bo     Cy",
    "    1  You braked        0      0      3      0",
    "       You, no wave      1      0      0      0",
    "       Cy, no wave       0      1      0      2",
    "       in all            1      1      3      2",
  ]
}

test "a cost that outgrows its column stays apart from the next" {
  charges = List.filled(34_000, charge(1, 0, 1, 3))
  expect cost_lines([], charges).last() == "       in all            0  102000      0      0"
}

test "the costs of a race are in the right rows, and add up to the squares lost" (
  seed: u32,
  calm: u8,
) {
  for (history, waves) in random_races(seed, calm) {
    charges = charges_of(history)
    var groups = List<(Text, List<Charge>)>()
    for i, wave in waves {
      verb = ["braked", "cut in", "dawdled"][Int(wave.cause.act)]
      label = "{i + 1} {racer_names[wave.cause.author]} {verb}"
      groups.push((label, charges.filter(each => each.cause == wave.cause)))
    }

    waveless = charges.filter(each => waves.all(wave => wave.cause != each.cause))
    for author, name in racer_names {
      groups.push(("{name}, no wave", waveless.filter(each => each.cause.author == author)))
    }

    var expected = List<Text>()
    for (label, group) in groups {
      cells = [0, 1, 2, 3].map(
        racer => "{group.filter(each => each.racer == racer).sum(each => each.squares)}"
      )
      if not group.is_empty() { expected.push("{label} {cells.join(" ")}") }
    }

    lost =
      [0, 1, 2, 3].map(racer => history.turns.sum(turn => max(3 - turn.road.cars[racer].speed, 0)))
    lines = cost_lines(waves, charges).map(line => line.words().list().join(" "))
    if lost.sum() == 0 {
      expect lines == []
    } else {
      expect lines[3..] == expected + ["in all {lost.map(squares => "{squares}").join(" ")}"]
    }
  }
}
