import ./helpers { inner, outer, road_of, solo, solo_road, steady_race }
import ./start { starting_road }

test "the road shows racers by letter, and commuters by how fast they're going" {
  expect road_lines(solo_road(inner(0), [inner(2, 0), inner(4, 2), outer(1)])) == [
    "inner |Y.#.-.......................................................|",
    "outer |.>.......................................................ABC|",
  ]
}

test "each turn shows every car on its own square, and nothing else" (
  seed: u32,
  turns: List<[Move; 4]>,
) {
  var timeline = Timeline(starting_road(seed))
  for moves in turns { timeline.play(moves) }
  for i, turn in timeline.turns {
    lanes = turn_lines(timeline, i + 1)[1..].map(line => "{line[7..67]}")
    expect lanes.sum(lane => lane.count(".")) == 120 - 20
    for number, each in turn.road.cars {
      expected = if number < 4 { "YABC"[number] } else { "#-->"[each.speed] }
      expect lanes[Int(each.lane)][each.square] == expected
    }
  }
}

test "a blocked lane change is shown before and after it's tried" {
  var race = Race(solo_road(inner(0), [inner(1), outer(0)]), 2)
  expect prompt_lines(race) == [
    "Lap 1 of 2. Squares driven: You 0, Ada 0, Bo 0, Cy 0",
    "Your speed is 3. Next: faster 3, hold 3, lane blocked, slower 2, brake 1?",
  ]

  race.play(solo(:lane))
  expect turn_lines(race.history, 1)[0] == "Turn 1: You lane (blocked), Ada hold, Bo hold, Cy hold"
}

test "the result names every winner, and lists the racers in order" {
  expect result_lines(steady_race([3, 4, 4, 5])) == [
    "Cy wins in 12 turns!",
    "Squares driven: Cy 60, Ada 48, Bo 48, You 36",
    "Your moves: hhhhhhhhhhhh",
  ]
  expect result_lines(steady_race([5, 4, 4, 4]))[0] == "You win in 12 turns!"
  expect result_lines(steady_race([5, 5, 4, 4]))[0] == "You and Ada tie for the win in 12 turns!"
}

test "the result gives the player's moves, once there are any" {
  var race = Race(starting_road(1), 3)
  expect result_lines(race).size == 2
  for move in Move.all { race.play(solo(move)) }
  expect result_lines(race)[2..] == ["Your moves: fhlsb"]
}

test "the lap is the player's own" {
  var race = Race(road_of([inner(0, 5), outer(0, 1), outer(20, 1), outer(40, 1)]), 3)
  for turn in 0..30 {
    expect prompt_lines(race)[0].starts_with("Lap {5 * turn / 60 + 1} of 3. ")
    race.play([:hold; 4])
  }
}
