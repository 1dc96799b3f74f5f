import ./helpers { inner, outer, road_of, steady_race }

fn winners(race: Race) -> List<Int> { [0, 1, 2, 3].filter(racer => race.has_won(racer)) }

test "the leader hasn't won until the laps are done" {
  var race = Race(road_of([inner(0), outer(0), inner(30), outer(30)]), 1)
  race.play([:faster, :hold, :hold, :hold])
  expect race.place(0) == 1 and winners(race) == []
}

test "each racer's lap is counted from its own square" {
  race = steady_race([4, 5, 3, 4])
  expect race.turn() == 12 and race.distances == [48, 60, 36, 48]
  expect winners(race) == [1]
  expect [0, 1, 2, 3].map(racer => race.place(racer)) == [2, 1, 4, 2]
}

test "racers who finish level share the win" { expect winners(steady_race([5, 5, 4, 4])) == [0, 1] }

test "of two who finish on the same turn, the one who gets farther wins" {
  var race = Race(road_of([inner(0), outer(0), inner(30, 2), outer(30, 2)]), 1)
  for _ in 0..19 { race.play([:hold; 4]) }
  race.play([:hold, :faster, :hold, :hold])
  expect race.distances[..2] == [60, 61] and winners(race) == [1]
}
