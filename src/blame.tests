import ./blame_model { blamed, replay }
import ./helpers { random_races }

test "each stopped commuter is put down to the act that the model traces it to" (
  seed: u32,
  calm: u8,
) {
  for (history, waves) in random_races(seed, calm) {
    race = replay(history)
    for i, turn in race {
      for car, step in turn {
        if car < 4 or step.speed > 0 { continue }
        charted = waves.filter(
          wave => Int(wave.cause.lane) == step.lane
            and wave.stops.any(spot => spot.turn == i + 1 and spot.square == step.square)
        )
        expect charted.size == 1 and charted[0].cause == blamed(race, i + 1, car)
      }
    }
  }
}
