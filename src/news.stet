// Words the news of the waves, which follows each turn's road.
import ./blame { Act }
import ./driver { driver_of, player }
import ./road { Racer }
import ./waves { Wave }

table verb(act: Act) -> Str {
  :braking    => "braked"
  :cutting_in => "cut in"
  :dawdling   => "dawdled"
}

// Reports the waves that began in this turn, and the racers who were caught in one.
pub fn news_lines(waves: [Wave], turn: Size) -> List<Text> {
  var lines = List<Text>()
  for i, wave in waves {
    if wave.first_turn() == turn { lines.push("  {beginning(wave)}, and started wave {i + 1}.") }

    for caught in wave.catches {
      if caught.spot.turn != turn { continue }
      whose = owner(wave.cause.author, caught.racer)
      name = driver_of(caught.racer).title
      lines.push("  {name} ran into {whose} wave {i + 1}, from turn {wave.cause.turn}.")
    }
  }

  lines
}

// Says how a wave began, as in "Ada cut in".
pub fn beginning(wave: Wave) -> Text {
  "{driver_of(wave.cause.author).title} {verb(wave.cause.act)}"
}

fn owner(author: Racer, caught: Racer) -> Text {
  if author == player {
    return if caught == player { "your own" } else { "your" }
  }

  if author == caught { "their own" } else { "{driver_of(author).title}'s" }
}
