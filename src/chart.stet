// Tells the story of the waves: as news after each turn, and as the closing chart.
import ./blame { Act }
import ./car { Lane, ring_size }
import ./driver { driver_of, player }
import ./road { Racer, racer_count }
import ./waves { Spot, Wave, fit_in }

// A wave moves back one square in three turns, so at this scale it draws a diagonal.
const turns_per_row = 3

table verb(act: Act) -> Str {
  :braking    => "braked"
  :cutting_in => "cut in"
  :dawdling   => "dawdled"
}

// Reports the waves that began in this turn, and the racers who were caught in one.
pub fn news_lines(waves: [Wave], turn: Size) -> List<Text> {
  var lines = List<Text>()
  for i, wave in waves {
    author = wave.cause.author
    if wave.first_turn() == turn {
      lines.push("  {driver_of(author).title} {verb(wave.cause.act)}, and started wave {i + 1}.")
    }

    for caught in wave.catches {
      if caught.spot.turn != turn { continue }
      whose = owner(author, caught.racer)
      lines.push(
        "  {driver_of(caught.racer).title} ran into {whose} wave {i + 1}, from turn {wave.cause.turn}."
      )
    }
  }

  lines
}

fn owner(author: Racer, caught: Racer) -> Text {
  if author == player {
    return if caught == player { "your own" } else { "your" }
  }

  if author == caught { "their own" } else { "{driver_of(author).title}'s" }
}

pub fn chart_lines(waves: [Wave], turns: Size) -> List<Text> {
  proved require fit_in(waves, turns)

  if waves.is_empty() { return ["Nobody has started a wave."] }

  var lines: List<Text> = [
    "Time runs down the chart, and traffic to the right. Each wave is drawn in its",
    "author's letter, from a capital where it began. A * is where it caught a racer.",
  ]

  for lane in Lane.all { lines += [""] + lane_lines(waves, lane, turns) }
  lines + [""] + table_lines(waves)
}

fn lane_lines(waves: [Wave], lane: Lane, turns: Size) -> List<Text> {
  proved require fit_in(waves, turns)

  in_lane = List.filled_by(waves.size, i => i).filter(i => waves[i].cause.lane == lane)
  if in_lane.is_empty() { return ["There were no waves in the {lane.name} lane."] }

  // Later layers cover earlier ones.
  var rows = List.filled(turns.ceil_div(turns_per_row), List.filled(ring_size, Text(" ")))
  for i in in_lane {
    for spot in waves[i].stops { mark(edit rows, spot, letter(waves[i]).lower_ascii()) }
  }

  for i in in_lane {
    for caught in waves[i].catches { mark(edit rows, caught.spot, "*") }
  }

  var labels = List.filled(rows.size, List<Int>())
  for i in in_lane.sorted_by(i => waves[i].stops[0].square) {
    origin = waves[i].stops[0]
    mark(edit rows, origin, letter(waves[i]))
    labels[row_of(origin)].push(i + 1)
  }

  var lines: List<Text> = [" turn +{" {lane.name} lane ".pad_end(ring_size, '-')}+ new waves"]
  for i, row in rows {
    first_turn = "{i * turns_per_row + 1}".pad_start(5)
    lines.push("{first_turn} |{row.join("")}|{labels[i].map(number => " {number}").join("")}")
  }

  lines + ["      +{"-".repeat(ring_size)}+"]
}

fn letter(wave: Wave) -> Str { driver_of(wave.cause.author).letter }
fn row_of(spot: Spot) -> Int { (spot.turn - 1) / turns_per_row }

fn mark(edit rows: [List<Text>], spot: Spot, symbol: Str) {
  proved require 0 <= row_of(spot) < rows.size and every row in rows { row.size == ring_size }
  claim every row in rows { row.size == ring_size }

  rows[row_of(spot)][spot.square] = symbol
}

fn table_lines(waves: [Wave]) -> List<Text> {
  var lines: List<Text> = [" wave  began when   on turn  lane   turns  squares back  caught"]
  for i, wave in waves {
    cells: List<Text> = [
      "{i + 1}".pad_start(5),
      "{driver_of(wave.cause.author).title} {verb(wave.cause.act)}".pad_end(11),
      "{wave.cause.turn}".pad_start(7),
      wave.cause.lane.name,
      "{wave.last_turn() - wave.first_turn() + 1}".pad_start(5),
      "{wave.reach()}".pad_start(12),
      victims(wave),
    ]

    lines.push(cells.join("  ").trim_end())
  }

  lines
}

// Lists who a wave caught, as in "You x2, Bo".
fn victims(wave: Wave) -> Text {
  var names = List<Text>()
  for racer in 0..racer_count {
    times = wave.catches.count(caught => caught.racer == racer)
    if times > 0 {
      names.push("{driver_of(racer).title}{if times > 1 { " x{times}" } else { "" }}")
    }
  }

  names.join(", ")
}
