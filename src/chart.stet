// Draws the closing chart: the waves in each lane, the table of waves and the table of costs.
import ./car { Lane, ring_size }
import ./costs { Charge, cost_rows, lost_by }
import ./driver { driver_of }
import ./news { beginning }
import ./road { racer_count }
import ./waves { Spot, Wave, fit_in }

// A wave moves back one square in three turns, so at this scale it draws a diagonal.
const turns_per_row = 3

pub fn chart_lines(waves: [Wave], turns: Size) -> List<Text> {
  proved require fit_in(waves, turns)

  if waves.is_empty() { return ["Nobody has started a wave."] }

  var lines: List<Text> = [
    "Time runs down the chart, and traffic to the right. Each wave is drawn in its",
    "author's letter, from a capital where it began. A * is where it caught a racer.",
  ]

  for lane in Lane.all { lines += [""] + lane_lines(waves, lane, turns) }
  lines + [""] + table_lines(waves)
}

fn lane_lines(waves: [Wave], lane: Lane, turns: Size) -> List<Text> {
  proved require fit_in(waves, turns)

  in_lane = List.filled_by(waves.size, i => i).filter(i => waves[i].cause.lane == lane)
  if in_lane.is_empty() { return ["There were no waves in the {lane.name} lane."] }

  // Later layers cover earlier ones.
  var rows = List.filled(turns.ceil_div(turns_per_row), List.filled(ring_size, Text(" ")))
  for i in in_lane {
    for spot in waves[i].stops { mark(edit rows, spot, letter(waves[i]).lower_ascii()) }
  }

  for i in in_lane {
    for caught in waves[i].catches { mark(edit rows, caught.spot, "*") }
  }

  var labels = List.filled(rows.size, List<Int>())
  for i in in_lane.sorted_by(i => waves[i].stops[0].square) {
    origin = waves[i].stops[0]
    mark(edit rows, origin, letter(waves[i]))
    labels[row_of(origin)].push(i + 1)
  }

  var lines: List<Text> = [" turn +{" {lane.name} lane ".pad_end(ring_size, '-')}+ new waves"]
  for i, row in rows {
    first_turn = "{i * turns_per_row + 1}".pad_start(5)
    lines.push("{first_turn} |{row.join("")}|{labels[i].map(number => " {number}").join("")}")
  }

  lines + ["      +{"-".repeat(ring_size)}+"]
}

fn letter(wave: Wave) -> Str { driver_of(wave.cause.author).letter }
fn row_of(spot: Spot) -> Int { (spot.turn - 1) / turns_per_row }

fn mark(edit rows: [List<Text>], spot: Spot, symbol: Str) {
  proved require 0 <= row_of(spot) < rows.size and every row in rows { row.size == ring_size }
  claim every row in rows { row.size == ring_size }

  rows[row_of(spot)][spot.square] = symbol
}

fn table_lines(waves: [Wave]) -> List<Text> {
  var lines: List<Text> = [" wave  began when   on turn  lane   turns  squares back  caught"]
  for i, wave in waves {
    cells: List<Text> = [
      "{i + 1}".pad_start(5),
      beginning(wave).pad_end(11),
      "{wave.cause.turn}".pad_start(7),
      wave.cause.lane.name,
      "{wave.last_turn() - wave.first_turn() + 1}".pad_start(5),
      "{wave.reach()}".pad_start(12),
      victims(wave),
    ]

    lines.push(cells.join("  ").trim_end())
  }

  lines
}

// Lists who a wave caught, as in "You x2, Bo".
fn victims(wave: Wave) -> Text {
  var names = List<Text>()
  for racer in 0..racer_count {
    times = wave.catches.count(caught => caught.racer == racer)
    if times > 0 {
      names.push("{driver_of(racer).title}{if times > 1 { " x{times}" } else { "" }}")
    }
  }

  names.join(", ")
}

// Follows the chart with the table of costs, once anybody has lost a square.
pub fn cost_lines(waves: [Wave], charges: [Charge]) -> List<Text> {
  if charges.is_empty() { return [] }

  titles = List.filled_by(racer_count, racer => "{driver_of(racer).title}")
  var lines: List<Text> = [
    "",
    "Squares lost below speed 3:",
    cost_line("wave", "began when", titles),
  ]

  for i, row in cost_rows(waves.map(wave => wave.cause), charges) {
    if row.all(squares => squares == 0) { continue }
    cells = row.map(squares => "{squares}")
    lines.push(
      if i < waves.size {
        cost_line("{i + 1}", beginning(waves[i]), cells)
      } else {
        cost_line("", "{titles[i - waves.size]}, no wave", cells)
      }
    )
  }

  totals = List.filled_by(racer_count, racer => "{lost_by(racer, charges)}")
  lines + [cost_line("", "in all", totals)]
}

fn cost_line(number: Str, label: Str, cells: [Text]) -> Text {
  "{number.pad_start(5)}  {label.pad_end(12)}{cells.map(cell => "  {cell.pad_start(5)}").join("")}"
}
