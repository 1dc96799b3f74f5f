// Draws the road and the standings, as lines of text.
import big { Nat }
import ./car { Car, Lane, cruising_speed, ring_size }
import ./driver { driver_of, player }
import ./forecast { forecast }
import ./race { Race }
import ./road { Move, Racer, Road, racer_count }
import ./timeline { Timeline }

const racers: [Racer; racer_count] = [0, 1, 2, 3]

pub fn road_lines(road: Road) -> List<Text> {
  Lane.all.map(lane => {
    var squares = List.filled(ring_size, ".")
    for i, each in road.cars {
      if each.lane == lane { squares[each.square] = symbol(i, each) }
    }

    "{lane.name} |{squares.join("")}|"
  })
}

fn symbol(position: Size, shown: Car) -> Str {
  if Racer.of(position) is some(racer) { return driver_of(racer).letter }
  if shown.speed == 0 { "#" } else if shown.speed < cruising_speed { "-" } else { ">" }
}

// Shows the moves of a turn and the road after it. Turns are numbered from 1.
pub fn turn_lines(timeline: Timeline, number: Size) -> List<Text> {
  proved require 1 <= number <= timeline.turns.size

  turn = timeline.turns[number - 1]
  before = timeline.road_at(number - 1)
  moves = racers.map(racer => {
    move = turn.moves[racer]
    is_blocked = move == :lane and turn.road.cars[racer].lane == before.cars[racer].lane
    "{driver_of(racer).title} {move.name}{if is_blocked { " (blocked)" } else { "" }}"
  })

  ["Turn {number}: {moves.join(", ")}"] + road_lines(turn.road)
}

pub fn standings(race: Race) -> Text {
  in_order = racers.sorted_by(racer => race.place(racer))
  in_order.map(racer => "{driver_of(racer).title} {race.distances[racer]}").join(", ")
}

// Shows where the player stands, and how far each move would probably take them.
pub fn prompt_lines(race: Race) -> List<Text> {
  own = race.road().cars[player]
  options = Move.all.map(move => {
    is_blocked = move == :lane and own.has_car_beside(race.road().cars)
    distance = forecast(race.road(), player, [move], 1).distance(player)
    "{move.name} {if is_blocked { "blocked" } else { "{distance}" }}"
  })

  [
    "Lap {race.distances[player] / ring_size + 1} of {race.laps}. Squares driven: {standings(race)}",
    "Your speed is {own.speed}. Next: {options.join(", ")}?",
  ]
}

pub fn result_lines(race: Race, turns_taken_back: Nat = Nat.zero()) -> List<Text> {
  winners = racers.filter(racer => race.has_won(racer))
  names = winners.map(racer => driver_of(racer).title).join(" and ")
  turns = race.turn().with_noun("turn", "turns")
  verdict = match winners {
    [] => "You left the race after {turns}."
    [winner] => "{names} {if winner == player { "win" } else { "wins" }} in {turns}!"
    else => "{names} tie for the win in {turns}!"
  }

  var lines: List<Text> = [verdict, "Squares driven: {standings(race)}"]
  if not turns_taken_back.is_zero() { lines.push("Turns taken back: {turns_taken_back}") }
  letters = race.history.turns.map(turn => turn.moves[player].name.first_bytes(1))
  if not letters.is_empty() { lines.push("Your moves: {letters.join("")}") }
  lines
}
