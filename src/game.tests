import ./forecast { forecast }
import ./helpers { FewMoves, charges_of, racer_names, random_turns, traced }

type Letter = f | h | l | s | b

fn word(letters: [Letter]) -> Text { letters.map(letter => letter.name).join("") }

// Returns the lines that show one turn, without a forecast's marks.
fn shown_turn(lines: [Text], turn: Int) -> List<Text> {
  unmarked: List<Text> = lines.map(line => line.trim_prefix("~").trim_prefix(" "))
  from = unmarked.find_where(line => line.starts_with("Turn {turn}: ")) else return []
  size = unmarked[from..].find_where(line => line.is_empty()) else (unmarked.size - from)
  unmarked[from..from + size].map(line => line.trim())
}

test "a printed forecast comes true for as long as its moves are made" {
  seed = each(0..12)
  plan = each("fffff", "blffl", "hsblf")
  var game = Game(u32(seed), 3)
  _ = game.respond("fl")
  expected = game.respond("look {plan}")
  happened = game.respond(plan)
  for turn in 3..8 {
    (foretold, real) = (shown_turn(expected, turn), shown_turn(happened, turn))
    if foretold[0] != real[0] { break }  // A rival did something else.
    expect foretold == real
  }
}

test "a forecast comes true to its end if every driver does as it assumed" (
  seed: u32,
  plan: [Letter; 8],
) {
  var game = Game(seed, 3)
  expected = game.respond("look {word(plan)}")
  for turn in 1..=8 {
    foretold = shown_turn(expected, turn)
    var moves = [Move.hold; 4]
    for racer, choice in foretold[0].split(',').list() {
      named = choice.words().filter_map(name => Move.from_name(name))
      moves[racer] = named[0]
    }

    expect moves[player].name.starts_with(plan[turn - 1].name)
    game.play(moves)
    expect shown_turn(game.latest_turn_lines(), turn) == foretold
  }
}

test "looking changes nothing" {
  var looked = Game(1, 3), blind = Game(1, 3)
  _ = looked.respond("look bbl")
  expect looked.respond("fbl") == blind.respond("fbl")
  expect looked.closing() == blind.closing()
}

test "a forecast says who will meet a wave, and stops at the finish" {
  var game = Game(7, 1)
  lines = game.respond("look b")
  expect lines.has("~   Turn 8: You ran into Ada's wave 2, from turn 4.")
  expect lines.has("~ Squares driven by turn 15: Ada 61, Bo 60, Cy 50, You 41")
  expect game.is_racing()
}

test "rivals do the same whatever the player types, even later on the line" (
  seed: u32,
  opening: [Letter; 6],
  later: Letter,
) {
  var game = Game(seed, 3)
  _ = game.respond(word(opening))
  unseen = [1, 2, 3].map(rival => choose(game.race, rival))
  for move in Move.all {
    var played = copy game
    _ = played.respond("{move.name} {later.name}")
    moves = played.race.history.turns[6].moves
    expect moves[player] == move and moves[1..] == unseen
  }
}

// Makes the moves that a forecast assumes in a real game, and words what that game reports as
// `look` should. The turns are counted here, and the distances are added up from the squares.
fn reported_race(take game: Game, plan: [Move]) -> List<Text> {
  drawn = max(plan.size, 5)
  first_turn = game.race.turn() + 1
  var lines = List<Text>(), later = List<Text>(), last_turn = first_turn - 1
  var driven = copy game.race.distances
  for i, guess in forecast(game.race.road(), player, plan, drawn + 20).turns {
    if driven.any(distance => distance >= game.race.laps * 60) { break }
    before = copy game.race.road().cars
    game.play(guess.moves)
    last_turn = first_turn + i
    for racer, now in game.race.road().cars[..4] {
      driven[racer] += (now.square - before[racer].square).floor_mod(60)
    }

    report = game.latest_turn_lines()
    if i < drawn {
      lines += report
    } else {
      // The news comes after a blank line, the moves and the two lanes.
      later += report[4..].map(news => "  Turn {last_turn}: {news.trim()}")
    }
  }

  if not later.is_empty() { lines += ["", "Later:"] + later }
  totals = [0, 1, 2, 3]
    .sorted_by(racer => -driven[racer])
    .map(racer => "{racer_names[racer]} {driven[racer]}")

  lines + ["", "Squares driven by turn {last_turn}: {totals.join(", ")}"]
}

type FewLaps = Int where 1 <= it <= 3

test "every line of a forecast is what a race with the same moves reports" (
  seed: u32,
  laps: FewLaps,
  count: CommuterCount,
  opening: FewMoves,
  plan: FewMoves,
) {
  var game = Game(seed, laps, count)
  _ = game.drive(opening)
  shown = game.respond("look {plan.map(move => move.name).join(" ")}")
  expect shown[2..shown.size - 1]
    == reported_race(game, plan).map(line => if line == "" { "~" } else { "~ {line}" })
}

test "the prompt says how far each move takes the player, if the rivals do as guessed" (
  seed: u32,
  opening: FewMoves,
) {
  var game = Game(seed, 3)
  _ = game.drive(opening)
  own = game.race.road().cars[player]
  outcomes = Move.all.map(move => {
    var played = copy game
    played.play(assumed_moves(game.race.road(), player, move))
    now = played.race.road().cars[player]
    if move == :lane and now.lane == own.lane { return "lane blocked" }
    "{move.name} {(now.square - own.square).floor_mod(60)}"
  })

  expect game.prompt()[1] == "Your speed is {own.speed}. Next: {outcomes.join(", ")}?"
}

test "the closing chart has all the waves and costs of the race that was driven" (
  seed: u32,
  calm: u8,
) {
  var game = Game(seed, 9)
  turns = random_turns(seed, calm)
  for moves in turns { game.play(moves) }
  (history, waves) = traced(starting_road(seed), turns)
  chart = chart_lines(waves, 80) + cost_lines(waves, charges_of(history))
  expect game.closing() == [""] + chart + [""] + view.result_lines(game.race)
}

test "when the computer drives for you, it steers your car" {
  var game = Game(each(1, 2, 3), 1)
  while game.is_racing() {
    expected = choose(game.race, player)
    _ = game.watch_turn()
    expect game.race.history.turns.last()?.moves[player] == expected
  }
}

type SmallNumber = Int where 0 <= it <= 12
type Try = drive(FewMoves) | back(SmallNumber) | back_to(SmallNumber)
type Tries = List<Try> where it.size <= 6

test "after going back, the game is the one in which only the moves that stand were played" (
  seed: u32,
  count: CommuterCount,
  opening: [Letter; 12],
  tries: Tries,
) {
  // One lap takes about 15 turns, so many of these races finish and are reopened.
  var game = Game(seed, 1, count), standing = word(opening), taken_back = 0
  _ = game.respond(standing)
  for step in tries {
    (line, kept) = match step {
      :drive(moves) => {
        shown = game.drive(moves).count(line => line.starts_with("Turn "))
        for move in moves[..shown] { standing.push(move.name[0]) }
        continue
      }
      :back(turns) => ("back {turns}", standing.size - turns)
      :back_to(turn) => ("back to {turn}", turn - 1)
    }

    before = copy game
    reply = game.respond(line)
    if kept < 0 or kept >= standing.size {
      expect reply == ["Can't go back there. Turns played: {standing.size}."] and game == before
      continue
    }

    taken_back += standing.size - kept
    standing.truncate(kept)
    var fresh = Game(seed, 1, count)
    if kept > 0 { _ = fresh.respond(standing) }
    expect reply == ["", "Back to the start of turn {kept + 1}."] + fresh.opening().last_items(2)
    expect game == Game { ..fresh, turns_taken_back: Nat.from_u64(u64(taken_back)) }
  }
}

test "going back to any turn of a wild race and playing it again changes only the count" (
  seed: u32,
  calm: u8,
  point: u8,
) {
  var game = Game(seed, 9)
  turns = random_turns(seed, calm)
  for moves in turns { game.play(moves) }
  first = game.closing()

  kept = point % 80
  _ = game.respond("back to {kept + 1}")
  for moves in turns[kept..] { game.play(moves) }
  expect game.closing()
    == first[..first.size - 1] + ["Turns taken back: {80 - kept}"] + first.last_items(1)
}
