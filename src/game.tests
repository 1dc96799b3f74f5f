type Letter = f | h | l | s | b

fn word(letters: [Letter]) -> Text { letters.map(letter => letter.name).join("") }

// Returns the lines that show one turn, without a forecast's marks.
fn shown_turn(lines: [Text], turn: Int) -> List<Text> {
  unmarked: List<Text> = lines.map(line => line.trim_prefix("~").trim_prefix(" "))
  from = unmarked.find_where(line => line.starts_with("Turn {turn}: ")) else return []
  size = unmarked[from..].find_where(line => line.is_empty()) else (unmarked.size - from)
  unmarked[from..from + size].map(line => line.trim())
}

test "a printed forecast comes true for as long as its moves are made" {
  seed = each(0..12)
  plan = each("fffff", "blffl", "hsblf")
  var game = Game(u32(seed), 3)
  _ = game.respond("fl")
  expected = game.respond("look {plan}")
  happened = game.respond(plan)
  for turn in 3..8 {
    (foretold, real) = (shown_turn(expected, turn), shown_turn(happened, turn))
    if foretold[0] != real[0] { break }  // A rival did something else.
    expect foretold == real
  }
}

test "a forecast comes true to its end if every driver does as it assumed" (
  seed: u32,
  plan: [Letter; 8],
) {
  var game = Game(seed, 3)
  expected = game.respond("look {word(plan)}")
  for turn in 1..=8 {
    foretold = shown_turn(expected, turn)
    var moves = [Move.hold; 4]
    for racer, choice in foretold[0].split(',').list() {
      named = choice.words().filter_map(name => Move.from_name(name))
      moves[racer] = named[0]
    }

    expect moves[player].name.starts_with(plan[turn - 1].name)
    game.play(moves)
    expect shown_turn(game.latest_turn_lines(), turn) == foretold
  }
}

test "looking changes nothing" {
  var looked = Game(1, 3), blind = Game(1, 3)
  _ = looked.respond("look bbl")
  expect looked.respond("fbl") == blind.respond("fbl")
  expect looked.closing() == blind.closing()
}

test "a forecast says who will meet a wave, and stops at the finish" {
  var game = Game(7, 1)
  lines = game.respond("look b")
  expect lines.has("~   Turn 8: You ran into Ada's wave 2, from turn 4.")
  expect lines.has("~ Squares driven by turn 15: Ada 61, Bo 60, Cy 50, You 41")
  expect not game.is_over()
}

test "rivals do the same whatever the player types, even later on the line" (
  seed: u32,
  opening: [Letter; 6],
  later: Letter,
) {
  var game = Game(seed, 3)
  _ = game.respond(word(opening))
  unseen = [1, 2, 3].map(rival => choose(game.race, rival))
  for move in Move.all {
    var played = copy game
    _ = played.respond("{move.name} {later.name}")
    moves = played.race.history.turns[6].moves
    expect moves[player] == move and moves[1..] == unseen
  }
}
