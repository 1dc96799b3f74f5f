// Reads what the player typed.
import ./road { Move }

pub type Command =
  | drive(List<Move>)
  | look(List<Move>)
  | back(turns: Size)
  | back_to(turn: Size)
  | chart
  | help
  | quit

// Returns none if any part of the line isn't understood, so that a slip never costs a turn.
pub fn parse_command(line: Str) -> Command? {
  lowered = line.lower_ascii()
  words = lowered.words().list()
  match words {
    [] => :drive([:faster])
    ["look", ..] => :look(try parse_moves(words[1..]))
    ["back"] => :back(1)
    ["back", turns] => :back(try parse_number(turns))
    ["back", "to", turn] => :back_to(try parse_number(turn))
    ["chart"] => :chart
    ["help"] | ["?"] => :help
    ["quit"] | ["q"] => :quit
    else => :drive(try parse_moves(words))
  }
}

// Says whether the first word is `back`, even if the rest is a slip.
pub fn begins_with_back(line: Str) -> Bool { line.lower_ascii().words().first() == "back" }

// A number may have any length. One that's too large for a Size is read as the largest, which is
// also more turns than any race has.
fn parse_number(word: Str) -> Size? { word.bytes.parse_size_clamped() }

// Each word is a move's name, or a run of moves' first letters.
fn parse_moves(words: [Str]) -> List<Move>? {
  var moves = List<Move>()
  for word in words {
    if Move.from_name(word) is some(move) {
      moves.push(move)
      continue
    }

    for letter in word.bytes {
      moves.push(try Move.all.first_where(move => move.name[0] == letter))
    }
  }

  moves
}
