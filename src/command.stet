// Reads what the player typed.
import ./road { Move }

pub type Command = drive(List<Move>) | look(List<Move>) | chart | help | quit

// Returns none if any part of the line isn't understood, so that a slip never costs a turn.
pub fn parse_command(line: Str) -> Command? {
  lowered = line.lower_ascii()
  words = lowered.words().list()
  match words {
    [] => :drive([:faster])
    ["look", ..] => :look(try parse_moves(words[1..]))
    ["chart"] => :chart
    ["help"] | ["?"] => :help
    ["quit"] | ["q"] => :quit
    else => :drive(try parse_moves(words))
  }
}

// Each word is a move's name, or a run of moves' first letters.
fn parse_moves(words: [Str]) -> List<Move>? {
  var moves = List<Move>()
  for word in words {
    if Move.from_name(word) is some(move) {
      moves.push(move)
      continue
    }

    for letter in word.bytes {
      moves.push(try Move.all.first_where(move => move.name[0] == letter))
    }
  }

  moves
}
