// The Jam Comes Around: a ring-road race, played one line at a time.
must not panic

import cli
import io
import ./command { begins_with_back }
import ./game { Game }
import ./race { Laps }
import ./start { CommuterCount, usual_commuters }

// Race three computer drivers around a crowded ring road.
data Options {
  seed: u32?,                                  // which road to race on (a random one if left out)
  laps: Laps = 3,                              // how many laps to race
  commuters: CommuterCount = usual_commuters,  // how many commuters share the road
  watch: Bool,                                 // let the computer drive your car too
}

Options is cli.Cli

fn title(seed: u32, commuters: CommuterCount) -> Text {
  var line = "The Jam Comes Around, seed {seed}"
  if commuters != usual_commuters { line += ", {commuters.with_noun("commuter", "commuters")}" }
  line
}

fn print(lines: [Text]) {
  for line in lines { Console.print(line) }
}

// Goes on until the player quits a race, or leaves after a finish.
fn play(edit game: Game) {
  var input = io.stdin()
  loop {
    play_race(edit game, edit input)
    print(game.closing())
    if not game.has_finished() or not offer_retry(edit game, edit input) { return }
  }
}

// The end of the input counts as quitting.
fn play_race(edit game: Game, edit input: io.Reader) {
  while game.is_racing() {
    print(game.prompt())
    line = input.read_line() else return
    print(game.respond(line.utf8_lossy()))
  }
}

// Returns true once the player has reopened the race, or false if they leave.
fn offer_retry(edit game: Game, edit input: io.Reader) -> Bool {
  while game.has_finished() {
    Console.print("Type back to try again. Any other line leaves.")
    bytes = input.read_line() else return false
    line = bytes.utf8_lossy()
    if not begins_with_back(line) { return false }
    print(game.respond(line))
  }

  true
}

fn main() -> u8 {
  options = cli.read<Options>("jam") catch e { return cli.report(e) }
  seed = options.seed else u32(Random.below(100_000))
  var game = Game(seed, options.laps, options.commuters)
  Console.print(title(seed, options.commuters))
  print(game.opening())

  if options.watch {
    while game.is_racing() { print(game.watch_turn()) }
    print(game.closing())
  } else {
    play(edit game) catch e { return io.report(1, "jam: {e}") }
  }

  0
}
