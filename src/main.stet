// The Jam Comes Around: a ring-road race, played one line at a time.
must not panic

import cli
import io
import ./game { Game }
import ./race { Laps }

// Race three computer drivers around a crowded ring road.
data Options {
  seed: u32?,      // which road to race on (a random one if left out)
  laps: Laps = 3,  // how many laps to race
  watch: Bool,     // let the computer drive your car too
}

Options is cli.Cli

fn print(lines: [Text]) {
  for line in lines { Console.print(line) }
}

// The end of the input counts as quitting.
fn play(edit game: Game) {
  var input = io.stdin()
  while not game.is_over() {
    print(game.prompt())
    line = input.read_line() else return
    print(game.respond(line.utf8_lossy()))
  }
}

fn main() -> u8 {
  options = cli.read<Options>("jam") catch e { return cli.report(e) }
  seed = options.seed else u32(Random.below(100_000))
  var game = Game(seed, options.laps)
  Console.print("The Jam Comes Around, seed {seed}")
  print(game.opening())

  if options.watch {
    while not game.is_over() { print(game.watch_turn()) }
  } else {
    play(edit game) catch e { return io.report(1, "jam: {e}") }
  }

  print(game.closing())
  0
}
