// The Jam Comes Around: a ring-road race, played one line at a time.
import cli
import ./driver { choose, player, with_rivals }
import ./race { Laps, Race }
import ./start { starting_road }
import ./view

// Race three computer drivers around a crowded ring road.
data Options {
  seed: u32?,      // which road to race on (a random one if left out)
  laps: Laps = 3,  // how many laps to race
}

Options is cli.Cli

fn print(lines: [Text]) {
  for line in lines { Console.print(line) }
}

fn main() -> u8 {
  options = cli.read<Options>("jam") catch e { return cli.report(e) }
  seed = options.seed else u32(Random.below(100_000))
  var race = Race(starting_road(seed), options.laps)
  Console.print("The Jam Comes Around, seed {seed}")
  print(view.road_lines(race.road()))
  while not race.is_over() {
    race.play(with_rivals(race, choose(race, player)))
    print(view.turn_lines(race.history, race.turn()))
  }

  print(view.result_lines(race))
  0
}
