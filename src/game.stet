// The conversation with the player: a line comes in, and lines go out.
import ./chart { chart_lines, news_lines }
import ./command { parse_command }
import ./driver { choose, player, with_rivals }
import ./race { Laps, Race }
import ./road { Move }
import ./start { starting_road }
import ./view
import ./waves { Tracer }

const help: Str = """
  You (Y) race Ada (A), Bo (B) and Cy (C). Each of you counts laps from your own starting square.
  Traffic runs left to right, and wraps around. A commuter is > cruising, - slow or # stopped.
  Commuters cruise at 3, stop dead behind brake lights, and wait two turns before they restart.
  Nobody crashes: a car with too little room goes as far as it can, and that's its new speed.

    f, faster    speed up by 1, to at most 5 (an empty line does this too)
    h, hold      keep your speed
    l, lane      keep your speed and change lane, if the square beside you is empty
    s, slower    ease off by 1
    b, brake     slow by 2, and show brake lights to a commuter right behind, up to 8 squares back
    fflf         make several moves in a row
    chart        trace the waves so far
    help, quit
  """

pub type Game { race: Race, tracer: Tracer, has_quit: Bool = false }

pub fn Game.new(seed: u32, laps: Laps) -> Game {
  start = starting_road(seed)
  Game { race: Race(start, laps), tracer: Tracer(start) }
}

pub fn Game.is_over(self) -> Bool { @has_quit or @race.is_over() }

pub fn Game.opening(self) -> List<Text> { help_lines() + [""] + view.road_lines(@race.road()) }

pub fn Game.prompt(self) -> List<Text> { view.prompt_lines(@race) }

pub fn Game.respond(edit self, line: Str) -> List<Text> {
  command =
    parse_command(line) else return ["That isn't a move or a command. Try f, h, l, s, b or help."]
  match command {
    :drive(moves) => @drive(moves)
    :chart => @chart()
    :help => help_lines()
    :quit => {
      @has_quit = true
      []
    }
  }
}

// Lets the computer make the player's next move.
pub fn Game.watch_turn(edit self) -> List<Text> { @drive([choose(@race, player)]) }

pub fn Game.closing(self) -> List<Text> { @chart() + [""] + view.result_lines(@race) }

fn Game.chart(self) -> List<Text> { [""] + chart_lines(@tracer.waves, @race.turn()) }

// Moves that are left over at the finish aren't made.
fn Game.drive(edit self, moves: [Move]) -> List<Text> {
  var lines = List<Text>()
  for move in moves {
    if @race.is_over() { break }
    @race.play(with_rivals(@race, move))
    turn = @race.turn()
    @tracer.follow(@race.history.road_at(turn - 1), @race.history.turns[turn - 1])
    lines += [""] + view.turn_lines(@race.history, turn) + news_lines(@tracer.waves, turn)
  }

  lines
}

fn help_lines() -> List<Text> { help.lines().map(line => "{line}") }
