// The conversation with the player: a line comes in, and lines go out.
import big { Nat }
import ./chart { chart_lines, cost_lines }
import ./command { parse_command }
import ./costs { total }
import ./driver { choose, player, with_rivals }
import ./forecast { assumed_moves }
import ./news { news_lines }
import ./race { Laps, Race }
import ./road { Move, Moves, racer_count }
import ./start { CommuterCount, starting_road, usual_commuters }
import ./timeline { forecast_comes_true }
import ./view
import ./waves { Tracer, replayed }

const drawn_turns = 5     // `look` draws this many turns, or the whole plan if that's longer.
const outlook_turns = 20  // It then sums up this many more, which is about a lap.

const help: Str = """
  You (Y) race Ada (A), Bo (B) and Cy (C) around a ring of 60 squares a lap.
  Each of you counts laps from your own starting square. Traffic runs to the
  right, and wraps around. A commuter is > cruising at 3, - slow or # stopped.
  Commuters stop dead behind brake lights, and wait two turns to restart.
  They move before you do. Nobody crashes: a car that's short of room goes as
  far as it can, and that's its new speed.

    f, faster   speed up by 1, to at most 5 (an empty line does this too)
    h, hold     keep your speed
    l, lane     keep your speed and change lane, if the square beside is empty
    s, slower   ease off by 1
    b, brake    slow by 2, and show brake lights to the next car within 8 squares
    fflf        make several moves in a row
    look bff    forecast the traffic after those moves, without making them
    chart       trace the waves so far
    back 3      take back that many turns, or one if there's no number
    back to 12  go back to the start of that turn
    help, quit

  The prompt says how many squares each move would probably take you.
  """

pub type Game {
  race: Race,
  tracer: Tracer,
  turns_taken_back: Nat = Nat.zero(),  // Nothing limits this, so an Int could overflow.
  has_quit: Bool = false,
}
  claim @race.history.start.is_flowing()

  // The tracer has followed the race to its latest turn.
  claim @tracer.blame.road == @race.road() and @tracer.blame.turn == @race.turn()

  // The waves and costs come from the turns that stand, and from nothing else.
  claim @tracer == replayed(@race.history.start, @race.history.turns)

  // Every square that a racer has lost is charged, and only once.
  claim every racer in 0..racer_count {
    total(@tracer.ledger.charges, racer) == @race.history.lost(racer)
  }

pub fn Game.new(seed: u32, laps: Laps, commuters: CommuterCount = usual_commuters) -> Game {
  claim result.race.road().cars.size == racer_count + commuters

  start = starting_road(seed, commuters)
  Game { race: Race(start, laps), tracer: Tracer(start) }
}

pub fn Game.has_finished(self) -> Bool { @race.has_finished() }
pub fn Game.is_racing(self) -> Bool { not @has_quit and not @has_finished() }

pub fn Game.opening(self) -> List<Text> { help_lines() + [""] + view.road_lines(@race.road()) }

pub fn Game.prompt(self) -> List<Text> { view.prompt_lines(@race) }

pub fn Game.respond(edit self, line: Str) -> List<Text> {
  command =
    parse_command(line) else return ["That isn't a move or a command. Try f, h, l, s, b or help."]
  match command {
    :drive(moves) => @drive(moves)
    :look(plan) => @look(plan)
    :back(turns) => @go_back(@race.turn() - turns)
    :back_to(turn) => @go_back(turn - 1)
    :chart => @chart()
    :help => help_lines()
    :quit => {
      @has_quit = true
      []
    }
  }
}

// Lets the computer make the player's next move.
pub fn Game.watch_turn(edit self) -> List<Text> { @drive([choose(@race, player)]) }

pub fn Game.closing(self) -> List<Text> {
  @chart() + [""] + view.result_lines(@race, @turns_taken_back)
}

fn Game.chart(self) -> List<Text> {
  [""]
    + chart_lines(@tracer.waves, @race.turn())
    + cost_lines(@tracer.waves, @tracer.ledger.charges)
}

// Moves that are left over at the finish aren't made.
fn Game.drive(edit self, moves: [Move]) -> List<Text> {
  var lines = List<Text>()
  for move in moves {
    if @race.has_finished() { break }
    @play(with_rivals(@race, move))
    lines += @latest_turn_lines()
  }

  lines
}

// Keeps only this many turns. They're traced afresh, so the others leave no mark on waves or costs.
fn Game.go_back(edit self, kept: Int) -> List<Text> {
  claim if 0 <= kept < (old @race).turn() {
    @race.history.turns == (old @race.history.turns)[..kept] and not @race.has_finished()
  } else {
    self == old self
  }

  claim @race.history.start == old @race.history.start and @race.laps == old @race.laps

  played = @race.turn()
  if kept < 0 or kept >= played { return ["Can't go back there. Turns played: {played}."] }

  @race.rewind(kept)
  @tracer = Tracer.of(@race.history)
  @turns_taken_back = @turns_taken_back.add(Nat.from_u64(u64(played - kept)))
  ["", "Back to the start of turn {kept + 1}."] + view.road_lines(@race.road())
}

// Plays on in a copy of the game, so that a forecast can differ from the race only by its moves.
fn Game.look(self, plan: [Move]) -> List<Text> {
  var future = copy self, later = List<Text>()
  var lines: List<Text> = ["Forecast. The moves that you didn't give are only guesses."]
  drawn = max(plan.size, drawn_turns)
  for ahead in 0..drawn + outlook_turns {
    if future.race.has_finished() { break }
    future.play(assumed_moves(future.race.road(), player, plan.get(ahead)))
    turn = future.race.turn()
    if ahead < drawn {
      lines += future.latest_turn_lines()
    } else {
      later += news_lines(future.tracer.waves, turn).map(news => "  Turn {turn}: {news.trim()}")
    }
  }

  if not later.is_empty() { lines += ["", "Later:"] + later }
  lines += ["", "Squares driven by turn {future.race.turn()}: {view.standings(future.race)}"]
  [""] + lines.map(line => if line.is_empty() { "~" } else { "~ {line}" }) + [""]
}

fn Game.play(edit self, moves: Moves) {
  proved require not @race.has_finished()

  @race.play(moves)
  @tracer.follow(@race.history.turns[@race.turn() - 1])
}

fn Game.latest_turn_lines(self) -> List<Text> {
  proved require @race.turn() > 0

  turn = @race.turn()
  [""] + view.turn_lines(@race.history, turn) + news_lines(@tracer.waves, turn)
}

fn help_lines() -> List<Text> { help.lines().map(line => "{line}") }

// Two games in which the same moves stand have the same race, waves and costs, whatever was taken
// back on the way there.
pub proof fn only_standing_moves_matter(one: Game, other: Game) {
  require one.race.history.start == other.race.history.start, one.race.laps == other.race.laps
  require one.race.turn() == other.race.turn()
  require every i, turn in one.race.history.turns {
    turn.moves == other.race.history.turns[i].moves
  }

  claim one.race == other.race and one.tracer == other.tracer

  forecast_comes_true(one.race.history, other.race.history, 0, one.race.turn())
}
