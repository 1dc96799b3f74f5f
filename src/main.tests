// These tests run the real main on a simulated machine, and are grouped by subject.
import server/scenarios { run_command }

const offer: Str = "Type back to try again. Any other line leaves."

// Each of these is all that one game prints.
const transcripts = embed "golden/"

fn with_game(scene: fn()) { scenarios.run(main, autostart: false, scene) }

// Plays a game that has to end cleanly, and returns what it printed.
fn output_of(options: Str, input: Str) -> Text {
  played = run_command(options, input: input)
  expect played.exit_code == 0 and played.stderr == ""
  played.stdout
}

fn transcript(file: Str) -> Text {
  (_, bytes) = transcripts.first_where(each => each.0 == file) else panic("it's in golden/")
  bytes.utf8_lossy()
}

fn expect_transcript(options: Str, input: Str, file: Str) {
  with_game(() => { expect output_of(options, input) == transcript(file) })
}

// ---- The example in README.md

const readme: [u8] = embed "../README.md"

test "README.md shows all that its first race prints after the help" with scenarios {
  with_game(() => {
    text = readme.utf8_lossy()
    shown = text.split_text("```text\n").list()[1..].map(block => "{block.cut_text("```").0}")
    expect output_of("--seed 7", "brake\nff\nquit\n").ends_with("take you.\n\n{shown.join("\n")}")
  })
}

// ---- The options

test "a seed repeats a race, and a race without one says which it drew" with scenarios {
  with_game(() => {
    first = run_command("--watch --laps 1").stdout
    seed = first.lines()[0].cut_last(' ').1 else panic("the title ends with the seed")
    expect run_command("--watch --laps 1 --seed {seed}").stdout == first
  })
}

test "a race is as many laps as were asked for, or else three" with scenarios {
  with_game(() => {
    (option, laps) = each(("", 3), ("--laps 1", 1), ("--laps 4", 4))
    totals = run_command("--watch --seed 1 {option}").stdout.lines().last_items(2)[0]
    leader = totals.cut(',').0.cut_last(' ').1?.to_int() else 0
    expect 60 * laps <= leader < 60 * laps + 5
  })
}

test "a bad option is refused" with scenarios {
  with_game(() => {
    refusal = run_command(each("--laps 0", "--laps x", "--seed -1", "--fly"))
    expect refusal.exit_code == 2 and refusal.stdout == ""
  })
}

test "a race of no laps is refused by name" with scenarios {
  with_game(() => {
    refusal = run_command("--seed 7 --laps 0")
    expect refusal.exit_code == 2 and refusal.stdout == ""
    expect refusal.stderr.contains("laps")
  })
}

test "a bad count of commuters is refused by name" with scenarios {
  with_game(() => {
    count = each("25", "-1", "x", "1.5", "99999999999999999999999", "")
    refusal = run_command("--seed 7 --commuters {count}")
    expect refusal.exit_code == 2 and refusal.stdout == ""
    expect refusal.stderr.contains("--commuters")
  })
}

test "the options' help lists the count of commuters" with scenarios {
  with_game(() => {
    expect run_command("--help").stdout.contains("\n  --commuters N ")
  })
}

test "a watched race reads nothing" with scenarios {
  expect_transcript("--seed 5 --laps 1 --watch", "back\n", "watched.txt")
}

test "typing a watched race's moves gives the same race" with scenarios {
  with_game(() => {
    options = "--seed {each(1, 2, 3)} --laps 2"
    watched = run_command("{options} --watch").stdout.lines()
    letters = watched.last()?.strip_prefix("Your moves: ") else panic("the result ends with them")
    typed = run_command(options, input: letters).stdout.lines()
    expect typed.filter(line => not is_prompt(line)) == watched
  })
}

fn is_prompt(line: Str) -> Bool {
  line.starts_with("Lap ") or line.starts_with("Your speed is ") or line == offer
}

// ---- The commuters

// Counts the commuters on each road that's drawn, in the race or in a forecast.
fn commuters_shown(output: Str) -> List<Int> {
  lanes = output.lines().filter(line => line.contains("inner |") or line.contains("outer |"))
  lanes.chunks(2).map(road => road.sum(lane => lane.count(">") + lane.count("-") + lane.count("#")))
}

test "every road shown has as many commuters as were asked for, each time" with scenarios {
  with_game(() => {
    count = each(0..=24)
    (options, input) = ("--seed 7 --commuters {count}", "bl\nlook\nback 2\nf\n")
    played = run_command(options, input: input)
    expect commuters_shown(played.stdout) == List.filled(10, count)
    expect run_command(options, input: input) == played
  })
}

test "asking for sixteen commuters changes nothing" with scenarios {
  with_game(() => {
    options = "--seed {each(1, 2, 3)} --laps 1 --watch"
    expect run_command("{options} --commuters 16") == run_command(options)
  })
}

test "the title doesn't count sixteen commuters" with scenarios {
  expect_transcript("--seed 7 --laps 1 --commuters 16", "b\nff\n", "sixteen_commuters.txt")
}

test "the title counts one commuter" with scenarios {
  expect_transcript("--seed 7 --laps 1 --commuters 1", "f\n", "one_commuter.txt")
}

test "a road with no commuters is a dead heat" with scenarios {
  expect_transcript("--seed 3 --laps 1 --commuters 0 --watch", "", "no_commuters.txt")
}

test "seven commuters are dealt unevenly" with scenarios {
  expect_transcript("--seed 1 --laps 1 --commuters 7 --watch", "", "seven_commuters.txt")
}

test "three commuters share each stretch" with scenarios {
  expect_transcript("--seed 5 --laps 1 --commuters 12", "bf\n", "twelve_commuters.txt")
}

test "heavy traffic that flows keeps the nudges that it drew" with scenarios {
  expect_transcript("--seed 5 --laps 1 --commuters 18", "bf\n", "eighteen_commuters.txt")
}

test "nudges give way in heavy traffic" with scenarios {
  expect_transcript("--seed 7 --commuters 24", "hhh\n", "nudges_give_way.txt")
}

// ---- What the player types

fn turns_in(output: Str) -> Int { output.lines().count(line => line.starts_with("Turn ")) }

test "moves take a turn each, and help and slips take none" with scenarios {
  with_game(() => {
    played = run_command("--seed 1", input: "ff\nhelp\nffx\n\nbrake\r\nquit\nf\n")
    expect played.exit_code == 0 and turns_in(played.stdout) == 4
    expect played.stdout.contains("That isn't a move or a command.")
    expect played.stdout.contains("Turn 4: You brake,")
    expect played.stdout.contains("You left the race after 4 turns.")
  })
}

test "capitals, spaces and short forms are understood, and a slip makes no move" with scenarios {
  expect_transcript(
    "--seed 2",
    " Brake  FF\n\nffx\nlook x\n?\nlane\nq\nf\n",
    "loosely_typed_lines.txt",
  )
}

test "the end of the input counts as quitting" with scenarios {
  with_game(() => {
    expect run_command("--seed 1", input: "f") == run_command("--seed 1", input: "f\nquit\n")
  })
}

test "a long look draws the whole plan, and stops at the finish" with scenarios {
  expect_transcript("--seed 7 --laps 1", "look bfflfff\n", "look_to_the_finish.txt")
}

// ---- Rivals at a standstill

test "a stopped rival may sit out the turn in which the commuter ahead leaves" with scenarios {
  expect_transcript("--seed 134", "lffbffff\n", "rival_sits_out_a_turn.txt")
}

test "the rivals pull out from behind a parked player on an empty road, and finish" with scenarios {
  with_game(() => {
    options = "--seed 1 --commuters 0"
    expect output_of(options, "sssll{"h".repeat(37)}\n") == transcript("parked_on_empty_road.txt")
    expect output_of(options, "sssll{"h".repeat(150)}\n")
      .lines()
      .has("Ada and Bo and Cy tie for the win in 42 turns!")
  })
}

test "two rivals pull out of a parked player's queue together, and a rival wins" with scenarios {
  with_game(() => {
    options = "--seed 60 --commuters 8"
    expect output_of(options, "sfshshfflf{"s".repeat(8)}\n") == transcript("parked_in_traffic.txt")
    expect output_of(options, "sfshshfflf{"s".repeat(150)}\n").lines().has("Cy wins in 44 turns!")
  })
}

// ---- Who is blamed

test "waiting one turn in a jam leaves it its starter's" with scenarios {
  with_game(() => {
    expect output_of("--seed 81", "fhfffffh\n") == transcript("holding_in_a_jam.txt")
    expect output_of("--seed 81", "fhfffffb\n") == transcript("braking_in_a_jam.txt")
    for wait in ["h", "s", "b"] {
      output = output_of("--seed 81", "fhfffff{wait}\n")
      expect not output.contains("wave 4")
      expect output.contains("\n    2  Ada cut in       12      3      0      4\n")
      expect output.contains("\n       You, no wave      3      0      0      0\n")
    }
  })
}

test "a jam stays its starter's after the racer who waited in it drives off" with scenarios {
  expect_transcript("--seed 66", "fhhfflfffhffff\n", "jam_outlasts_a_wait.txt")
}

test "a racer who runs into the commuter that a brake has just stopped is put down to that brake"
    with scenarios {
  expect_transcript("--seed 5", "bflfb\n", "caught_as_lights_stop_commuter.txt")
}

// ---- The news and the chart

test "the player's wave is in the news, the chart and the closing chart" with scenarios {
  with_game(() => {
    output = run_command("--seed 1", input: "b\nchart\n").stdout
    expect output.contains("\n  You braked, and started wave 1.\n")
    expect output.count("\n    1  You braked         1  inner") == 2 and turns_in(output) == 1
  })
}

test "the player's wave meets the player a lap later" with scenarios {
  expect_transcript("--seed 7", "fbffflfflfffff\n", "own_wave_a_lap_later.txt")
}

test "a wave's capital may cover a catch, which the table still counts" with scenarios {
  expect_transcript("--seed 127", "flffffffffll\n", "capital_over_a_catch.txt")
}

test "a rival who cuts in behind a wave's moving car is caught once" with scenarios {
  with_game(() => {
    output = output_of("--seed 3", "hbsfflf\n")
    expect output == transcript("caught_once.txt")
    expect output.lines().count(line => line.starts_with("  Cy ran into your wave 2,")) == 1
    expect output.lines().has("    2  You braked         2  inner      6             2  Bo, Cy")
  })
}

// ---- The costs

test "a move's earlier costs go to its wave's row once it has one" with scenarios {
  with_game(() => {
    output = run_command("--seed 7", input: "sss\nchart\nss\n").stdout
    expect output.contains("Nobody has started a wave.\n\nSquares lost below speed 3:\n")
    expect output.count("You, no wave") == 1 and output.contains("You, no wave      6      0")
    expect output.contains("\n    3  You dawdled      12      0      0      2\n")
  })
}

test "a rival who cuts in too close behind the player pays for it, brake or no brake"
    with scenarios {
  with_game(() => {
    expect output_of("--seed 43", "bllblffbffffffb\n")
      == transcript("rival_cuts_in_behind_brake.txt")
    for last in ["f", "b"] {
      output = output_of("--seed 43", "bllblffbffffff{last}\n")
      expect output.contains("\n       You, no wave      8      0      0      9\n")
      expect output.contains("\n       Bo, no wave       0      0      1      0\n")
    }
  })
}

test "a player who cuts in behind a rival's brake pays for it" with scenarios {
  expect_transcript("--seed 52 --laps 2", "fblbflfffl\n", "player_cuts_in_behind_brake.txt")
}

// ---- Going back

test "a brake is taken back with its wave and its cost" with scenarios {
  expect_transcript("--seed 7", "bff\nchart\nback 3\nchart\nf\nquit\n", "brake_taken_back.txt")
}

test "pulling out in time saves what a wave cost" with scenarios {
  expect_transcript(
    "--seed 2",
    "ffffflf\nchart\nback to 4\nl\nback\nlook l\nlf\n",
    "pulling_out_in_time.txt",
  )
}

test "dawdling's costs move to its wave, and move back" with scenarios {
  expect_transcript("--seed 7", "sss\nchart\nss\nchart\nback 2\n", "dawdling_becomes_a_wave.txt")
}

test "a quiet road stays as quiet after going back" with scenarios {
  expect_transcript(
    "--seed 7 --laps 1 --commuters 8",
    "sb\nfff\nback 2\nf\nquit\n",
    "eight_commuters.txt",
  )
}

test "a refusal or a slip after back changes nothing" with scenarios {
  expect_transcript(
    "--seed 1",
    "back\nff\nback 0\nback 3\nback to 0\nback to 3\nback 99999999999999999999999\nback -1\nback to\nback 1 f\nhelp\n  BACK  To 02\nback\nquit\n",
    "refusals.txt",
  )
}

// ---- The finish

test "nobody drives on after the finish" with scenarios {
  with_game(() => {
    output = run_command("--seed 1 --laps 1", input: "{"f".repeat(99)}\nf\n").stdout
    expect turns_in(output) <= 20 and output.contains(" in {turns_in(output)} turns!")
  })
}

// Wins a race in 15 turns, and then types these lines. Returns what's printed after the first
// offer.
fn after_finish(input: Str) -> Text {
  played = run_command("--seed 13 --laps 1", input: "ffslhhbffhlflff\n{input}")
  (result, some(rest)) = played.stdout.cut_text("{offer}\n") else panic("there's an offer")
  expect played.exit_code == 0 and played.stderr == ""
  expect result.ends_with("\nYour moves: ffslhhbffhlflff\n")
  rest
}

test "after the finish, any line that doesn't begin with back leaves in silence" with scenarios {
  with_game(() => {
    expect after_finish("") == ""
    for line in ["", "f", "b", "quit", "chart", "help", "look", "backs", "back3", "go back"] {
      expect after_finish("{line}\nback\n") == ""
    }
  })
}

test "after the finish, a back that's refused asks again" with scenarios {
  with_game(() => {
    expect after_finish("back 16\n BACK\tsoon\nf\nback\n").lines() == [
      "Can't go back there. Turns played: 15.",
      offer,
      "That isn't a move or a command. Try f, h, l, s, b or help.",
      offer,
    ]
  })
}

test "each finish prints its own chart, and so does leaving a reopened race" with scenarios {
  with_game(() => {
    output = after_finish("back\nf\nBack to 15\nf\nback 2\n{each("", "quit\nback\n")}")
    expect output.count("You win in 15 turns!") == 2 and output.count(offer) == 2
    expect output.count("Squares lost below speed 3:") == 3
    expect output.ends_with("\nTurns taken back: 4\nYour moves: ffslhhbffhlfl\n")
  })
}

test "a lost race is reopened and won" with scenarios {
  expect_transcript(
    "--seed 13 --laps 1",
    "ffslhhbffhlflbffff\nback 17\nback soon\nback to 14\nff\nf\nback\n",
    "second_try_wins.txt",
  )
}

test "quit ends a race that was reopened" with scenarios {
  expect_transcript(
    "--seed 13 --laps 1",
    "ffslhhbffhlflff\nback\nquit\nback\n",
    "quit_after_reopening.txt",
  )
}
