// These tests run the real main on a simulated machine.
import server/scenarios { run_command }

const offer: Str = "Type back to try again. Any other line leaves."

fn with_game(scene: fn()) { scenarios.run(main, autostart: false, scene) }

test "a seed repeats a race, and a race without one says which it drew" with scenarios {
  with_game(() => {
    first = run_command("--watch --laps 1").stdout
    seed = first.lines()[0].cut_last(' ').1 else panic("the title ends with the seed")
    expect run_command("--watch --laps 1 --seed {seed}").stdout == first
  })
}

test "a bad option is refused" with scenarios {
  with_game(() => {
    refusal = run_command(each("--laps 0", "--laps x", "--seed -1", "--fly"))
    expect refusal.exit_code == 2 and refusal.stdout == ""
  })
}

test "a bad count of commuters is refused by name" with scenarios {
  with_game(() => {
    count = each("25", "-1", "x", "1.5", "99999999999999999999999", "")
    refusal = run_command("--seed 7 --commuters {count}")
    expect refusal.exit_code == 2 and refusal.stdout == ""
    expect refusal.stderr.contains("--commuters")
  })
}

test "the options' help lists the count of commuters" with scenarios {
  with_game(() => {
    expect run_command("--help").stdout.contains("\n  --commuters N ")
  })
}

// Counts the commuters on each road that's drawn, in the race or in a forecast.
fn commuters_shown(output: Str) -> List<Int> {
  lanes = output.lines().filter(line => line.contains("inner |") or line.contains("outer |"))
  lanes.chunks(2).map(road => road.sum(lane => lane.count(">") + lane.count("-") + lane.count("#")))
}

test "every road shown has as many commuters as were asked for, each time" with scenarios {
  with_game(() => {
    count = each(0..=24)
    (options, input) = ("--seed 7 --commuters {count}", "bl\nlook\nback 2\nf\n")
    played = run_command(options, input: input)
    expect commuters_shown(played.stdout) == List.filled(10, count)
    expect run_command(options, input: input) == played
  })
}

test "asking for sixteen commuters changes nothing" with scenarios {
  with_game(() => {
    options = "--seed {each(1, 2, 3)} --laps 1 --watch"
    expect run_command("{options} --commuters 16") == run_command(options)
  })
}

fn turns_in(output: Str) -> Int { output.lines().count(line => line.starts_with("Turn ")) }

test "moves take a turn each, and help and slips take none" with scenarios {
  with_game(() => {
    played = run_command("--seed 1", input: "ff\nhelp\nffx\n\nbrake\r\nquit\nf\n")
    expect played.exit_code == 0 and turns_in(played.stdout) == 4
    expect played.stdout.contains("That isn't a move or a command.")
    expect played.stdout.contains("Turn 4: You brake,")
    expect played.stdout.contains("You left the race after 4 turns.")
  })
}

test "the end of the input counts as quitting" with scenarios {
  with_game(() => {
    expect run_command("--seed 1", input: "f") == run_command("--seed 1", input: "f\nquit\n")
  })
}

test "nobody drives on after the finish" with scenarios {
  with_game(() => {
    output = run_command("--seed 1 --laps 1", input: "{"f".repeat(99)}\nf\n").stdout
    expect turns_in(output) <= 20 and output.contains(" in {turns_in(output)} turns!")
  })
}

test "a rival wins if the player parks beside an open lane" with scenarios {
  with_game(() => {
    (options, opening, stay, verdict) = each(
      ("--seed 1 --commuters 0", "sssll", "h", "Ada and Bo and Cy tie for the win in 42 turns!"),
      ("--seed 60 --commuters 8", "sfshshfflf", "s", "Cy wins in 44 turns!"),
    )

    expect run_command(options, input: "{opening}{stay.repeat(150)}\n").stdout.lines().has(verdict)
  })
}

test "the player's wave is in the news, the chart and the closing chart" with scenarios {
  with_game(() => {
    output = run_command("--seed 1", input: "b\nchart\n").stdout
    expect output.contains("\n  You braked, and started wave 1.\n")
    expect output.count("\n    1  You braked         1  inner") == 2 and turns_in(output) == 1
  })
}

test "a move's earlier costs go to its wave's row once it has one" with scenarios {
  with_game(() => {
    output = run_command("--seed 7", input: "sss\nchart\nss\n").stdout
    expect output.contains("Nobody has started a wave.\n\nSquares lost below speed 3:\n")
    expect output.count("You, no wave") == 1 and output.contains("You, no wave      6      0")
    expect output.contains("\n    3  You dawdled      12      0      0      2\n")
  })
}

test "waiting one turn in a jam doesn't take it over" with scenarios {
  with_game(() => {
    output = run_command("--seed 81", input: "fhfffff{each("h", "s", "b")}\n").stdout
    expect not output.contains("wave 4")
    expect output.contains("\n    2  Ada cut in       12      3      0      4\n")
    expect output.contains("\n       You, no wave      3      0      0      0\n")
  })
}

test "a brake isn't charged for a rival who cuts in too close behind it" with scenarios {
  with_game(() => {
    output = run_command("--seed 43", input: "bllblffbffffff{each("f", "b")}\n").stdout
    expect output.contains("\n       You, no wave      8      0      0      9\n")
    expect output.contains("\n       Bo, no wave       0      0      1      0\n")
  })
}

test "a rival who cuts in behind a wave's moving car is caught once" with scenarios {
  with_game(() => {
    lines = run_command("--seed 3", input: "hbsfflf\n").stdout.lines()
    expect lines.count(line => line.starts_with("  Cy ran into your wave 2,")) == 1
    expect lines.has("    2  You braked         2  inner      6             2  Bo, Cy")
  })
}

test "a race is as many laps as were asked for, or else three" with scenarios {
  with_game(() => {
    (option, laps) = each(("", 3), ("--laps 1", 1), ("--laps 4", 4))
    totals = run_command("--watch --seed 1 {option}").stdout.lines().last_items(2)[0]
    leader = totals.cut(',').0.cut_last(' ').1?.to_int() else 0
    expect 60 * laps <= leader < 60 * laps + 5
  })
}

test "typing a watched race's moves gives the same race" with scenarios {
  with_game(() => {
    options = "--seed {each(1, 2, 3)} --laps 2"
    watched = run_command("{options} --watch").stdout.lines()
    letters = watched.last()?.strip_prefix("Your moves: ") else panic("the result ends with them")
    typed = run_command(options, input: letters).stdout.lines()
    expect typed.filter(line => not is_prompt(line)) == watched
  })
}

fn is_prompt(line: Str) -> Bool {
  line.starts_with("Lap ") or line.starts_with("Your speed is ") or line == offer
}

// Wins a race in 15 turns, and then types these lines. Returns what's printed after the first
// offer.
fn after_finish(input: Str) -> Text {
  played = run_command("--seed 13 --laps 1", input: "ffslhhbffhlflff\n{input}")
  (result, some(rest)) = played.stdout.cut_text("{offer}\n") else panic("there's an offer")
  expect played.exit_code == 0 and played.stderr == ""
  expect result.ends_with("\nYour moves: ffslhhbffhlflff\n")
  rest
}

test "after the finish, any line that doesn't begin with back leaves in silence" with scenarios {
  with_game(() => {
    expect after_finish("") == ""
    for line in ["", "f", "b", "quit", "chart", "help", "look", "backs", "back3", "go back"] {
      expect after_finish("{line}\nback\n") == ""
    }
  })
}

test "after the finish, a back that's refused asks again" with scenarios {
  with_game(() => {
    expect after_finish("back 16\n BACK\tsoon\nf\nback\n").lines() == [
      "Can't go back there. Turns played: 15.",
      offer,
      "That isn't a move or a command. Try f, h, l, s, b or help.",
      offer,
    ]
  })
}

test "each finish prints its own chart, and so does leaving a reopened race" with scenarios {
  with_game(() => {
    output = after_finish("back\nf\nBack to 15\nf\nback 2\n{each("", "quit\nback\n")}")
    expect output.count("You win in 15 turns!") == 2 and output.count(offer) == 2
    expect output.count("Squares lost below speed 3:") == 3
    expect output.ends_with("\nTurns taken back: 4\nYour moves: ffslhhbffhlfl\n")
  })
}

// Whole games, as the owner wrote them out.
const transcripts = embed "golden/"

fn expect_transcript(options: Str, input: Str, file: Str) {
  (_, expected) = transcripts.first_where(each => each.0 == file) else panic("it's in golden/")
  with_game(() => {
    played = run_command(options, input: input)
    expect played.exit_code == 0 and played.stderr == ""
    expect played.stdout == expected.utf8_lossy()
  })
}

test "a brake is taken back with its wave and its cost" with scenarios {
  expect_transcript("--seed 7", "bff\nchart\nback 3\nchart\nf\nquit\n", "brake_taken_back.txt")
}

test "pulling out in time saves what a wave cost" with scenarios {
  expect_transcript(
    "--seed 2",
    "ffffflf\nchart\nback to 4\nl\nback\nlook l\nlf\n",
    "pulling_out_in_time.txt",
  )
}

test "dawdling's costs move to its wave, and move back" with scenarios {
  expect_transcript("--seed 7", "sss\nchart\nss\nchart\nback 2\n", "dawdling_becomes_a_wave.txt")
}

test "a refusal or a slip after back changes nothing" with scenarios {
  expect_transcript(
    "--seed 1",
    "back\nff\nback 0\nback 3\nback to 0\nback to 3\nback 99999999999999999999999\nback -1\nback to\nback 1 f\nhelp\n  BACK  To 02\nback\nquit\n",
    "refusals.txt",
  )
}

test "a lost race is reopened and won" with scenarios {
  expect_transcript(
    "--seed 13 --laps 1",
    "ffslhhbffhlflbffff\nback 17\nback soon\nback to 14\nff\nf\nback\n",
    "second_try_wins.txt",
  )
}

test "quit ends a race that was reopened" with scenarios {
  expect_transcript(
    "--seed 13 --laps 1",
    "ffslhhbffhlflff\nback\nquit\nback\n",
    "quit_after_reopening.txt",
  )
}

test "a watched race reads nothing" with scenarios {
  expect_transcript("--seed 5 --laps 1 --watch", "back\n", "watched.txt")
}

test "a quiet road stays as quiet after going back" with scenarios {
  expect_transcript(
    "--seed 7 --laps 1 --commuters 8",
    "sb\nfff\nback 2\nf\nquit\n",
    "eight_commuters.txt",
  )
}

test "a road with no commuters is a dead heat" with scenarios {
  expect_transcript("--seed 3 --laps 1 --commuters 0 --watch", "", "no_commuters.txt")
}

test "the title counts one commuter" with scenarios {
  expect_transcript("--seed 7 --laps 1 --commuters 1", "f\n", "one_commuter.txt")
}

test "three commuters share each stretch" with scenarios {
  expect_transcript("--seed 5 --laps 1 --commuters 12", "bf\n", "twelve_commuters.txt")
}

test "seven commuters are dealt unevenly" with scenarios {
  expect_transcript("--seed 1 --laps 1 --commuters 7 --watch", "", "seven_commuters.txt")
}

test "the title doesn't count sixteen commuters" with scenarios {
  expect_transcript("--seed 7 --laps 1 --commuters 16", "b\nff\n", "sixteen_commuters.txt")
}

test "heavy traffic that flows keeps the nudges that it drew" with scenarios {
  expect_transcript("--seed 5 --laps 1 --commuters 18", "bf\n", "eighteen_commuters.txt")
}

test "the rivals pull out from behind a parked player on an empty road" with scenarios {
  expect_transcript(
    "--seed 1 --commuters 0",
    "sssllhhhhhhhhhhhhhhhhhhhhhhhhhhhhhhhhhhhhh\n",
    "parked_on_empty_road.txt",
  )
}

test "two rivals pull out of a parked player's queue together" with scenarios {
  expect_transcript("--seed 60 --commuters 8", "sfshshfflfssssssss\n", "parked_in_traffic.txt")
}

test "holding for one turn in a jam leaves it its starter's" with scenarios {
  expect_transcript("--seed 81", "fhfffffh\n", "holding_in_a_jam.txt")
}

test "braking for one turn in a jam leaves it its starter's" with scenarios {
  expect_transcript("--seed 81", "fhfffffb\n", "braking_in_a_jam.txt")
}

test "a jam stays its starter's after the racer who waited in it drives off" with scenarios {
  expect_transcript("--seed 66", "fhhfflfffhffff\n", "jam_outlasts_a_wait.txt")
}

test "a rival who cuts in behind the player's brake pays for it" with scenarios {
  expect_transcript("--seed 43", "bllblffbffffffb\n", "rival_cuts_in_behind_brake.txt")
}

test "a player who cuts in behind a rival's brake pays for it" with scenarios {
  expect_transcript("--seed 52 --laps 2", "fblbflfffl\n", "player_cuts_in_behind_brake.txt")
}

test "the news and the chart count one catch once" with scenarios {
  expect_transcript("--seed 3", "hbsfflf\n", "caught_once.txt")
}

test "a racer who runs into the commuter that a brake has just stopped is put down to that brake"
    with scenarios {
  expect_transcript("--seed 5", "bflfb\n", "caught_as_lights_stop_commuter.txt")
}

test "the player's wave meets the player a lap later" with scenarios {
  expect_transcript("--seed 7", "fbffflfflfffff\n", "own_wave_a_lap_later.txt")
}

test "a wave's capital may cover a catch, which the table still counts" with scenarios {
  expect_transcript("--seed 127", "flffffffffll\n", "capital_over_a_catch.txt")
}

test "a stopped rival may sit out the turn in which the commuter ahead leaves" with scenarios {
  expect_transcript("--seed 134", "lffbffff\n", "rival_sits_out_a_turn.txt")
}

test "nudges give way in heavy traffic" with scenarios {
  expect_transcript("--seed 7 --commuters 24", "hhh\n", "nudges_give_way.txt")
}

test "a long look draws the whole plan, and stops at the finish" with scenarios {
  expect_transcript("--seed 7 --laps 1", "look bfflfff\n", "look_to_the_finish.txt")
}

test "capitals, spaces and short forms are understood, and a slip makes no move" with scenarios {
  expect_transcript(
    "--seed 2",
    " Brake  FF\n\nffx\nlook x\n?\nlane\nq\nf\n",
    "loosely_typed_lines.txt",
  )
}

test "a race of no laps is refused by name" with scenarios {
  with_game(() => {
    refusal = run_command("--seed 7 --laps 0")
    expect refusal.exit_code == 2 and refusal.stdout == ""
    expect refusal.stderr.contains("laps")
  })
}
