// These tests run the real main on a simulated machine.
import server/scenarios { run_command }

fn with_game(scene: fn()) { scenarios.run(main, autostart: false, scene) }

test "a seed repeats a race, and a race without one says which it drew" with scenarios {
  with_game(() => {
    first = run_command("--laps 1").stdout
    seed = first.lines()[0].cut_last(' ').1 else panic("the title ends with the seed")
    expect run_command("--laps 1 --seed {seed}").stdout == first
  })
}

test "a bad option is refused" with scenarios {
  with_game(() => {
    refusal = run_command(each("--laps 0", "--laps x", "--seed -1", "--fly"))
    expect refusal.exit_code == 2 and refusal.stdout == ""
  })
}
