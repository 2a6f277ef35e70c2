// These tests run the real main on a simulated machine.
import server/scenarios { becomes_true, run_command, start_command }

fn with_program(scene: fn()) { scenarios.run(main, autostart: false, scene) }

test "each line is answered as it arrives" with scenarios {
  with_program(() => {
    program = start_command("--seed 1 --play both")
    expect becomes_true(1s, () => program.stdout().contains("Round 1. Orcas?"))
    program.type_text("wait\n")
    expect becomes_true(1s, () => program.stdout().contains("Round 1. Seal?"))
    program.type_text("quit\n")
    expect program.wait_for_exit(1s) == 0
  })
}

test "the seed that's printed replays the game" with scenarios {
  with_program(() => {
    first = run_command("", input: "ee\ndrift\n")
    seed = first.stdout.lines()[0].trim_prefix("Waves Against the Floe, seed ").trim_suffix(".")
    expect first.exit_code == 0
    expect run_command("--seed {seed}", input: "ee\ndrift\n") == first
  })
}

test "a bad option is refused" with scenarios {
  with_program(() => {
    expect run_command(each("--seed ice", "--seed -1", "--play walrus")).exit_code == 2
  })
}

test "the computer plays both sides to the end, with no input" with scenarios {
  with_program(() => {
    result = run_command("--play neither --seed 4")
    last = result.stdout.lines().last() else panic("nothing was printed")
    expect result.exit_code == 0 and (last.starts_with("SHORE!") or last.starts_with("SPLASH!"))
  })
}
