// These tests run the real main on a simulated machine.
import server/scenarios { becomes_true, run_command, start_command }

fn with_program(scene: fn()) { scenarios.run(main, autostart: false, scene) }

test "each line is answered as it arrives" with scenarios {
  with_program(() => {
    program = start_command("--seed 1")
    expect becomes_true(1s, () => program.stdout().contains("Round 1. Orcas?"))
    program.type_text("wait\n")
    expect becomes_true(1s, () => program.stdout().contains("Round 1. Seal?"))
    program.type_text("quit\n")
    expect program.wait_for_exit(1s) == 0
  })
}

test "the seed that's printed replays the game" with scenarios {
  with_program(() => {
    first = run_command("", input: "wait\ndrift\n")
    seed = first.stdout.lines()[0].trim_prefix("Waves Against the Floe, seed ").trim_suffix(".")
    expect first.exit_code == 0
    expect run_command("--seed {seed}", input: "wait\ndrift\n") == first
  })
}

test "a bad option is refused" with scenarios {
  with_program(() => {
    expect run_command(each("--seed ice", "--seed -1", "--depth 3")).exit_code == 2
  })
}
