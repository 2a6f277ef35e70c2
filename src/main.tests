// Starting the program, and its input. Each other subject has a file of its own.
import server/scenarios { becomes_true, run_command, start_command }
import ./program { with_program }

test "each line is answered as it arrives" with scenarios {
  with_program(() => {
    program = start_command("--seed 1 --play both")
    expect becomes_true(1s, () => program.stdout().contains("Round 1. Orcas?"))
    program.type_text("wait\n")
    expect becomes_true(1s, () => program.stdout().contains("Round 1. Seal?"))
    program.type_text("quit\n")
    expect program.wait_for_exit(1s) == 0
  })
}

test "a bad option is refused" with scenarios {
  with_program(() => {
    expect run_command(each("--seed ice", "--seed -1", "--play walrus")).exit_code == 2
  })
}

test "the computer plays both sides to the end, with no input" with scenarios {
  with_program(() => {
    result = run_command("--play neither --seed 4")
    last = result.stdout.lines().last() else panic("nothing was printed")
    expect result.exit_code == 0 and (last.starts_with("SHORE!") or last.starts_with("SPLASH!"))
  })
}

const readme: Str = embed "../README.md"

test "README.md's first game runs as shown" with scenarios {
  with_program(() => {
    printed = run_command("--seed 7", input: "stay\nundo\nw\n").stdout
    screens = readme.split_text("```text\n").list()[1..].map(rest => rest.cut_text("```").0)
    expect screens.size == 3 and screens.all(screen => printed.contains(screen))
  })
}
