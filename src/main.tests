// These tests run the real main on a simulated machine.
import server/scenarios { becomes_true, run_command, start_command, write_file }
import ./program { expect_screen, with_program }

test "each line is answered as it arrives" with scenarios {
  with_program(() => {
    program = start_command("--seed 1 --play both")
    expect becomes_true(1s, () => program.stdout().contains("Round 1. Orcas?"))
    program.type_text("wait\n")
    expect becomes_true(1s, () => program.stdout().contains("Round 1. Seal?"))
    program.type_text("quit\n")
    expect program.wait_for_exit(1s) == 0
  })
}

test "a bad option is refused" with scenarios {
  with_program(() => {
    expect run_command(each("--seed ice", "--seed -1", "--play walrus")).exit_code == 2
  })
}

test "the computer plays both sides to the end, with no input" with scenarios {
  with_program(() => {
    result = run_command("--play neither --seed 4")
    last = result.stdout.lines().last() else panic("nothing was printed")
    expect result.exit_code == 0 and (last.starts_with("SHORE!") or last.starts_with("SPLASH!"))
  })
}

test "either side can try its moves, and none of them is recorded" with scenarios {
  with_program(() => {
    expect_screen(
      "--play both --seed 7",
      "xyz swim f3 g3 h3\ntry ww\ntry drift\nstay\n"
        + "TRY  xyz run e 2\ntry x run e 2\ntry xyz run e 3\ntry\nmoves\n",
      "tries.txt",
    )
  })
}

test "the thaw is announced, and takes a seal that never moves" with scenarios {
  with_program(() => {
    write_file("late.floe", "seed 7\nplay both\nwait\n" + "stay\nwait\n".repeat(29))
    expect_screen("--load late.floe", "stay\nwait\n".repeat(4) + "stay\n", "thaw.txt")
  })
}

test "each of the orcas' refused lines has its reason, and none is recorded" with scenarios {
  with_program(() => {
    expect_screen(
      "--play both --seed 7 --breath 2",
      "x swim d7\ny swim g6\nx run e 1\nx run e 3\nx run w 2\nx swim f2, y swim f2\n"
        + "x run e\nxy swim f4\nx breathe, xy run e 2\nee\nmoves\n",
      "orders_refused.txt",
    )
  })
}

test "each of the seal's refused lines has its reason, even if it's nearly a command"
    with scenarios {
  with_program(() => {
    expect_screen(
      "--play both --seed 24",
      "wait\neee\ng11\nee\nww\nwait\nw\nx breathe\nmap xy\nsaved\ntry save a\nundo 2\nmoves\n",
      "moves_refused.txt",
    )
  })
}
