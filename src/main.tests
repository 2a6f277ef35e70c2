// These tests run the real main on a simulated machine.
import server/scenarios { becomes_true, read_file, run_command, start_command, write_file }
import ./program { expect_screen, with_program }

test "each line is answered as it arrives" with scenarios {
  with_program(() => {
    program = start_command("--seed 1 --play both")
    expect becomes_true(1s, () => program.stdout().contains("Round 1. Orcas?"))
    program.type_text("wait\n")
    expect becomes_true(1s, () => program.stdout().contains("Round 1. Seal?"))
    program.type_text("quit\n")
    expect program.wait_for_exit(1s) == 0
  })
}

test "the seed that's printed replays the game" with scenarios {
  with_program(() => {
    first = run_command("", input: "ee\ndrift\n")
    seed = first.stdout.lines()[0].trim_prefix("Waves Against the Floe, seed ").trim_suffix(".")
    expect first.exit_code == 0
    expect run_command("--seed {seed}", input: "ee\ndrift\n") == first
  })
}

test "a bad option is refused" with scenarios {
  with_program(() => {
    expect run_command(each("--seed ice", "--seed -1", "--play walrus")).exit_code == 2
  })
}

test "a breath that isn't a whole number from 2 to 6 is refused by name" with scenarios {
  with_program(() => {
    breath = each("1", "7", "two", "0", "-4", "4.5", "18446744073709551620", "")
    result = run_command("--play both --seed 7 --breath {breath}")
    expect result.exit_code == 2 and result.stdout == "" and result.stderr.contains("--breath")
  })
}

test "a handicap holds whoever plays, and a breath of 6 is no handicap" with scenarios {
  with_program(() => {
    arguments = "--seed 4 --play {each(Players.all).name}"
    expect run_command("{arguments} --breath 6", input: "auto\nmoves\n")
      == run_command(arguments, input: "auto\nmoves\n")

    printed = run_command("{arguments} --breath 3", input: "auto\n").stdout
    expect printed.contains(" ●●● breath 3") and not printed.contains("●●●●")
  })
}

test "the computer plays both sides to the end, with no input" with scenarios {
  with_program(() => {
    result = run_command("--play neither --seed 4")
    last = result.stdout.lines().last() else panic("nothing was printed")
    expect result.exit_code == 0 and (last.starts_with("SHORE!") or last.starts_with("SPLASH!"))
  })
}

test "a saved chase resumes with its handicap" with scenarios {
  with_program(() => {
    _ = run_command("--play both --seed 7 --breath 4", input: "x run e 3\nstay\nsave a\n")
    expect read_file("a.floe") == "seed 7 breath 4\nplay both\nx run e 3, yz breathe\nstay\n"

    lines = run_command("--play both --load a.floe", input: "wait\n").stdout.lines()
    expect lines.filter(line => line.starts_with("X d4"))
      == ["X d4  ●○○○ breath 1", "X d4  ●●●● breath 4"]
  })
}

test "a splash is taken back and put back, and then another move is tried" with scenarios {
  with_program(() => {
    expect_screen(
      "--play both --seed 7",
      "undo\nxyz swim f3 g3 h3\nstay\nxyz run e 2\ne\nhint\nundo\nundo\n"
        + "redo\nredo\nredo\nundo\nundo\ng7\nredo\nmoves\n",
      "undo_and_redo.txt",
    )
  })
}

test "with a breath of 4, an orca can't run 5, and breathes back up to 4" with scenarios {
  with_program(() => {
    expect_screen(
      "--play both --seed 7 --breath 4",
      "x run e 5\nx run e 3\nstay\nx run w 2\nx breathe\n",
      "breath_4.txt",
    )
  })
}

test "with a breath of 3, there are no long runs, but short ones still sink the seal"
    with scenarios {
  with_program(() => {
    expect_screen(
      "--play both --seed 7 --breath 3",
      "x run e 4\nxyz swim f3 g3 h3\nstay\nxyz run e 2\n",
      "breath_3.txt",
    )
  })
}

test "with a breath of 5, a long run can take it all" with scenarios {
  with_program(() => {
    expect_screen(
      "--play both --seed 4 --breath 5",
      "xyz swim i1 j1 k1\ne\nyz run e 6\nyz run e 5\nee\nwait\nstay\nwait\n",
      "breath_5.txt",
    )
  })
}

test "with a breath of 2, the warning leaves out what only a longer run could sink" with scenarios {
  with_program(() => {
    expect_screen("--play both --seed 23 --breath 2", "xyz swim f2 g2 h2\n", "breath_2.txt")
    expect_screen("--play both --seed 23 --breath 6", "xyz swim f2 g2 h2\n", "breath_6.txt")
  })
}

// The seed of a new game, if chance offers these seeds first.
fn seed_picked(arguments: Str, offered: [Int]) -> u64 {
  for seed in offered { Random.below.answer_next(seed) }
  title = run_command(arguments).stdout.lines()[0]
  title.trim_prefix("Waves Against the Floe, seed ").trim_suffix(".").to_u64()
    else panic("no seed in: {title}")
}

test "the program passes over a seed that's lost before the seal has moved" with scenarios {
  with_program(() => {
    expect seed_picked("--play {each(Players.all).name}", [8, 52, 7]) == 7
  })
}

test "whether a seed is passed over goes by the chase's full breath" with scenarios {
  with_program(() => {
    expect seed_picked("--breath 3", [55, 8, 7]) == 7
    expect seed_picked("--breath 2", [55, 8]) == 8
  })
}

test "a seed that's given or loaded keeps its sea, however hopeless" with scenarios {
  with_program(() => {
    write_file("a", "seed 8\n")
    printed = run_command(each("--seed 8", "--load a"), input: "auto\n").stdout
    expect printed.starts_with("Waves Against the Floe, seed 8.") and printed.contains("SPLASH!")
  })
}

test "orcas with a breath of 2 are offered a run of 2, and can be found on their own maps"
    with scenarios {
  with_program(() => {
    expect_screen(
      "--play both --seed 40 --breath 2",
      "wait\nee\nwait\nee\nwait\nee\nmap x\nmap\ny swim g2\nMAP Y\n",
      "orcas_left_behind.txt",
    )
  })
}

test "a long run is marked once a drift blocks it, and the orca then only breathes" with scenarios {
  with_program(() => {
    expect_screen(
      "--play both --seed 1",
      "x swim a2\nstay\nx swim a7\nstay\nx swim a12\nstay\nx run s 4\ndrift\nmap x\nwait\n",
      "blocked_run.txt",
    )
  })
}

test "either side can try its moves, and none of them is recorded" with scenarios {
  with_program(() => {
    expect_screen(
      "--play both --seed 7",
      "xyz swim f3 g3 h3\ntry ww\ntry drift\nstay\n"
        + "TRY  xyz run e 2\ntry x run e 2\ntry xyz run e 3\ntry\nmoves\n",
      "tries.txt",
    )
  })
}

test "the thaw is announced, and takes a seal that never moves" with scenarios {
  with_program(() => {
    write_file("late.floe", "seed 7\nplay both\nwait\n" + "stay\nwait\n".repeat(29))
    expect_screen("--load late.floe", "stay\nwait\n".repeat(4) + "stay\n", "thaw.txt")
  })
}

test "each of the orcas' refused lines has its reason, and none is recorded" with scenarios {
  with_program(() => {
    expect_screen(
      "--play both --seed 7 --breath 2",
      "x swim d7\ny swim g6\nx run e 1\nx run e 3\nx run w 2\nx swim f2, y swim f2\n"
        + "x run e\nxy swim f4\nx breathe, xy run e 2\nee\nmoves\n",
      "orders_refused.txt",
    )
  })
}

test "each of the seal's refused lines has its reason, even if it's nearly a command"
    with scenarios {
  with_program(() => {
    expect_screen(
      "--play both --seed 24",
      "wait\neee\ng11\nee\nww\nwait\nw\nx breathe\nmap xy\nsaved\ntry save a\nundo 2\nmoves\n",
      "moves_refused.txt",
    )
  })
}
