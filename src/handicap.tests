// The handicap, --breath, as a player meets it.
import server/scenarios { read_file, run_command }
import ./players { Players }
import ./program { expect_screen, with_program }
import ./record { Record }
import ./session { Session }

// ---- The option ----

test "a breath that isn't a whole number from 2 to 6 is refused by name" with scenarios {
  with_program(() => {
    breath = each("1", "7", "two", "0", "-4", "4.5", "18446744073709551620", "")
    result = run_command("--play both --seed 7 --breath {breath}")
    expect result.exit_code == 2 and result.stdout == "" and result.stderr.contains("--breath")
  })
}

test "a handicap holds whoever plays, and a breath of 6 is no handicap" with scenarios {
  with_program(() => {
    arguments = "--seed 4 --play {each(Players.all).name}"
    expect run_command("{arguments} --breath 6", input: "auto\nmoves\n")
      == run_command(arguments, input: "auto\nmoves\n")

    printed = run_command("{arguments} --breath 3", input: "auto\n").stdout
    expect printed.contains(" ●●● breath 3") and not printed.contains("●●●●")
  })
}

test "a saved chase resumes with its handicap" with scenarios {
  with_program(() => {
    _ = run_command("--play both --seed 7 --breath 4", input: "x run e 3\nstay\nsave a\n")
    expect read_file("a.floe") == "seed 7 breath 4\nplay both\nx run e 3, yz breathe\nstay\n"

    lines = run_command("--play both --load a.floe", input: "wait\n").stdout.lines()
    expect lines.filter(line => line.starts_with("X d4"))
      == ["X d4  ●○○○ breath 1", "X d4  ●●●● breath 4"]
  })
}

// ---- Runs ----

test "with a breath of 3, there are no long runs, but short ones still sink the seal"
    with scenarios {
  with_program(() => {
    expect_screen(
      "--play both --seed 7 --breath 3",
      "x run e 4\nxyz swim f3 g3 h3\nstay\nxyz run e 2\n",
      "breath_3.txt",
    )
  })
}

test "with a breath of 4, an orca can't run 5, and breathes back up to 4" with scenarios {
  with_program(() => {
    expect_screen(
      "--play both --seed 7 --breath 4",
      "x run e 5\nx run e 3\nstay\nx run w 2\nx breathe\n",
      "breath_4.txt",
    )
  })
}

test "with a breath of 5, a long run can take it all" with scenarios {
  with_program(() => {
    expect_screen(
      "--play both --seed 4 --breath 5",
      "xyz swim i1 j1 k1\ne\nyz run e 6\nyz run e 5\nee\nwait\nstay\nwait\n",
      "breath_5.txt",
    )
  })
}

// ---- The warning and the prompt ----

test "with a breath of 2, the warning leaves out what only a longer run could sink" with scenarios {
  with_program(() => {
    expect_screen("--play both --seed 23 --breath 2", "xyz swim f2 g2 h2\n", "breath_2.txt")
    expect_screen("--play both --seed 23 --breath 6", "xyz swim f2 g2 h2\n", "breath_6.txt")
  })
}

test "with a full breath of 2, the prompt suggests a run of 2" {
  (full_breath, length) = each((2, 2), (3, 3), (6, 3))
  var session = Session.new(Record.new(7, full_breath), :both)
  expect session.advance().last()
    == "Round 1. Orcas? (xyz swim e3 f3 g3 | xy run e {length}, z breathe | hint | help)"
}

test "each example in the orcas' first prompt is accepted" (seed: u64) {
  set_time_limit(120s)
  var session = Session.new(Record.new(seed, each(2..=6)), :both)
  prompt = session.advance().last() else panic("nothing was printed")
  examples = prompt.trim_prefix("Round 1. Orcas? (").trim_suffix(")").split('|').list()
  for example in examples {
    var trial = copy session
    expect not trial.answer(example)[0].starts_with("No. ")
  }
}

test "orcas with a breath of 2 are offered a run of 2, and can be found on their own maps"
    with scenarios {
  with_program(() => {
    expect_screen(
      "--play both --seed 40 --breath 2",
      "wait\nee\nwait\nee\nwait\nee\nmap x\nmap\ny swim g2\nMAP Y\n",
      "orcas_left_behind.txt",
    )
  })
}
