// These tests run the real main on a simulated machine.
import server/scenarios {
  becomes_true, check_concurrent, main_host, read_file, run_command, start_command, write_file,
}
import ./program { expect_screen, with_program }

test "each line is answered as it arrives" with scenarios {
  with_program(() => {
    program = start_command("--seed 1 --play both")
    expect becomes_true(1s, () => program.stdout().contains("Round 1. Orcas?"))
    program.type_text("wait\n")
    expect becomes_true(1s, () => program.stdout().contains("Round 1. Seal?"))
    program.type_text("quit\n")
    expect program.wait_for_exit(1s) == 0
  })
}

test "the seed that's printed replays the game" with scenarios {
  with_program(() => {
    first = run_command("", input: "ee\ndrift\n")
    seed = first.stdout.lines()[0].trim_prefix("Waves Against the Floe, seed ").trim_suffix(".")
    expect first.exit_code == 0
    expect run_command("--seed {seed}", input: "ee\ndrift\n") == first
  })
}

test "a bad option is refused" with scenarios {
  with_program(() => {
    expect run_command(each("--seed ice", "--seed -1", "--play walrus")).exit_code == 2
  })
}

test "a breath that isn't a whole number from 2 to 6 is refused by name" with scenarios {
  with_program(() => {
    breath = each("1", "7", "two", "0", "-4", "4.5", "18446744073709551620", "")
    result = run_command("--play both --seed 7 --breath {breath}")
    expect result.exit_code == 2 and result.stdout == "" and result.stderr.contains("--breath")
  })
}

test "a handicap holds whoever plays, and a breath of 6 is no handicap" with scenarios {
  with_program(() => {
    arguments = "--seed 4 --play {each(Players.all).name}"
    expect run_command("{arguments} --breath 6", input: "auto\nmoves\n")
      == run_command(arguments, input: "auto\nmoves\n")

    printed = run_command("{arguments} --breath 3", input: "auto\n").stdout
    expect printed.contains(" ●●● breath 3") and not printed.contains("●●●●")
  })
}

test "the computer plays both sides to the end, with no input" with scenarios {
  with_program(() => {
    result = run_command("--play neither --seed 4")
    last = result.stdout.lines().last() else panic("nothing was printed")
    expect result.exit_code == 0 and (last.starts_with("SHORE!") or last.starts_with("SPLASH!"))
  })
}

// The lines that two people are shown in answer to their input, after the opening map.
fn answers(input: Str) -> List<Text> {
  opening = run_command("--play both --seed 7").stdout
  result = run_command("--play both --seed 7", input: input)
  expect result.exit_code == 0 and result.stderr == ""
  result.stdout.trim_prefix(opening).lines().map(line => copy line)
}

test "a save holds the turns that stand, keeps its name's case and replaces an older one"
    with scenarios {
  with_program(() => {
    write_file("Night-2.floe", "an older save, which is longer than the new one\n")
    line = each("save Night-2", "  SAVE \t Night-2 \r")
    expect answers("wait\ng7\nwait\nundo\n{line}\n").last() == "Saved to Night-2.floe."
    expect read_file("Night-2.floe") == "seed 7\nplay both\nxyz breathe\nw\n"
  })
}

test "a bad name is refused" with scenarios {
  with_program(() => {
    name = each("", "a b", "../up", "a/b", "a.floe", "a_b", "é", "a\0", "a".repeat(41))
    expect answers("save {name}\n") == ["No. A name is 1 to 40 letters, digits or hyphens."]
    expect answers("saved\n") == answers("nonsense\n")
  })
}

test "saving, even if it fails, leaves the game and what could be redone" with scenarios {
  with_program(() => {
    write_file("taken.floe/keep", "kept")
    (name, answer) =
      each(("free", "Saved to free.floe."), ("taken", "No. Can't save to taken.floe."))
    input = "xyz swim f3 g3 h3\nstay\nxyz run e 2\nundo\nmap\nredo\nmoves\n"
    saving = answers(input.replace("\n", "\nsave {name}\n"))
    expect saving.count(line => line == answer) == 7
    expect saving.filter(line => line != answer) == answers(input)
    expect read_file("taken.floe/keep") == "kept"
  })
}

test "a full disk leaves the older save whole, and play goes on" with scenarios {
  with_program(() => {
    write_file("night.floe", "seed 1\n")
    main_host().edit_disk(disk => { disk.free_bytes = 0 })
    expect answers("wait\nsave night\nmoves\n")
      .ends_with(["No. Can't save to night.floe.", "seed 7", "xyz breathe"])
    expect read_file("night.floe") == "seed 1\n"
  })
}

test "after a kill, a power cut or a disk fault, a save is the old one or the new one"
    with scenarios {
  with_program(() => {
    write_file("night.floe", "seed 1\n")
    write_file("other.floe", "seed 2\n")
    var printed = ""
    simulate(() => {
      printed = run_command("--play both --seed 7", input: "wait\nsave night\n").stdout
    })

    saved = read_file("night.floe")
    expect saved == "seed 7\nplay both\nxyz breathe\n"
      or (saved == "seed 1\n" and not printed.contains("Saved"))
    expect read_file("other.floe") == "seed 2\n"
  })
}

test "two games that save under one name at once act as if they took turns" with scenarios {
  with_program(() => {
    check_concurrent(
      "--play both --seed 1",
      "--play both --seed 22",
      first_input: "save a\n",
      second_input: "save a\n",
    )
  })
}

test "a loaded game goes on as if its last turn had just been played" with scenarios {
  with_program(() => {
    played = run_command("--play orcas --seed 7", input: "wait\nundo\n").stdout
    write_file("a", "seed 7\nwait\n")
    loaded = run_command("--play orcas --load a", input: "undo\n").stdout
    expect loaded.lines()[..3] == played.lines()[..2] + ["Resumed after 1 turn."]
    expect loaded.cut_text("after 1 turn.").1 == played.cut_text("and Z breathes.").1
  })
}

test "the orcas' player resumes as the orcas" with scenarios {
  with_program(() => {
    _ = run_command("--play orcas --seed 7", input: "xyz swim f3 g3 h3\nsave night\n")
    printed = run_command("--load night.floe").stdout
    expect printed.contains("Round 2. Orcas?") and not printed.contains("Seal?")
  })
}

type Typed = auto | wait | undo

test "whatever the options, a save resumes with --load alone as if play had never stopped" (
  seed: u64,
  full_breath: FullBreath,
  steps: [Typed; 3],
) with scenarios {
  set_time_limit(120s)

  // With `--play neither` no line is read, so nothing is saved.
  players = each(Players.seal, Players.orcas, Players.both)
  with_program(() => {
    earlier = steps.map(step => "{step.name}\n").join("")
    later = "moves\nwait\nundo\nundo\nsave again\n"
    unbroken = run_command(
      "--play {players.name} --seed {seed} --breath {full_breath}",
      input: "{earlier}save a\nmap\n{later}",
    )

    saved_again = read_file("again.floe")
    resumed = run_command("--load a.floe", input: later)
    expect unbroken.stdout.cut_text("Saved to a.floe.\n").1
      == resumed.stdout.lines()[3..].join("\n") + "\n"
    expect read_file("again.floe") == saved_again
  })
}

test "a saved chase resumes with its handicap" with scenarios {
  with_program(() => {
    _ = run_command("--play both --seed 7 --breath 4", input: "x run e 3\nstay\nsave a\n")
    expect read_file("a.floe") == "seed 7 breath 4\nplay both\nx run e 3, yz breathe\nstay\n"

    lines = run_command("--play both --load a.floe", input: "wait\n").stdout.lines()
    expect lines.filter(line => line.starts_with("X d4"))
      == ["X d4  ●○○○ breath 1", "X d4  ●●●● breath 4"]
  })
}

test "the computer finishes a loaded game, or shows its ending, and reads nothing" with scenarios {
  with_program(() => {
    write_file("a", "seed 7\nxyz swim f3 g3 h3\nstay\n{each("", "xyz run e 2")}")
    result = run_command("--play neither --load a", input: "moves\n")
    expect result.exit_code == 0 and result.stdout.ends_with("and the orcas have won.\n")
  })
}

test "a save loads, even with no turns, the largest seed and a name like an option" with scenarios {
  with_program(() => {
    name = each("a", "-", "-h", "--seed")
    _ = run_command("--play both --seed 18446744073709551615", input: "save {name}\n")
    result = run_command("--play both --load {name}.floe", input: "moves\n")
    expect result.stdout.lines()[2] == "Resumed after 0 turns."
    expect result.stdout.lines().last() == "seed 18446744073709551615"
  })
}

test "a refused load prints only its reason" with scenarios {
  with_program(() => {
    write_file("games/good", "seed 7\n")
    write_file("bad", concat(["seed 7\nwait\n\nstay", [0xff]]))
    (arguments, reason) = each(
      (
        "bad",
        "line 4: Give the seal one or two steps such as e or ne, a square such as g9, stay or drift.",
      ),
      ("missing", `"missing": no such file or folder`),
      ("games", `"games": it's a folder`),
      (
        "games/good --seed 7",
        "--load can't be used with --seed, since a record has its own (see --help)",
      ),
      (
        "games/good --breath 4",
        "--load can't be used with --breath, since a record has its own (see --help)",
      ),
    )

    expect run_command("--load {arguments}")
      == scenarios.CommandResult { exit_code: 2, stderr: "floe: {reason}\n" }
  })
}

test "a splash is taken back and put back, and then another move is tried" with scenarios {
  with_program(() => {
    expect_screen(
      "--play both --seed 7",
      "undo\nxyz swim f3 g3 h3\nstay\nxyz run e 2\ne\nhint\nundo\nundo\n"
        + "redo\nredo\nredo\nundo\nundo\ng7\nredo\nmoves\n",
      "undo_and_redo.txt",
    )
  })
}

test "long runs last through undo, redo, a save and a load" with scenarios {
  with_program(() => {
    expect_screen(
      "--play both --seed 4",
      "xyz swim i1 j1 k1\ne\nyz run e 5\nstay\nwait\nundo\nx run e 7\nredo\nundo\nSAVE Long-Run\nquit\n",
      "long_run_saved.txt",
    )
    expect_screen(
      "--play both --load Long-Run.floe",
      "wait\nmoves\nundo\nundo\nundo\nmoves\n",
      "long_run_loaded.txt",
    )
  })
}

test "an edited record of a lost game loads, and the seal's move is taken back" with scenarios {
  with_program(() => {
    write_file(
      "games/lost.txt",
      "Seed 7\r\n\r\n  z swim h3, XY swim f3 g3 \r\nwait\r\nx run e 2, yz run e 2",
    )
    expect_screen(
      "--play seal --load games/lost.txt",
      "auto\nmoves\nundo\nundo\nredo\nmap\n",
      "lost_game_loaded.txt",
    )
  })
}

test "an old save takes the side that's given, and the next save keeps it" with scenarios {
  with_program(() => {
    write_file("old.floe", "seed 7 breath 4\nxyz swim f3 g3 h3\nw\n")
    expect_screen("--play orcas --load old.floe", "save night\nquit\n", "side_saved.txt")
    expect_screen("--load night.floe", "moves\nundo\n", "side_loaded.txt")
  })
}

test "--play wins over a save's own side" with scenarios {
  with_program(() => {
    write_file("two.floe", "seed 7\n\n  PLAY Both\nxyz swim f3 g3 h3\nw\n")
    expect_screen("--play orcas --load two.floe", "undo\nmoves\n", "side_overridden.txt")
  })
}

test "a save names the side that's being played, unless it's the seal" with scenarios {
  with_program(() => {
    write_file(
      "a.floe",
      "seed 7\n{each("", "play seal\n", "play orcas\n", "play neither\n")}wait\nw",
    )
    (side, line) = each(("orcas", "play orcas\n"), ("both", "play both\n"), ("seal", ""))
    _ = run_command("--play {side} --load a.floe", input: "save b\n")
    expect read_file("b.floe") is some(text) and text.starts_with("seed 7\n{line}xyz breathe\nw\n")
  })
}

test "a save that names neither side is played out by the computer" with scenarios {
  with_program(() => {
    write_file("a", "seed 7\nplay neither\n")
    expect run_command("--load a") == run_command("--load a --play neither")
  })
}

test "a save needs a good name that no folder has" with scenarios {
  with_program(() => {
    write_file("taken.floe/keep.txt", "A folder has the name of the save.\n")
    longest = "a".repeat(40)
    expect_screen(
      "--play both --seed 7",
      "save\nsave ../up\nsave two words\nsave {longest}a\nsave taken\nsave {longest}\nmoves\n",
      "save_names.txt",
    )
  })
}

test "an illegal turn, a turn after the ending or a stray line refuses the file" with scenarios {
  with_program(() => {
    (text, place) = each(
      ("seed 7\nx run e 3\nstay\n\nx run e 4\nstay\n", "line 5"),
      ("seed 7\nxyz swim f3 g3 h3\nstay\nxyz run e 2\nw\n", "line 5"),
      ("seed 7\nwait\nauto\n", "line 3"),
      ("seed 7\nplay orcas\nplay both\nxyz swim f3 g3 h3\n", "line 3"),
    )

    write_file("bad.floe", text)
    result = run_command("--play both --load bad.floe")
    expect result.exit_code == 2 and result.stdout == "" and result.stderr.contains("{place}:")
  })
}

test "with a breath of 4, an orca can't run 5, and breathes back up to 4" with scenarios {
  with_program(() => {
    expect_screen(
      "--play both --seed 7 --breath 4",
      "x run e 5\nx run e 3\nstay\nx run w 2\nx breathe\n",
      "breath_4.txt",
    )
  })
}

test "with a breath of 3, there are no long runs, but short ones still sink the seal"
    with scenarios {
  with_program(() => {
    expect_screen(
      "--play both --seed 7 --breath 3",
      "x run e 4\nxyz swim f3 g3 h3\nstay\nxyz run e 2\n",
      "breath_3.txt",
    )
  })
}

test "with a breath of 5, a long run can take it all" with scenarios {
  with_program(() => {
    expect_screen(
      "--play both --seed 4 --breath 5",
      "xyz swim i1 j1 k1\ne\nyz run e 6\nyz run e 5\nee\nwait\nstay\nwait\n",
      "breath_5.txt",
    )
  })
}

test "with a breath of 2, the warning leaves out what only a longer run could sink" with scenarios {
  with_program(() => {
    expect_screen("--play both --seed 23 --breath 2", "xyz swim f2 g2 h2\n", "breath_2.txt")
    expect_screen("--play both --seed 23 --breath 6", "xyz swim f2 g2 h2\n", "breath_6.txt")
  })
}

// The seed of a new game, if chance offers these seeds first.
fn seed_picked(arguments: Str, offered: [Int]) -> u64 {
  for seed in offered { Random.below.answer_next(seed) }
  title = run_command(arguments).stdout.lines()[0]
  title.trim_prefix("Waves Against the Floe, seed ").trim_suffix(".").to_u64()
    else panic("no seed in: {title}")
}

test "the program passes over a seed that's lost before the seal has moved" with scenarios {
  with_program(() => {
    expect seed_picked("--play {each(Players.all).name}", [8, 52, 7]) == 7
  })
}

test "whether a seed is passed over goes by the chase's full breath" with scenarios {
  with_program(() => {
    expect seed_picked("--breath 3", [55, 8, 7]) == 7
    expect seed_picked("--breath 2", [55, 8]) == 8
  })
}

test "a seed that's given or loaded keeps its sea, however hopeless" with scenarios {
  with_program(() => {
    write_file("a", "seed 8\n")
    printed = run_command(each("--seed 8", "--load a"), input: "auto\n").stdout
    expect printed.starts_with("Waves Against the Floe, seed 8.") and printed.contains("SPLASH!")
  })
}

test "orcas with a breath of 2 are offered a run of 2, and can be found on their own maps"
    with scenarios {
  with_program(() => {
    expect_screen(
      "--play both --seed 40 --breath 2",
      "wait\nee\nwait\nee\nwait\nee\nmap x\nmap\ny swim g2\nMAP Y\n",
      "orcas_left_behind.txt",
    )
  })
}

test "a long run is marked once a drift blocks it, and the orca then only breathes" with scenarios {
  with_program(() => {
    expect_screen(
      "--play both --seed 1",
      "x swim a2\nstay\nx swim a7\nstay\nx swim a12\nstay\nx run s 4\ndrift\nmap x\nwait\n",
      "blocked_run.txt",
    )
  })
}

test "either side can try its moves, and none of them is recorded" with scenarios {
  with_program(() => {
    expect_screen(
      "--play both --seed 7",
      "xyz swim f3 g3 h3\ntry ww\ntry drift\nstay\n"
        + "TRY  xyz run e 2\ntry x run e 2\ntry xyz run e 3\ntry\nmoves\n",
      "tries.txt",
    )
  })
}

test "the seal drifts until it's jammed, goes ashore, and the won game is saved" with scenarios {
  with_program(() => {
    moves = "e ee ne ee ee ee ee ee ee ee ee ss ee ee ee ee ee drift".words()
    near = "seed 1\nplay both\n" + moves.map(move => "wait\n{move}\n").join("") + "wait\n"
    write_file("near.floe", near)
    expect_screen(
      "--load near.floe",
      "drift\nwait\ndrift\ntry e\ne\ntry e\nmap  z\nSAVE\tWon\nundo\n",
      "shore.txt",
    )
    expect read_file("Won.floe") == near.replace("wait", "xyz breathe") + "drift\nxyz breathe\ne\n"
  })
}

test "the thaw is announced, and takes a seal that never moves" with scenarios {
  with_program(() => {
    write_file("late.floe", "seed 7\nplay both\nwait\n" + "stay\nwait\n".repeat(29))
    expect_screen("--load late.floe", "stay\nwait\n".repeat(4) + "stay\n", "thaw.txt")
  })
}

test "each of the orcas' refused lines has its reason, and none is recorded" with scenarios {
  with_program(() => {
    expect_screen(
      "--play both --seed 7 --breath 2",
      "x swim d7\ny swim g6\nx run e 1\nx run e 3\nx run w 2\nx swim f2, y swim f2\n"
        + "x run e\nxy swim f4\nx breathe, xy run e 2\nee\nmoves\n",
      "orders_refused.txt",
    )
  })
}

test "each of the seal's refused lines has its reason, even if it's nearly a command"
    with scenarios {
  with_program(() => {
    expect_screen(
      "--play both --seed 24",
      "wait\neee\ng11\nee\nww\nwait\nw\nx breathe\nmap xy\nsaved\ntry save a\nundo 2\nmoves\n",
      "moves_refused.txt",
    )
  })
}

test "a second seed, a late side or too much breath refuses a load" with scenarios {
  with_program(() => {
    (options, text, named) = each(
      (" --seed 7", "seed 7\n", "--seed"),
      ("", "seed 7\n\nwait\nplay both\nstay\n", "line 4"),
      ("", "\nseed 7 breath 7\nplay both\n", "line 2"),
    )

    write_file("a.floe", text)
    result = run_command("--load a.floe{options}")
    expect result.exit_code == 2 and result.stdout == "" and result.stderr.contains(named)
  })
}
