// Saving and loading, through the real main. save_format.tests has the text of a save.
import server/scenarios { check_concurrent, main_host, read_file, run_command, write_file }
import ./players { Players }
import ./pod { FullBreath }
import ./program { expect_screen, with_program }

// ---- Saving ----

// The lines that two people are shown in answer to their input, after the opening map.
fn answers(input: Str) -> List<Text> {
  opening = run_command("--play both --seed 7").stdout
  result = run_command("--play both --seed 7", input: input)
  expect result.exit_code == 0 and result.stderr == ""
  result.stdout.trim_prefix(opening).lines().map(line => copy line)
}

test "a save holds the turns that stand, keeps its name's case and replaces an older one"
    with scenarios {
  with_program(() => {
    write_file("Night-2.floe", "an older save, which is longer than the new one\n")
    line = each("save Night-2", "  SAVE \t Night-2 \r")
    expect answers("wait\ng7\nwait\nundo\n{line}\n").last() == "Saved to Night-2.floe."
    expect read_file("Night-2.floe") == "seed 7\nplay both\nxyz breathe\nw\n"
  })
}

test "a bad name is refused" with scenarios {
  with_program(() => {
    name = each("", "a b", "../up", "a/b", "a.floe", "a_b", "é", "a\0", "a".repeat(41))
    expect answers("save {name}\n") == ["No. A name is 1 to 40 letters, digits or hyphens."]
    expect answers("saved\n") == answers("nonsense\n")
  })
}

test "a save needs a good name that no folder has" with scenarios {
  with_program(() => {
    write_file("taken.floe/keep.txt", "A folder has the name of the save.\n")
    longest = "a".repeat(40)
    expect_screen(
      "--play both --seed 7",
      "save\nsave ../up\nsave two words\nsave {longest}a\nsave taken\nsave {longest}\nmoves\n",
      "save_names.txt",
    )
  })
}

test "saving, even if it fails, leaves the game and what could be redone" with scenarios {
  with_program(() => {
    write_file("taken.floe/keep", "kept")
    (name, answer) =
      each(("free", "Saved to free.floe."), ("taken", "No. Can't save to taken.floe."))
    input = "xyz swim f3 g3 h3\nstay\nxyz run e 2\nundo\nmap\nredo\nmoves\n"
    saving = answers(input.replace("\n", "\nsave {name}\n"))
    expect saving.count(line => line == answer) == 7
    expect saving.filter(line => line != answer) == answers(input)
    expect read_file("taken.floe/keep") == "kept"
  })
}

test "a full disk leaves the older save whole, and play goes on" with scenarios {
  with_program(() => {
    write_file("night.floe", "seed 1\n")
    main_host().edit_disk(disk => { disk.free_bytes = 0 })
    expect answers("wait\nsave night\nmoves\n")
      .ends_with(["No. Can't save to night.floe.", "seed 7", "xyz breathe"])
    expect read_file("night.floe") == "seed 1\n"
  })
}

test "after a kill, a power cut or a disk fault, a save is the old one or the new one"
    with scenarios {
  with_program(() => {
    write_file("night.floe", "seed 1\n")
    write_file("other.floe", "seed 2\n")
    var printed = ""
    simulate(() => {
      printed = run_command("--play both --seed 7", input: "wait\nsave night\n").stdout
    })

    saved = read_file("night.floe")
    expect saved == "seed 7\nplay both\nxyz breathe\n"
      or (saved == "seed 1\n" and not printed.contains("Saved"))
    expect read_file("other.floe") == "seed 2\n"
  })
}

test "two games that save under one name at once act as if they took turns" with scenarios {
  with_program(() => {
    check_concurrent(
      "--play both --seed 1",
      "--play both --seed 22",
      first_input: "save a\n",
      second_input: "save a\n",
    )
  })
}

// ---- Resuming ----

test "a loaded game goes on as if its last turn had just been played" with scenarios {
  with_program(() => {
    played = run_command("--play orcas --seed 7", input: "wait\nundo\n").stdout
    write_file("a", "seed 7\nwait\n")
    loaded = run_command("--play orcas --load a", input: "undo\n").stdout
    expect loaded.lines()[..3] == played.lines()[..2] + ["Resumed after 1 turn."]
    expect loaded.cut_text("after 1 turn.").1 == played.cut_text("and Z breathes.").1
  })
}

type Typed = auto | wait | undo

test "whatever the options, a save resumes with --load alone as if play had never stopped" (
  seed: u64,
  full_breath: FullBreath,
  steps: [Typed; 3],
) with scenarios {
  set_time_limit(120s)

  // With `--play neither` no line is read, so nothing is saved.
  players = each(Players.seal, Players.orcas, Players.both)
  with_program(() => {
    earlier = steps.map(step => "{step.name}\n").join("")
    later = "moves\nwait\nundo\nundo\nsave again\n"
    unbroken = run_command(
      "--play {players.name} --seed {seed} --breath {full_breath}",
      input: "{earlier}save a\nmap\n{later}",
    )

    saved_again = read_file("again.floe")
    resumed = run_command("--load a.floe", input: later)
    expect unbroken.stdout.cut_text("Saved to a.floe.\n").1
      == resumed.stdout.lines()[3..].join("\n") + "\n"
    expect read_file("again.floe") == saved_again
  })
}

test "long runs last through undo, redo, a save and a load" with scenarios {
  with_program(() => {
    expect_screen(
      "--play both --seed 4",
      "xyz swim i1 j1 k1\ne\nyz run e 5\nstay\nwait\nundo\nx run e 7\nredo\nundo\nSAVE Long-Run\nquit\n",
      "long_run_saved.txt",
    )
    expect_screen(
      "--play both --load Long-Run.floe",
      "wait\nmoves\nundo\nundo\nundo\nmoves\n",
      "long_run_loaded.txt",
    )
  })
}

test "an edited record of a lost game loads, and the seal's move is taken back" with scenarios {
  with_program(() => {
    write_file(
      "games/lost.txt",
      "Seed 7\r\n\r\n  z swim h3, XY swim f3 g3 \r\nwait\r\nx run e 2, yz run e 2",
    )
    expect_screen(
      "--play seal --load games/lost.txt",
      "auto\nmoves\nundo\nundo\nredo\nmap\n",
      "lost_game_loaded.txt",
    )
  })
}

test "the seal drifts until it's jammed, goes ashore, and the won game is saved" with scenarios {
  with_program(() => {
    moves = "e ee ne ee ee ee ee ee ee ee ee ss ee ee ee ee ee drift".words()
    near = "seed 1\nplay both\n" + moves.map(move => "wait\n{move}\n").join("") + "wait\n"
    write_file("near.floe", near)
    expect_screen(
      "--load near.floe",
      "drift\nwait\ndrift\ntry e\ne\ntry e\nmap  z\nSAVE\tWon\nundo\n",
      "shore.txt",
    )
    expect read_file("Won.floe") == near.replace("wait", "xyz breathe") + "drift\nxyz breathe\ne\n"
  })
}

test "the computer finishes a loaded game, or shows its ending, and reads nothing" with scenarios {
  with_program(() => {
    write_file("a", "seed 7\nxyz swim f3 g3 h3\nstay\n{each("", "xyz run e 2")}")
    result = run_command("--play neither --load a", input: "moves\n")
    expect result.exit_code == 0 and result.stdout.ends_with("and the orcas have won.\n")
  })
}

test "a save loads, even with no turns, the largest seed and a name like an option" with scenarios {
  with_program(() => {
    name = each("a", "-", "-h", "--seed")
    _ = run_command("--play both --seed 18446744073709551615", input: "save {name}\n")
    result = run_command("--play both --load {name}.floe", input: "moves\n")
    expect result.stdout.lines()[2] == "Resumed after 0 turns."
    expect result.stdout.lines().last() == "seed 18446744073709551615"
  })
}

// ---- The side that a save keeps ----

test "the orcas' player resumes as the orcas" with scenarios {
  with_program(() => {
    _ = run_command("--play orcas --seed 7", input: "xyz swim f3 g3 h3\nsave night\n")
    printed = run_command("--load night.floe").stdout
    expect printed.contains("Round 2. Orcas?") and not printed.contains("Seal?")
  })
}

test "a save names the side that's being played, unless it's the seal" with scenarios {
  with_program(() => {
    write_file(
      "a.floe",
      "seed 7\n{each("", "play seal\n", "play orcas\n", "play neither\n")}wait\nw",
    )
    (side, line) = each(("orcas", "play orcas\n"), ("both", "play both\n"), ("seal", ""))
    _ = run_command("--play {side} --load a.floe", input: "save b\n")
    expect read_file("b.floe") is some(text) and text.starts_with("seed 7\n{line}xyz breathe\nw\n")
  })
}

test "an old save takes the side that's given, and the next save keeps it" with scenarios {
  with_program(() => {
    write_file("old.floe", "seed 7 breath 4\nxyz swim f3 g3 h3\nw\n")
    expect_screen("--play orcas --load old.floe", "save night\nquit\n", "side_saved.txt")
    expect_screen("--load night.floe", "moves\nundo\n", "side_loaded.txt")
  })
}

test "--play wins over a save's own side" with scenarios {
  with_program(() => {
    write_file("two.floe", "seed 7\n\n  PLAY Both\nxyz swim f3 g3 h3\nw\n")
    expect_screen("--play orcas --load two.floe", "undo\nmoves\n", "side_overridden.txt")
  })
}

test "a save that names neither side is played out by the computer" with scenarios {
  with_program(() => {
    write_file("a", "seed 7\nplay neither\n")
    expect run_command("--load a") == run_command("--load a --play neither")
  })
}

// ---- Refused loads ----

test "a refused load prints only its reason" with scenarios {
  with_program(() => {
    write_file("games/good", "seed 7\n")
    write_file("bad", concat(["seed 7\nwait\n\nstay", [0xff]]))
    (arguments, reason) = each(
      (
        "bad",
        "line 4: Give the seal one or two steps such as e or ne, a square such as g9, stay or drift.",
      ),
      ("missing", `"missing": no such file or folder`),
      ("games", `"games": it's a folder`),
      (
        "games/good --seed 7",
        "--load can't be used with --seed, since a record has its own (see --help)",
      ),
      (
        "games/good --breath 4",
        "--load can't be used with --breath, since a record has its own (see --help)",
      ),
    )

    expect run_command("--load {arguments}")
      == scenarios.CommandResult { exit_code: 2, stderr: "floe: {reason}\n" }
  })
}

test "an illegal turn, a turn after the ending or a stray line refuses the file" with scenarios {
  with_program(() => {
    (text, place) = each(
      ("seed 7\nx run e 3\nstay\n\nx run e 4\nstay\n", "line 5"),
      ("seed 7\nxyz swim f3 g3 h3\nstay\nxyz run e 2\nw\n", "line 5"),
      ("seed 7\nwait\nauto\n", "line 3"),
      ("seed 7\nplay orcas\nplay both\nxyz swim f3 g3 h3\n", "line 3"),
    )

    write_file("bad.floe", text)
    result = run_command("--play both --load bad.floe")
    expect result.exit_code == 2 and result.stdout == "" and result.stderr.contains("{place}:")
  })
}

test "a second seed, a late side or too much breath refuses a load" with scenarios {
  with_program(() => {
    (options, text, named) = each(
      (" --seed 7", "seed 7\n", "--seed"),
      ("", "seed 7\n\nwait\nplay both\nstay\n", "line 4"),
      ("", "\nseed 7 breath 7\nplay both\n", "line 2"),
    )

    write_file("a.floe", text)
    result = run_command("--load a.floe{options}")
    expect result.exit_code == 2 and result.stdout == "" and result.stderr.contains(named)
  })
}
