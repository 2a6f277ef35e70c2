import server/scenarios { run_command, write_file }
import ./players { Players }
import ./program { with_program }

// The seed of a new game, if chance offers these seeds first.
fn seed_picked(arguments: Str, offered: [Int]) -> u64 {
  for seed in offered { Random.below.answer_next(seed) }
  title = run_command(arguments).stdout.lines()[0]
  title.trim_prefix("Waves Against the Floe, seed ").trim_suffix(".").to_u64()
    else panic("no seed in: {title}")
}

test "the program passes over a seed that's lost before the seal has moved" with scenarios {
  with_program(() => {
    expect seed_picked("--play {each(Players.all).name}", [8, 52, 7]) == 7
  })
}

test "whether a seed is passed over goes by the chase's full breath" with scenarios {
  with_program(() => {
    expect seed_picked("--breath 3", [55, 8, 7]) == 7
    expect seed_picked("--breath 2", [55, 8]) == 8
  })
}

test "a seed that's given or loaded keeps its sea, however hopeless" with scenarios {
  with_program(() => {
    write_file("a", "seed 8\n")
    printed = run_command(each("--seed 8", "--load a"), input: "auto\n").stdout
    expect printed.starts_with("Waves Against the Floe, seed 8.") and printed.contains("SPLASH!")
  })
}

test "the seed that's printed replays the game" with scenarios {
  with_program(() => {
    first = run_command("", input: "ee\ndrift\n")
    seed = first.stdout.lines()[0].trim_prefix("Waves Against the Floe, seed ").trim_suffix(".")
    expect first.exit_code == 0
    expect run_command("--seed {seed}", input: "ee\ndrift\n") == first
  })
}
