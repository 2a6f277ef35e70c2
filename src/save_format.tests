import random
import ./game { Turn }
import ./sketch { pick }
import ./skirmish

test "a record may be written as people would edit it" {
  text = each(
    "seed 7\nxyz breathe\nne\n",
    "\u{feff}SEED 7\r\nWAIT\r\nF9",
    "\n \t\r\n  Seed \t 007 \n\n z breathe , x  breathe\n\teast north \n\n",
  )

  expect record_lines(parse_save(text).record) == ["seed 7", "xyz breathe", "ne"]
}

test "a bad or missing seed is refused at its line" {
  (text, number) = each(
    ("", 1),
    ("\n \r\n\n", 1),
    ("\n\nwait\nseed 7", 3),
    ("seed", 1),
    ("seed7", 1),
    ("\nseed -1", 2),
    ("seed 7 8", 1),
    ("breath 4 seed 7", 1),
    ("seed 18446744073709551616", 1),
  )

  expect parse_save(text) fails BadLine { number, reason: no_seed }
}

test "a record gives its full breath after its seed, unless that's 6" {
  (text, written, full_breath) = each(
    ("seed 7", "seed 7", 6),
    ("seed 7 breath 6", "seed 7", 6),
    ("seed 7 breath 5", "seed 7 breath 5", 5),
    (" Seed 7 \t BREATH 2 \r\n", "seed 7 breath 2", 2),
  )

  loaded = parse_save(text).record
  expect record_lines(loaded) == [written] and loaded.game().full_breath == full_breath
}

test "a bad full breath is refused at its line" {
  breath = each("", "1", "7", "-4", "two", "4 4", "4 breath 4", "18446744073709551620")
  expect parse_save("\nseed 7 breath {breath}") fails BadLine { number: 2, reason: bad_breath }
}

test "a file can't outrun its handicap, or change it" {
  expect parse_save("seed 7 breath 4\nwait\nstay\nx run e 5") fails BadLine {
    number: 4,
    reason: "X can't run 5 with a breath of 4.",
  }

  expect parse_save("seed 7 breath 4\nbreath 6") fails BadLine { number: 2, .. }
}

test "the line after the seed may name any side, as people would edit it" {
  players = each(Players.all)
  line = each("play {players.name}", "\n \r\n  PLAY \t {players.name.upper_ascii()} \r\n")
  loaded = parse_save("\nseed 7 breath 4\n{line}\nwait")
  expect loaded.players == players
    and record_lines(loaded.record) == ["seed 7 breath 4", "xyz breathe"]
}

test "a side that's unknown or out of place is refused at its line" {
  (text, number, reason) = each(
    ("seed 7\nplay", 2, bad_side),
    ("seed 7\n\nplay orca", 3, bad_side),
    ("seed 7\nplay orcas both", 2, bad_side),
    ("play orcas\nseed 7", 1, no_seed),
    ("seed 7 play orcas", 1, no_seed),
    ("seed 7\nplay seal\nplay seal", 3, misplaced_side),
    ("seed 7\nwait\nplay orcas", 3, misplaced_side),
    ("seed 7\nplay both\n\nxyz swim f3 g3 h3\nstay\nxyz run e 2\nplay both", 7, misplaced_side),
  )

  expect parse_save(text) fails BadLine { number, reason }
}

test "a command or a second seed isn't a turn" {
  line = each(
    "auto",
    "undo",
    "redo",
    "save a",
    "moves",
    "map",
    "map x",
    "hint",
    "help",
    "?",
    "try wait",
    "quit",
    "seed 7",
  )
  expect parse_save("seed 7\n{each("", "wait")}\n{line}\n") fails BadLine { number: 3, .. }
}

test "the first illegal turn is refused with the prompt's reason" {
  (turns, number, reason) = each(
    ("x run e 3\nstay\n\nx run e 4\nnonsense", 5, "X can't run 4 with a breath of 3."),
    ("stay", 2, "Name the orcas and what they do, as in: xy run e 3, z swim f4."),
    ("wait\r\nnew", 3, "The seal can go only two steps in a turn."),
    ("xyz swim f3 g3 h3\nstay\nxyz run e 2\n\nwait", 6, "The chase is over."),
  )

  expect parse_save("seed 7\n{turns}") fails BadLine { number, reason }
}

test "the record of a drawn chase loads as the same turns, games and side" (
  seed: u64,
  full_breath: FullBreath,
  players: Players,
) {
  var rng = random.new(seed), played = Record.new(seed, full_breath)
  while played.game().ending() is none {
    now = played.game()
    turn: Turn = match now.to_move {
      :orcas => :orcas(skirmish.draw_orders(edit rng, now))
      :seal if rng.chance(0.2) => :seal(:drift)
      :seal => :seal(:go(pick(edit rng, now.seal.squares_within(2))))
    }

    _ = played.play(turn) catch _ { continue }
  }

  expect parse_save(file_text(played, players)) == Save { record: played, players }

  // What `moves` prints is also how every save was written before saves kept the side.
  expect parse_save(record_lines(played).join("\n")) == Save { record: played, players: :seal }
}
