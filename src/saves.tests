import random
import ./game { Turn }
import ./sketch { pick }

test "a record may be written as people would edit it" {
  text = each(
    "seed 7\nxyz breathe\nne\n",
    "\u{feff}SEED 7\r\nWAIT\r\nF9",
    "\n \t\r\n  Seed \t 007 \n\n z breathe , x  breathe\n\teast north \n\n",
  )

  expect parse_record(text).lines() == ["seed 7", "xyz breathe", "ne"]
}

test "a bad or missing seed is refused at its line" {
  (text, number) = each(
    ("", 1),
    ("\n \r\n\n", 1),
    ("\n\nwait\nseed 7", 3),
    ("seed", 1),
    ("seed7", 1),
    ("\nseed -1", 2),
    ("seed 7 8", 1),
    ("seed 18446744073709551616", 1),
  )

  expect parse_record(text) fails BadLine { number, reason: no_seed }
}

test "a command or a second seed isn't a turn" {
  line = each(
    "auto",
    "undo",
    "redo",
    "save a",
    "moves",
    "map",
    "hint",
    "help",
    "?",
    "try wait",
    "quit",
    "seed 7",
  )
  expect parse_record("seed 7\n{each("", "wait")}\n{line}\n") fails BadLine { number: 3, .. }
}

test "the first illegal turn is refused with the prompt's reason" {
  (turns, number, reason) = each(
    ("x run e 3\nstay\n\nx run e 4\nnonsense", 5, "X can't run 4 with a breath of 3."),
    ("stay", 2, "Name the orcas and what they do, as in: xy run e 3, z swim f4."),
    ("wait\r\nnew", 3, "The seal can go only two steps in a turn."),
    ("xyz swim f3 g3 h3\nstay\nxyz run e 2\n\nwait", 6, "The chase is over."),
  )

  expect parse_record("seed 7\n{turns}") fails BadLine { number, reason }
}

test "the record of a drawn chase loads as the same turns and games" (seed: u64) {
  var rng = random.new(seed), played = Record.new(seed)
  while played.game().ending() is none {
    now = played.game()
    turn: Turn = match now.to_move {
      :orcas => :orcas(game.draw_orders(edit rng, now))
      :seal if rng.chance(0.2) => :seal(:drift)
      :seal => :seal(:go(pick(edit rng, now.seal.squares_within(2))))
    }

    _ = played.play(turn) catch _ { continue }
  }

  expect parse_record(played.lines().join("\n")) == played
}
