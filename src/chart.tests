import ./layout
import ./plain_turns { Chase }
import ./plain_waves { Sea }
import ./sketch { pack_of, pod_at, square }
import ./skirmish

test "the map shows each kind of ice, the seal, and orcas in and under it" {
  var game = Game.new(pack_of([".#:^#", "....#"]), pod_at("a1", "b5", "c1"), square("a5"))
  _ = game.move_orcas([:breathe, :breathe, :run(:east, 5)])
  lines = draw(game)
  expect lines[0].starts_with("   1  2  3  4  5  6  7  8  9 10 11")
  expect lines[1].starts_with("a <X>███░░░/^\\█@█ · ")
  expect lines[2].starts_with("b  ·  ·  ·  · █Y█ · ")
  expect lines[3].starts_with("c  ·  ·  · <Z> →  →  · ")
  expect lines[14..].join("\n") == """
    @ a5  36 squares from the shore
    X a1  ●●●●●● breath 6
    Y b5  ●●●●●● breath 6, under the ice
    Z c4  ●○○○○○ breath 1, on a long run east to c6
    """
}

test "an orca has as many dots as a full breath, and breathing fills them" {
  var game = layout.new_game(7, full_breath: 4)
  _ = game.move_orcas([:run(:east, 3), :breathe, :breathe])
  expect draw(game).has("X d4  ●○○○ breath 1")

  game.move_seal(:go(game.seal))
  _ = game.move_orcas([:breathe, :breathe, :breathe])
  expect draw(game).has("X d4  ●●●● breath 4")
}

test "arrows show the rest of a long run" {
  (direction, symbol) = each((Direction.north, "↑"), (:east, "→"), (:south, "↓"), (:west, "←"))
  var game = Game.new(pack_of(["#"]), pod_at("g12", "m1", "m2"), square("a1"))
  _ = game.move_orcas([:run(direction, 5), :breathe, :breathe])
  expect draw(game).join("").count(symbol) == 2
}

test "the map shows where the seal splashed" {
  game = Game.new(pack_of(["#"]), pod_at("m1", "m2", "m3"), square("a2"))
  expect draw(game)[1].starts_with("a ███*@* · ")
}

test "the map follows the seal from the west end to the shore, and fits in 80 columns" {
  column = each(0..42)
  game = Game.new(pack_of(["#".repeat(40)]), pod_at("m1", "m2", "m3"), Square { column, row: 0 })
  lines = draw(game)
  expect lines[1].count("@") == 1
  expect lines[2].contains("%%%") == (column >= 27)
  expect lines.all(line => line.char_count() <= 80)
}

test "the thaw is announced before it starts" {
  var game = Game.new(pack_of(["######"]), pod_at("m1", "m2", "m3"), square("a6"))
  var notices = List<Text>()
  for _ in 1..=32 {
    notices.append(draw(game).filter(line => line.contains("thaw")))
    _ = game.move_orcas([:breathe, :breathe, :breathe])
    game.move_seal(:go(game.seal))
  }

  expect notices
    == List<Text>.filled(5, "The thaw starts from the west in round 31.")
      + ["The thaw melts all ice up to column 2 after the seal's next move."]
      + ["The thaw melts all ice up to column 4 after the seal's next move."]
}

test "a long run is shown as blocked just when ice keeps the orca from finishing it" (seed: u64) {
  game = skirmish.draw(seed)
  model = Chase.of(game)
  in_open_sea = Chase { ..model, sea: Sea { ..model.sea, ice: Map() } }
  for index, orca in game.pod {
    // A drawn run may lead out of the sea, which no run that was accepted does.
    if orca.long_run is not none and in_open_sea.deed(orca, :carry_on) is none { continue }

    is_blocked = orca.long_run is not none and model.deed(orca, :carry_on) is none
    expect draw(game)[15 + index].ends_with(", blocked by ice") == is_blocked
  }
}
