import server/scenarios
import ./layout
import ./plain_turns { Chase }
import ./plain_waves { Sea }
import ./program { expect_screen, with_program }
import ./record { Record }
import ./session { Session }
import ./sketch { pack_of, pod_at, square }
import ./skirmish
import ./typing { after_typing, session_at }

// ---- The map, and the lines under it ----

test "the map shows each kind of ice, the seal, and orcas in and under it" {
  var game = Game.new(pack_of([".#:^#", "....#"]), pod_at("a1", "b5", "c1"), square("a5"))
  _ = game.move_orcas([:breathe, :breathe, :run(:east, 5)])
  lines = draw(game)
  expect lines[0].starts_with("   1  2  3  4  5  6  7  8  9 10 11")
  expect lines[1].starts_with("a <X>███░░░/^\\█@█ · ")
  expect lines[2].starts_with("b  ·  ·  ·  · █Y█ · ")
  expect lines[3].starts_with("c  ·  ·  · <Z> →  →  · ")
  expect lines[14..].join("\n") == """
    @ a5  36 squares from the shore
    X a1  ●●●●●● breath 6
    Y b5  ●●●●●● breath 6, under the ice
    Z c4  ●○○○○○ breath 1, on a long run east to c6
    """
}

test "the map shows where the seal splashed" {
  game = Game.new(pack_of(["#"]), pod_at("m1", "m2", "m3"), square("a2"))
  expect draw(game)[1].starts_with("a ███*@* · ")
}

test "the map follows the seal from the west end to the shore, and fits in 80 columns" {
  column = each(0..42)
  game = Game.new(pack_of(["#".repeat(40)]), pod_at("m1", "m2", "m3"), Square { column, row: 0 })
  lines = draw(game)
  expect lines[1].count("@") == 1
  expect lines[2].contains("%%%") == (column >= 27)
  expect lines.all(line => line.char_count() <= 80)
}

test "an orca has as many dots as a full breath, and breathing fills them" {
  var game = layout.new_game(7, full_breath: 4)
  _ = game.move_orcas([:run(:east, 3), :breathe, :breathe])
  expect draw(game).has("X d4  ●○○○ breath 1")

  game.move_seal(:go(game.seal))
  _ = game.move_orcas([:breathe, :breathe, :breathe])
  expect draw(game).has("X d4  ●●●● breath 4")
}

test "the thaw is announced before it starts" {
  var game = Game.new(pack_of(["######"]), pod_at("m1", "m2", "m3"), square("a6"))
  var notices = List<Text>()
  for _ in 1..=32 {
    notices.append(draw(game).filter(line => line.contains("thaw")))
    _ = game.move_orcas([:breathe, :breathe, :breathe])
    game.move_seal(:go(game.seal))
  }

  expect notices
    == List<Text>.filled(5, "The thaw starts from the west in round 31.")
      + ["The thaw melts all ice up to column 2 after the seal's next move."]
      + ["The thaw melts all ice up to column 4 after the seal's next move."]
}

// ---- An orca's own map ----

test "an orca that has fallen behind can be seen on a map of its own" {
  var session = Session.new(Record.new(40), :orcas)
  for _ in 0..3 { _ = session.answer("wait") }
  usual = session.answer("map")
  expect usual[1].starts_with("   4  5") and not usual.any(line => line.contains("<X>"))
  expect session.answer("map x").any(line => line.starts_with("d <X>"))
  expect session.answer("map") == usual
}

test "a map follows just one orca, and is otherwise refused like any other line" {
  expect after_typing(7, "map   z ").1 == after_typing(7, "map z").1
  expect after_typing(7, each("map w", "map xy", "map x y", "mapx")).1
    == after_typing(7, "nonsense").1
}

type Column = Int where 0 <= it < 40

test "wherever an orca is, its map shows what the seal's would there, even after the ending" (
  seed: u64,
  orca_columns: [Column; 3],
  seal_column: Column,
  is_over: Bool,
) {
  var pack = copy layout.new_game(seed).pack, orcas = pod_at("b1", "c1", "d1")
  for index, column in orca_columns { orcas[index].at.column = column }
  for column in 0..40 { pack.freeze(Square { column, row: 0 }, :flat) }
  seal_at = Square { column: if is_over { 40 } else { seal_column }, row: 0 }
  var session = session_at(Game.new(pack, orcas, seal_at), :both)
  usual = session.answer("map")

  for index, name in ["X", "Y", "Z"] {
    shown = session.answer("map {name}")
    expect shown.size == usual.size and shown[3 + index].contains(name)

    // Row a holds the seal, so only the rows below it are compared.
    beside = Game.new(pack, orcas, Square { column: orca_columns[index], row: 0 })
    model = [""] + draw(beside)
    expect shown[..2] == model[..2] and shown[3..15] == model[3..15]
    expect shown[15..] == usual[15..] and session.answer("map") == usual
  }
}

// ---- Long runs ----

test "arrows show the rest of a long run" {
  (direction, symbol) = each((Direction.north, "↑"), (:east, "→"), (:south, "↓"), (:west, "←"))
  var game = Game.new(pack_of(["#"]), pod_at("g12", "m1", "m2"), square("a1"))
  _ = game.move_orcas([:run(direction, 5), :breathe, :breathe])
  expect draw(game).join("").count(symbol) == 2
}

test "a long run that ice has drifted into is shown as blocked" {
  typed = "x swim a2 / stay / x swim a7 / stay / x swim a12 / stay / x run s 4"
  line = "X d12 ●●○○○○ breath 2, on a long run south to e12"
  expect after_typing(1, typed).1.has(line)
  expect after_typing(1, "{typed} / drift").1.has("{line}, blocked by ice")
}

test "a long run is marked once a drift blocks it, and the orca then only breathes" with scenarios {
  with_program(() => {
    expect_screen(
      "--play both --seed 1",
      "x swim a2\nstay\nx swim a7\nstay\nx swim a12\nstay\nx run s 4\ndrift\nmap x\nwait\n",
      "blocked_run.txt",
    )
  })
}

test "a long run is shown as blocked just when ice keeps the orca from finishing it" (seed: u64) {
  game = skirmish.draw(seed)
  model = Chase.of(game)
  in_open_sea = Chase { ..model, sea: Sea { ..model.sea, ice: Map() } }
  for index, orca in game.pod {
    // A drawn run may lead out of the sea, which no run that was accepted does.
    if orca.long_run is not none and in_open_sea.deed(orca, :carry_on) is none { continue }

    is_blocked = orca.long_run is not none and model.deed(orca, :carry_on) is none
    expect draw(game)[15 + index].ends_with(", blocked by ice") == is_blocked
  }
}
