import ./escape
import ./hunt
import ./layout
import ./sketch { pack_of, pod_at, seal_to_move, square }
import ./skirmish
import ./story
import ./typing { after_typing, game_over, session_at, small_game }

// ---- What it names ----

fn warning_after(seed: u64, typed: Str) -> Text {
  (_, lines) = after_typing(seed, typed)
  lines.filter(line => line.starts_with("Beware!")).join("\n")
}

// Y and Z could both end a run on h7.
const shared_finish = "xyz swim g3 h3 h4 / ee / xy run e 2, z breathe"

// Z lies where Y's run would end, and has to swim off.
const orca_in_way = "xyz swim f3 g3 h3 / stay / z swim g5"

// Y and Z can break off their long runs for short ones.
const broken_off = "xyz swim i1 j1 k1 / e / yz run e 4"

test "the seal is warned of the squares where the next wave could sink it" {
  var session = session_at(small_game(), :both)

  // At b6 the seal would survive a wave of three, but not a wave of two.
  expect session.answer("wait")
    .has("Beware! The next wave could sink the seal at b6 and b8, or after a drift.")
  _ = session.answer("stay")
  expect not session.answer("xyz swim f1 g1 h1").any(line => line.starts_with("Beware!"))
}

test "the warning counts every way to raise one wave" {
  (seed, typed, squares) = each(
    (199, "xyz swim g3 h3 h4", "g6, f7, g7, h7, f8, h8, i8 and h9"),
    (199, shared_finish, "i10"),
    (3, "xyz swim f3 g3 h3", "f7, g7, h7, e8, f8, g8, h8, i8 and h9, or after a drift"),
    (3, orca_in_way, "e8, f8, g8, h8 and h9, or after a drift"),
    (4, broken_off, "g7, h8, e9, f9, g9, h9, i9 and h10"),
    (4, "xyz swim i1 j1 k1 / e / yz run e 5", "g7, h8, e9, f9, g9, h9, i9 and h10"),
    (7, "xyz swim i1 j1 k1 / ne / xyz run e 4", "e9, f9, h9, f10 and g10"),
  )

  expect warning_after(u64(seed), typed)
    == "Beware! The next wave could sink the seal at {squares}."
}

test "the warning goes by the ice that the thaw will leave, and names no square that melts" {
  pack = pack_of(["", each("####", ".###")])
  position = seal_to_move(pack, pod_at("a8", "b8", "m20"), square("b3"), round: 31)
  var session = session_at(position, :both)
  expect session.answer("map").has("Beware! The next wave could sink the seal at b3.")
  _ = session.answer("stay")
  expect session.answer("xy run w 2").ends_with([story.ending_line(:splash), game_over])
}

// ---- Drifts ----

test "the warning names a drift after which one wave could sink the seal" {
  (opening, places) = each(
    ("xyz swim f3 g3 h3", "at g6, g7, h7, g8, h8, i8, f9 and h9, or after a drift"),
    ("xyz swim f4 g4 h4", "after a drift"),
  )

  expect warning_after(142, opening) == "Beware! The next wave could sink the seal {places}."
  expect after_typing(142, "{opening} / drift / xy run e 2").0.game().ending() == :splash
}

test "a drift that's jammed isn't named" {
  (sketched, places) = each(("#...", "a37, or after a drift"), ("#.##", "a37"))
  pack = pack_of([sketched], first_column: 37)
  var session = session_at(seal_to_move(pack, pod_at("a33", "b33", "m1"), square("a37")), :both)
  expect session.answer("map").has("Beware! The next wave could sink the seal at {places}.")
}

test "a drift onto a square that melts first isn't named" {
  (round, expected) =
    each((31, "Beware! The next wave could sink the seal after a drift."), (32, ""))
  position = seal_to_move(pack_of([".#"]), pod_at("a8", "b8", "m1"), square("a2"), round)
  var session = session_at(position, :both)
  expect session.answer("map").filter(line => line.starts_with("Beware!")).join("\n") == expected
}

// ---- The hint sees the same waves ----

test "where a person's orders would sink the seal, so does the hint" {
  (seed, typed, orders) = each(
    (199, "{shared_finish} / ss", "xy run e 2"),
    (3, "{orca_in_way} / stay", "xy run e 2, z swim h5"),
    (4, "{broken_off} / stay", "yz run e 2"),
  )

  var session = after_typing(u64(seed), typed).0
  advice = session.answer("hint")[0].trim_prefix("The computer would play: ")
  for line in [orders, advice] {
    expect session.answer("try {line}").has("That would be a splash. Nothing has moved yet.")
  }

  expect session.answer(orders).ends_with([story.ending_line(:splash), game_over])
}

test "the seal's hint keeps off a square that a broken-off run could sink" {
  opening = "xyz swim e3 f3 g3 / ee / xy run e 2, z swim g5 / s / xyz swim g8 h8 h9 / n"
  typed = "{opening} / xz swim f5 g5, y breathe / s / x swim g9, y breathe, z run e 4"
  var session = after_typing(80, typed).0
  expect session.answer("hint") != ["The computer would play: n"]
  expect warning_after(80, typed).contains("g10")
}

// ---- Against a search of the plain model ----

test "in the computer's games, the deadly moves are those after which a search finds a splash" {
  var position = layout.new_game(u64(each(0..3)))
  while position.ending() is none and position.round <= 12 {
    _ = position.move_orcas(hunt.plan(position))
    if position.ending() is not none { break }

    expect deadly_moves(position) == skirmish.deadly_moves(position)
    position.move_seal(escape.plan(position))
  }
}

test "the deadly moves are just those after which one wave could sink the seal" (seed: u64) {
  position = skirmish.draw(seed)
  expect deadly_moves(position) == skirmish.deadly_moves(position)
}

// The moves that a warning names, in its order.
fn moves_named(line: Str) -> List<Move> {
  line.words().filter_map(word => {
    name = word.trim_suffix(",").trim_suffix(".")
    if name == "drift" { Move.drift } else { Move.go(try geometry.parse_square(name)) }
  })
}

test "the printed warning names just the deadly moves, of any kind, or is left out" (seed: u64) {
  position = skirmish.draw(seed)
  deadly = skirmish.deadly_moves(position)
  var session = session_at(position, :seal)
  warnings = session.advance().filter(line => line.starts_with("Beware!"))
  expect warnings.size == min(deadly.size, 1) and warnings.all(line => moves_named(line) == deadly)
}
