import ./layout
import ./plain_turns { Chase }
import ./sketch { pack_of, pod_at, seal_to_move, square }
import ./skirmish

test "the seal shelters behind a ridge from orcas that have lined up" {
  game =
    seal_to_move(pack_of(["....##", "....^#", "....##"]), pod_at("a1", "b1", "c1"), square("a6"))
  :go(to) = plan(game) else panic("the seal drifted")
  expect to == square("b5") or to == square("b6")
}

test "the seal leaps to the next floe, and drifts if there's none" {
  far_off = pod_at("m1", "m2", "m3")
  expect plan(seal_to_move(pack_of(["#.####"]), far_off, square("a1"))) == :go(square("a3"))
  expect plan(seal_to_move(pack_of(["#"]), far_off, square("a1"))) == :drift
}

test "a seal that's left alone reaches the shore" {
  var game = layout.new_game(u64(each(0..20)))
  while game.ending() is none and game.round <= 40 {
    _ = game.move_orcas([:breathe, :breathe, :breathe])
    game.move_seal(plan(game))
  }

  expect game.ending() == :shore
}

fn is_safe(game: Game, move: Move) -> Bool {
  after = Chase.of(game).after(move) else return false
  after.ending() != :splash and not skirmish.one_wave_sinks(after)
}

test "if any move is safe from one wave and the thaw, the seal makes such a move" (seed: u64) {
  game = skirmish.draw(seed)
  moves = [Move.drift] + game.seal.squares_within(seal.stride).map(to => Move.go(to))
  expect is_safe(game, plan(game)) or not moves.any(move => is_safe(game, move))
  expect has_safe_move(game) == is_safe(game, plan(game))
}

test "a drift counts as a safe move, if it takes the seal out of the wave's reach" {
  orcas = pod_at("a1", "b1", "m1")
  expect has_safe_move(seal_to_move(pack_of([".......#"]), orcas, square("a8")))
  expect not has_safe_move(seal_to_move(pack_of(["......#"]), orcas, square("a7")))
}
