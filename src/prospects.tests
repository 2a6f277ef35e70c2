import ./game { Game }
import ./layout
import ./sketch { pack_of, square }
import ./hunt
import ./escape

test "a route takes the floes where they're quicker than drifting" {
  routes = Routes.new(pack_of(["#.###.#", "", "", "#"], first_column: 34))
  expect routes.turns_from(square("a34")) == 4
  expect routes.turns_from(square("d34")) == 7
}

type Small = Int where 0 <= it < 7

test "however the ice lies against the shore, the seal isn't stranded" (
  drawn: List<(Small, Small, ice.Ice)>,
) {
  var pack = Pack.new()
  for (back, row, kind) in drawn { pack.freeze(Square { column: 39 - back, row }, kind) }
  routes = Routes.new(pack)
  expect pack.squares.all((at, _) => routes.turns_from(at) >= 1)
}

// Tries every way that the orcas could run in one direction, on a copy of the game.
fn can_sink_with_one_wave(position: Game) -> Bool {
  for direction in Direction.all {
    choices: List<pod.Order> = [:breathe, :carry_on, :run(direction, 2), :run(direction, 3)]
    for choice in 0..64 {
      var trial = copy position
      orders = [choices[choice % 4], choices[choice / 4 % 4], choices[choice / 16]]
      impacts = trial.move_orcas(orders) catch pod.Refusal(_) { continue }
      if trial.ending() == :splash and impacts.size == 1 { return true }
    }
  }

  false
}

test "the squares that count as traps are those where a search of the runs finds a splash" {
  var position = layout.new_game(u64(each(0..3)))
  while position.ending() is none and position.round <= 12 {
    _ = position.move_orcas(hunt.plan(position))
    if position.ending() is not none { break }

    known = traps(position.pod, position.pack, position.seal)
    for to in seal.destinations(position.pack, position.seal) {
      expect known.has(to) == can_sink_with_one_wave(Game.new(position.pack, position.pod, to))
    }

    position.move_seal(escape.plan(position))
  }
}
