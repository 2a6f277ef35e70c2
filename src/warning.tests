import ./escape
import ./hunt
import ./layout
import ./skirmish

test "in the computer's games, the deadly moves are those after which a search finds a splash" {
  var position = layout.new_game(u64(each(0..3)))
  while position.ending() is none and position.round <= 12 {
    _ = position.move_orcas(hunt.plan(position))
    if position.ending() is not none { break }

    expect deadly_moves(position) == skirmish.deadly_moves(position)
    position.move_seal(escape.plan(position))
  }
}

test "the deadly moves are just those after which one wave could sink the seal" (seed: u64) {
  position = skirmish.draw(seed)
  expect deadly_moves(position) == skirmish.deadly_moves(position)
}
