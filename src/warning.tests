import ./escape
import ./hunt
import ./layout
import ./skirmish

test "the squares that count as traps are those where a search of the runs finds a splash" {
  var position = layout.new_game(u64(each(0..3)))
  while position.ending() is none and position.round <= 12 {
    _ = position.move_orcas(hunt.plan(position))
    if position.ending() is not none { break }

    expect traps(position) == skirmish.deadly_squares(position)
    position.move_seal(escape.plan(position))
  }
}

test "the traps are just the squares in reach where one wave could sink the seal" (seed: u64) {
  position = skirmish.draw(seed)
  expect traps(position) == skirmish.deadly_squares(position)
}
