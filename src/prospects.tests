import ./layout
import ./plain_turns { Chase }
import ./sketch { pack_of, pod_at, square }
import ./hunt
import ./escape
import ./skirmish

test "a route takes the floes where they're quicker than drifting" {
  routes = Routes.new(pack_of(["#.###.#", "", "", "#"], first_column: 34))
  expect routes.turns_from(square("a34")) == 4
  expect routes.turns_from(square("d34")) == 7
}

type Small = Int where 0 <= it < 7

test "however the ice lies against the shore, the seal isn't stranded" (
  drawn: List<(Small, Small, ice.Ice)>,
) {
  var pack = Pack.new()
  for (back, row, kind) in drawn { pack.freeze(Square { column: 39 - back, row }, kind) }
  routes = Routes.new(pack)
  expect pack.squares.all((at, _) => routes.turns_from(at) >= 1)
}

test "the squares that count as traps are those where a search of the runs finds a splash" {
  var position = layout.new_game(u64(each(0..3)))
  while position.ending() is none and position.round <= 12 {
    _ = position.move_orcas(hunt.plan(position))
    if position.ending() is not none { break }

    expect traps(position) == skirmish.deadly_squares(position)
    position.move_seal(escape.plan(position))
  }
}

test "the traps are just the squares in reach where one wave could sink the seal" (seed: u64) {
  position = skirmish.draw(seed)
  expect traps(position) == skirmish.deadly_squares(position)
}

test "the strikes are just the single waves that the search finds, harmless or not" (seed: u64) {
  position = skirmish.draw(seed)
  raised = strikes(position.pod, position.pack).map(strike => {
    var model = Chase.of(position)
    some([(swell, _)]) = model.move_orcas(strike.orders) else panic("not one legal wave")
    copy swell
  })

  expect Set.of(raised) == skirmish.single_waves(Chase.of(position))
}

// X can only finish its long run, where Y lies. Y can only swim to where Z lies.
test "one orca makes way for another that makes way, if there's water for both" {
  var orcas = pod_at("a1", "a2", "a7")
  orcas[0].charge = pod.Charge { direction: :east, squares_left: 1 }
  solid = ["#############"; 7]
  roomy = strikes(orcas, pack_of(["#.####.####.#"] + solid))
  expect roomy.map(strike => strike.orders)
    == [[:carry_on, :swim(square("a7")), :swim(square("a12"))]]

  expect strikes(orcas, pack_of(["#.####.######"] + solid)).is_empty()
}
