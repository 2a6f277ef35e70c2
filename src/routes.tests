import ./sketch { pack_of, square }

test "a route takes the floes where they're quicker than drifting" {
  routes = Routes.new(pack_of(["#.###.#", "", "", "#"], first_column: 34))
  expect routes.turns_from(square("a34")) == 4
  expect routes.turns_from(square("d34")) == 7
}

type Small = Int where 0 <= it < 7

test "however the ice lies against the shore, the seal isn't stranded" (
  drawn: List<(Small, Small, ice.Ice)>,
) {
  var pack = Pack.new()
  for (back, row, kind) in drawn { pack.freeze(Square { column: 39 - back, row }, kind) }
  routes = Routes.new(pack)
  expect pack.squares.all((at, _) => routes.turns_from(at) >= 1)
}
