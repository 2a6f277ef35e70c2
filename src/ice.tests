import ./sketch { floe_count, pack_of, square }

test "a crack follows its own weak line, and splits the floe" {
  var pack = pack_of(["#:##:#", "#::#:#", "##:#:^"])
  expect floe_count(pack) == 1
  expect pack.crack(square("a2")).size == 4
  expect pack.squares == pack_of(["#.##:#", "#..#:#", "##.#:^"]).squares
  expect floe_count(pack) == 2
}

test "a pushed floe keeps its shape, and leaves distant floes alone" {
  var pack = pack_of(["#:..#", "^#..."])
  expect pack.push(square("a1"), :east).size == 4
  expect pack.squares == pack_of([".#:.#", ".^#.."]).squares
}

test "a pushed floe nudges those that it would touch" {
  var pack = pack_of(["#.#.#..#", ".^......"])
  _ = pack.push(square("a1"), :east)
  expect pack.squares == pack_of([".#.#.#.#", "..^....."]).squares
}

test "ice jams against the cliffs and the shore" {
  var pack = pack_of(["#.#", "#.."], first_column: 38)
  expect pack.push(square("a38"), each(Direction.north, Direction.east)).is_empty()
  expect pack.squares == pack_of(["#.#", "#.."], first_column: 38).squares
}

type Small = Int where 0 <= it < 7

test "pushing keeps all the ice, and never joins or splits floes" (
  drawn: List<(Small, Small, Ice)>,
  pushes: List<(u8, Direction)>,
) {
  var pack = Pack.new()
  for (column, row, ice) in drawn { pack.freeze(Square { column, row }, ice) }
  if pack.squares.is_empty() { return }

  amount = pack.squares.size
  floes = floe_count(pack)
  for (choice, direction) in pushes {
    _ = pack.push(pack.squares.keys()[Int(choice) % amount], direction)
    expect pack.squares.size == amount and floe_count(pack) == floes
    expect pack.squares.all((at, _) => at.is_at_sea())
  }
}
