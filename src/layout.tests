import ./sketch { floe_count }

test "a seed always gives the same sea, and the next seed gives another" (seed: u32) {
  expect new_game(seed) == new_game(seed)
  expect new_game(seed).pack != new_game(u64(seed) + 1).pack
}

test "the seal starts on ice, and the orcas in open water" (seed: u64) {
  start = new_game(seed)
  expect start.ending() is none
  expect start.pod.all(orca => start.pack.is_open_water(orca.at))
}

test "a handicap changes only the breath that the orcas start with" (
  seed: u64,
  full_breath: FullBreath,
) {
  usual = new_game(seed)
  start = new_game(seed, full_breath)
  expect start.pack == usual.pack and start.seal == usual.seal
  for index, orca in start.pod {
    expect orca == Orca { ..usual.pod[index], breath: full_breath }
  }
}

test "every weak line splits its floe" (seed: u64) {
  var pack = copy new_game(seed).pack
  expect pack.squares.any((_, ice) => ice == :weak)
  for square in pack.squares.keys() {
    if pack.at(square) != :weak { continue }
    floes = floe_count(pack)
    _ = pack.crack(square)
    expect floe_count(pack) > floes
  }
}
