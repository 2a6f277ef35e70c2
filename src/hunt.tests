import ./escape
import ./layout
import ./sketch { pack_of, pod_at, square }
import ./skirmish

// A seal in the middle of a small floe, with open water all round.
fn small_floe(orcas: pod.Pod, full_breath: pod.FullBreath = 6) -> Game {
  Game.new(pack_of(["", "", "", "", "", "##", "##", "##"], 12), orcas, square("g12"), full_breath)
}

test "orcas that are lined up run together, and sink the seal" {
  var game = small_floe(pod_at("f7", "g7", "h7"))
  impacts = game.move_orcas(plan(game))
  expect impacts.map(impact => impact.wave.height()) == [3] and game.ending() == :splash
}

test "scattered orcas line up, and then finish the seal" {
  var game = small_floe(pod_at("c8", "g4", "k8"))
  expect game.move_orcas(plan(game)).is_empty()
  game.move_seal(:go(game.seal))
  _ = game.move_orcas(plan(game))
  expect game.ending() == :splash
}

test "orcas that are out of breath rest before they run" {
  var orcas = pod_at("f7", "g7", "h7")
  for edit orca in orcas { orca.breath = 1 }
  expect plan(small_floe(orcas)) == [:breathe, :breathe, :breathe]
}

test "rested orcas catch up with a far-off seal, however small a full breath is" {
  full_breath = each(2..=6)
  var orcas = pod_at("f35", "g35", "h35")
  for edit orca in orcas { orca.breath = full_breath }
  expect plan(small_floe(orcas, full_breath)).all(order => order is :swim(to) and to.column < 34)
}

test "a line-up counts only the breath that an orca would really get back" {
  var orcas = pod_at("f7", "g7", "h7")
  for index, breath in [1, 3, 4] { orcas[index].breath = breath }
  expect breath_gained(small_floe(orcas, full_breath: 4), all_breathe) == 3 + 1 + 0
}

test "with any breath, the plan is within it" (breaths: [pod.Breath; 3]) {
  var orcas = pod_at("f6", "g7", "h8")
  for index, breath in breaths { orcas[index].breath = breath }
  for index, order in plan(small_floe(orcas)) {
    if order is :run(_, length) { expect length <= breaths[index] }
  }
}

test "two computer players make only legal moves, and never add ice" {
  var game = layout.new_game(u64(each(0..4)))
  while game.ending() is none and game.round <= 20 {
    ice = game.pack.squares.size
    _ = game.move_orcas(plan(game))
    if game.ending() is none { game.move_seal(escape.plan(game)) }
    expect game.pack.squares.size <= ice
  }
}

test "when one wave can sink the seal, the orcas sink it" (seed: u64) {
  start = skirmish.draw(seed)
  for to in skirmish.deadly_squares(start) {
    var game = copy start
    game.move_seal(:go(to))
    _ = game.move_orcas(plan(game))
    expect game.ending() == :splash
  }
}
