import ./sketch { pack_of, pod_at, square }
import ./waves

fn heights(edit pod: Pod, orders: Orders) -> List<Int> {
  waves.combine(obey(edit pod, orders, Pack.new(), 6)).map(wave => wave.height())
}

test "a run costs its length in breath, and a turn of breathing restores it all" {
  var pod = pod_at("a1", "b1", "c1")
  expect heights(edit pod, [:run(:east, 3), :run(:east, 3), :swim(square("e4"))]) == [2]
  expect pod.map(orca => orca.breath) == [3, 3, 6]
  expect heights(edit pod, [:breathe, :swim(square("b5")), :breathe]) == []
  expect pod.map(orca => orca.breath) == [6, 3, 6]
}

test "a long run finishes a turn later, and can be joined by a short one" {
  var pod = pod_at("a1", "b4", "m1")
  expect heights(edit pod, [:run(:east, 5), :breathe, :breathe]) == []
  expect with_defaults(pod, [none, none, none], Pack.new())[0] == :carry_on
  expect heights(edit pod, [:carry_on, :run(:east, 2), :breathe]) == [3]
}

test "runs that end side by side in different turns don't combine" {
  var pod = pod_at("a1", "b4", "m1")
  expect heights(edit pod, [:run(:east, 5), :run(:east, 2), :breathe]) == [1]
  expect heights(edit pod, [:carry_on, :breathe, :breathe]) == [2]
}

test "a long run is broken off by another order, or by ice that drifts into its way" {
  var pod = pod_at("a1", "b1", "c1")
  _ = heights(edit pod, [:run(:east, 6), :breathe, :breathe])
  expect with_defaults(pod, [none, none, none], pack_of([".....#"]))[0] == :breathe
  expect heights(edit pod, [:swim(square("a7")), :breathe, :breathe]) == []
  expect pod[0] == Orca { at: square("a7"), breath: 0 }
}

test "of two long runs that would end on one square, the first orca's finishes" {
  var pod = pod_at("a1", "a9", "m1")
  _ = heights(edit pod, [:run(:east, 4), :run(:west, 4), :breathe])
  expect with_defaults(pod, [none, none, none], Pack.new()) == [:carry_on, :breathe, :breathe]
}

test "an orca can swim under ice, but can't breathe there" {
  var pod = pod_at("a1", "b1", "c1")
  pod[0].breath = 1
  pack = pack_of(["####"])
  _ = obey(edit pod, [:breathe, :breathe, :breathe], pack, 6)
  expect pod[0].breath == 1
  _ = obey(edit pod, [:swim(square("a5")), :breathe, :breathe], pack, 6)
  expect pod[0].at == square("a5")
}

test "a bad order is refused, and no orca moves" {
  cases: List<(Order, Obstacle)> = [
    (:swim(square("c7")), :too_far(square("c7"))),
    (:swim(square("c4")), :no_open_water(square("c4"))),
    (:swim(square("b1")), :crowded(square("b1"))),
    (:run(:south, 1), :too_short),
    (:run(:south, Int.min_value()), :too_short),
    (:run(:south, 5), :out_of_breath(5, 4)),
    (:run(:east, 4), :no_room(square("c4"))),
    (:run(:west, 2), :no_room(Square { column: -1, row: 2 })),
    (:carry_on, :not_running),
  ]

  (order, obstacle) = each(cases)
  var pod = pod_at("a1", "b1", "c1")
  pod[2].breath = 4
  before = pod
  pack = pack_of(["", "", "...#"])
  orders: Orders = [:run(:east, 2), :breathe, order]
  expect obey(edit pod, orders, pack, 6) fails Refusal { orca: 2, obstacle }
  expect pod == before
}
