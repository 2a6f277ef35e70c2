import ./plain_turns { Chase }
import ./sketch { pack_of, pod_at, square }
import ./skirmish

test "the threats are just the single waves that the search finds, harmless or not" (seed: u64) {
  position = skirmish.draw(seed)
  raised = find_threats(position.pod, position.pack).map(threat => {
    var model = Chase.of(position)
    some([(swell, _)]) = model.move_orcas(threat.orders) else panic("not one legal wave")
    copy swell
  })

  expect Set.of(raised) == skirmish.single_waves(Chase.of(position))
}

// X can only finish its long run, where Y lies. Y can only swim to where Z lies.
test "one orca makes way for another that makes way, if there's water for both" {
  var orcas = pod_at("a1", "a2", "a7")
  orcas[0].long_run = pod.LongRun { direction: :east, squares_left: 1 }
  solid = ["#############"; 7]
  roomy = find_threats(orcas, pack_of(["#.####.####.#"] + solid))
  expect roomy.map(threat => threat.orders)
    == [[:carry_on, :swim(square("a7")), :swim(square("a12"))]]

  expect find_threats(orcas, pack_of(["#.####.######"] + solid)).is_empty()
}

test "the waves that would sink the seal are counted, and none sinks it where there's no ice" {
  pack = pack_of(["", ".....#:##"])
  threats = Threats(pod_at("a1", "b1", "c1"), pack)
  expect threats.can_sink(square("b6")) and threats.count_sinking(square("b6")) == 4
  expect not threats.can_sink(square("b9")) and threats.count_sinking(square("b9")) == 0
  expect not threats.can_sink(square("b5"))
}
