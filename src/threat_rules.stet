// The terms and lemmas by which `find_threats` is proved to find every single wave, and no other.
part of threats

spec fn is_dash(orcas: Pod, pack: Pack, dash: Dash) -> Bool {
  0 <= dash.orca < pod_size
    and end_of(orcas[dash.orca], dash.order, pack) is not none
    and run_ended(orcas[dash.orca], dash.order) == dash.finish
}

spec fn are_abreast(line: [Dash]) -> Bool {
  line.size > 0
    and every i in 1..line.size { waves.end_abreast(line[i - 1].finish, line[i].finish) }
}

spec fn is_line(orcas: Pod, pack: Pack, line: [Dash]) -> Bool {
  are_abreast(line) and every dash in line { is_dash(orcas, pack, dash) }
}

spec fn goes_on_from(line: [Dash], first: Dash, others: [Dash]) -> Bool {
  are_abreast(line) and line[0] == first and every i in 1..line.size { others.has(line[i]) }
}

// `goal` is legal, and differs from the orders only in what the resting orcas do.
spec fn is_way_out(orcas: Pod, pack: Pack, orders: Orders, goal: Orders) -> Bool {
  pod.are_legal(orcas, goal, pack) and every i in 0..pod_size {
    orders[i] == :breathe or end_of(orcas[i], orders[i], pack) == end_of(orcas[i], goal[i], pack)
  }
}

proof fn line_has_each_orca_once(orcas: Pod, pack: Pack, line: [Dash]) {
  require is_line(orcas, pack, line)
  claim every dash in line { dash.finish.direction == line[0].finish.direction }
  claim every j in 0..line.size {
    every i in 0..j { line[i].orca != line[j].orca }
  }

  waves.lanes_in_order(line.map(dash => dash.finish))
}

spec fn is_ordered(line: [Dash], orders: Orders) -> Bool {
  every dash in line { orders.get(dash.orca) == dash.order }
}

spec fn dash_behind(orcas: Pod, orders: Orders, finish: Finish) -> Dash {
  orca = if run_ended(orcas[0], orders[0]) == finish {
    0
  } else if run_ended(orcas[1], orders[1]) == finish {
    1
  } else {
    2
  }

  Dash { orca, order: orders[orca], finish }
}

spec fn line_behind(orcas: Pod, orders: Orders, wave: Wave) -> [Dash] {
  wave.finishes.map(finish => dash_behind(orcas, orders, finish))
}

proof fn wave_comes_from_line(orcas: Pod, pack: Pack, orders: Orders, wave: Wave) {
  require pod.raises_only(orcas, orders, pack, wave)

  spec line = line_behind(orcas, orders, wave)
  claim is_line(orcas, pack, line) and is_ordered(line, orders)
  claim line.map(dash => dash.finish) == wave.finishes

  prove every finish in wave.finishes { is_dash(orcas, pack, dash_behind(orcas, orders, finish)) }
}

pub spec fn are_all_threats(orcas: Pod, pack: Pack, found: [Threat]) -> Bool {
  (every threat in found { pod.raises_only(orcas, threat.orders, pack, threat.wave) })
    and every orders: Orders {
      every wave: Wave {
        if pod.raises_only(orcas, orders, pack, wave) { found.any(threat => threat.wave == wave) }
      }
    }
}

pub proof fn threats_tell_danger(found: Threats) {
  claim every at: Square {
    pod.one_wave_can_sink(found.orcas, found.pack, at)
      == (found.pack.has_ice(at) and found.all.any(threat => threat.wave.sinks(found.pack, at)))
  }
}
