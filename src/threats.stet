// Finds the waves that the orcas could raise next, and says which of them would sink the seal.
import ./geometry { Direction, Square }
import ./ice { Pack }
import ./pod { Orders, Pod, end_of, pod_size, run_ended, run_speed, shortest_run, swim_range }
import ./waves { Finish, Wave }

part threat_rules

// A wave that the orcas can raise in one turn, and the orders that do it.
pub data Threat { wave: Wave, orders: Orders }

// One way for one orca to finish a run this turn.
data Dash { orca: Int, order: pod.Order, finish: Finish }

fn dashes(orcas: Pod, pack: Pack, direction: Direction) -> List<Dash> {
  claim every dash in result { is_dash(orcas, pack, dash) }
  claim every dash: Dash {
    if is_dash(orcas, pack, dash) and dash.finish.direction == direction { result.has(dash) }
  }

  var found = List<Dash>()
  for index, orca in orcas {
    invariant every dash in found { is_dash(orcas, pack, dash) }
    invariant every dash: Dash {
      if is_dash(orcas, pack, dash) and dash.finish.direction == direction and dash.orca < index {
        found.has(dash)
      }
    }

    var orders = List<pod.Order>()
    if orca.long_run?.direction == direction { orders.push(:carry_on) }
    for length in shortest_run..=run_speed { orders.push(:run(direction, length)) }

    prove every dash: Dash {
      if is_dash(orcas, pack, dash) and dash.finish.direction == direction and dash.orca == index {
        orders.has(dash.order)
      }
    }

    for tried, order in orders {
      invariant every dash: Dash {
        if is_dash(orcas, pack, dash) and dash.orca == index and orders[..tried].has(dash.order) {
          found.has(dash)
        }
      }

      if orca.obstacle(order, pack) is none and orca.finish(order) is some(finish) {
        found.push(Dash { orca: index, order, finish })
      }
    }
  }

  found
}

// Each line of dashes that starts with `first` and goes on side by side. Short lines matter too,
// since a small wave may leave the seal on a weak line that a bigger one would wash it past.
fn lines_from(first: Dash, others: [Dash]) -> List<List<Dash>> {
  claim every line in result { goes_on_from(line, first, others) }
  claim every line: List<Dash> {
    if goes_on_from(line, first, others) { result.has(line) }
  }

  var lines: List<List<Dash>> = [[first]]
  for index, next in others {
    invariant every line: List<Dash> {
      if goes_on_from(line, first, others) and (line.size == 1 or others[..index].has(line[1])) {
        lines.has(line)
      }
    }

    if not waves.are_abreast(first.finish, next.finish) { continue }
    rests = lines_from(next, others)
    prove every line: List<Dash> {
      if goes_on_from(line, first, others) and line.size > 1 and line[1] == next {
        rests.has(line[1..]) and line == [first] + line[1..]
      }
    }

    lines.append(rests.map(rest => [first] + rest))
  }

  lines
}

// Has any resting orca swim off a square that another is bound for. Returns none if there's no way
// to make the orders legal.
fn make_way(orcas: Pod, pack: Pack, orders: Orders) -> Orders? {
  proved require pod.are_apart(orcas)
  claim if result is some(legal) {
    pod.are_legal(orcas, legal, pack) and every i in 0..pod_size {
      run_ended(orcas[i], legal[i]) == run_ended(orcas[i], orders[i])
    }
  }

  claim if result is none {
    every goal: Orders { not is_way_out(orcas, pack, orders, goal) }
  }

  refusal = pod.refusal(orcas, orders, pack) else return orders
  :crowded(square) = refusal.obstacle else return none
  in_way = try orcas.find_where(orca => orca.at == square)
  if orders[in_way] != :breathe { return none }

  places = square.squares_within(swim_range).sorted_by(to => to.distance(square))

  // Wherever legal orders would take the orca, even by a run, it can swim there.
  prove every goal: Orders {
    if is_way_out(orcas, pack, orders, goal) {
      end_of(orcas[in_way], goal[in_way], pack) is some(to)
        and places.has(to)
        and end_of(orcas[in_way], :swim(to), pack) == to
    }
  }

  for to in places {
    var moved = orders
    moved[in_way] = :swim(to)
    if make_way(orcas, pack, moved) is some(legal) { return legal }
  }

  none
}

fn by_level_and_lane(all: [Dash], direction: Direction) -> List<Dash> {
  claim every dash in all { result.has(dash) }
  claim every dash in result { all.has(dash) }

  levels = all.group_by(dash => dash.finish.at.along(direction))
  var sorted = List<Dash>()
  for _, level in levels {
    invariant every key, done in levels {
      _rest.has(key) or every dash in done { sorted.has(dash) }
    }

    sorted.append(level.sorted_by(dash => dash.finish.at.along(direction.across())))
  }

  sorted
}

fn lines_heading(orcas: Pod, pack: Pack, direction: Direction) -> List<List<Dash>> {
  claim every line in result { is_line(orcas, pack, line) }
  claim every line: List<Dash> {
    if is_line(orcas, pack, line) and line[0].finish.direction == direction { result.has(line) }
  }

  all = dashes(orcas, pack, direction)
  firsts = by_level_and_lane(all, direction)
  prove every line: List<Dash> {
    if is_line(orcas, pack, line) and line[0].finish.direction == direction {
      goes_on_from(line, line[0], all) and all.has(line[0])
    }
  } by {
    line_has_each_orca_once(orcas, pack, line)
  }

  lines = firsts.flat_map(first => lines_from(first, all))
  prove every line in lines {
    any first in firsts { goes_on_from(line, first, all) }
  }

  lines
}

// Returns none if the other orcas can't keep out of the line's way.
fn threat_of(orcas: Pod, pack: Pack, line: [Dash]) -> Threat? {
  proved require pod.are_apart(orcas) and is_line(orcas, pack, line)
  claim if result is some(threat) {
    threat.wave.finishes == line.map(dash => dash.finish)
      and pod.raises_only(orcas, threat.orders, pack, threat.wave)
  }

  claim every goal: Orders {
    if pod.are_legal(orcas, goal, pack) and is_ordered(line, goal) { result is not none }
  }

  proof line_has_each_orca_once(orcas, pack, line)
  var runs = pod.all_breathe
  for index, dash in line {
    invariant is_ordered(line[..index], runs)
    invariant every i in 0..pod_size {
      runs[i] == :breathe or line[..index].any(done => done.orca == i)
    }

    runs[dash.orca] = dash.order
  }

  orders = try make_way(orcas, pack, runs)
  finishes = line.map(dash => dash.finish)
  proof waves.lanes_in_order(finishes)
  prove every dash in line {
    run_ended(orcas[dash.orca], orders[dash.orca]) == dash.finish
  }

  prove waves.are_same_runs(pod.runs_ended(orcas, orders), finishes)
  Threat { wave: waves.combine(finishes)[0], orders }
}

fn find_threats(orcas: Pod, pack: Pack) -> List<Threat> {
  proved require pod.are_apart(orcas)
  claim are_all_threats(orcas, pack, result)

  lines = Direction.all.flat_map(direction => lines_heading(orcas, pack, direction))
  prove every line: List<Dash> {
    if is_line(orcas, pack, line) { lines.has(line) }
  }

  var found = List<Threat>()
  for index, line in lines {
    invariant every done in lines[..index] {
      every goal: Orders {
        if pod.are_legal(orcas, goal, pack) and is_ordered(done, goal) {
          found.any(threat => threat.wave.finishes == done.map(dash => dash.finish))
        }
      }
    }

    if threat_of(orcas, pack, line) is some(threat) { found.push(threat) }
  }

  prove every orders: Orders {
    every wave: Wave {
      if pod.raises_only(orcas, orders, pack, wave) { found.any(threat => threat.wave == wave) }
    }
  } by {
    wave_comes_from_line(orcas, pack, orders, wave)
    prove lines.has(line_behind(orcas, orders, wave))
  }

  found
}

// Every wave that the orcas could raise on this ice in their next turn, one at a time.
pub type Threats {
  pub readonly orcas: Pod,
  pub readonly pack: read Pack,
  pub readonly all: List<Threat>,
}
  claim are_all_threats(@orcas, @pack, @all)

pub fn Threats.new(orcas: Pod, pack: Pack) -> Threats {
  proved require pod.are_apart(orcas)

  Threats { orcas, pack, all: find_threats(orcas, pack) }
}

inline fn would_sink(wave: Wave, pack: Pack, seal: Square) -> Bool {
  wave.forecast(pack, seal) is none
}

// This is false for a square with no ice, where the chase has already ended.
pub inline fn Threats.can_sink(self, seal: Square) -> Bool {
  claim result == pod.one_wave_can_sink(@orcas, @pack, seal)

  proof threats_tell_danger(self)
  @pack.has_ice(seal) and @all.any(threat => would_sink(threat.wave, @pack, seal))
}

// How many of the waves would sink a seal on this square.
pub fn Threats.count_sinking(self, seal: Square) -> Size {
  proved require @pack.has_ice(seal)
  claim (result > 0) == pod.one_wave_can_sink(@orcas, @pack, seal)

  proof threats_tell_danger(self)
  @all.count(threat => would_sink(threat.wave, @pack, seal))
}

// The height of the highest wave that could hit this square, or 0 if none could.
pub fn Threats.greatest_height(self, square: Square) -> Int {
  var height = 0
  for threat in @all { height = max(height, threat.wave.height_at(@pack, square)) }
  height
}

// From how many sides a wave of all three orcas would sink a seal on this square, if they had room.
pub fn exposure(pack: Pack, square: Square) -> Int {
  Direction.all.count(direction => {
    finishes = [-1, 0, 1].map(lane => {
      Finish {
        at: square.step(direction, -waves.reach).step(direction.across(), lane),
        direction,
        lift: 1,
      }
    })

    would_sink(waves.combine(finishes)[0], pack, square)
  })
}
