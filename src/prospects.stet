// What both computer players want to know: which waves could come next, and how far off safety is.
import ./game { Game }
import ./geometry { Direction, Square, sea_columns }
import ./ice { Pack }
import ./pod { Orders, Pod, end_of, pod_size, run_ended, run_speed, shortest_run, swim_range }
import ./seal
import ./waves { Finish, Wave }

// A wave that the orcas can raise in one turn, and the orders that do it.
pub data Strike { wave: Wave, orders: Orders }

// One way for one orca to finish a run this turn.
data Dash { orca: Int, order: pod.Order, finish: Finish }

fn dashes(orcas: Pod, pack: Pack, direction: Direction) -> List<Dash> {
  var found = List<Dash>()
  for index, orca in orcas {
    var orders = List<pod.Order>()
    if orca.charge?.direction == direction { orders.push(:carry_on) }
    for length in shortest_run..=run_speed { orders.push(:run(direction, length)) }

    for order in orders {
      if orca.obstacle(order, pack) is none and orca.finish(order) is some(finish) {
        found.push(Dash { orca: index, order, finish })
      }
    }
  }

  found
}

// Each line of dashes that starts with `first` and goes on side by side. Short lines matter too,
// since a small wave may leave the seal on a weak line that a bigger one would wash it past.
fn lines_from(first: Dash, others: [Dash]) -> List<List<Dash>> {
  var lines: List<List<Dash>> = [[first]]
  for next in others {
    if not waves.are_abreast(first.finish, next.finish) { continue }
    for rest in lines_from(next, others) { lines.push([first] + rest) }
  }

  lines
}

// `goal` is legal, and differs from the orders only in what the resting orcas do.
spec fn is_way_out(orcas: Pod, pack: Pack, orders: Orders, goal: Orders) -> Bool {
  pod.are_legal(orcas, goal, pack) and every i in 0..pod_size {
    orders[i] == :breathe or end_of(orcas[i], orders[i], pack) == end_of(orcas[i], goal[i], pack)
  }
}

// Has any resting orca swim off a square that another is bound for. Returns none if there's no way
// to make the orders legal.
fn make_way(orcas: Pod, pack: Pack, orders: Orders) -> Orders? {
  proved require pod.are_apart(orcas)
  claim if result is some(legal) {
    pod.are_legal(orcas, legal, pack) and every i in 0..pod_size {
      run_ended(orcas[i], legal[i]) == run_ended(orcas[i], orders[i])
    }
  }

  claim if result is none {
    every goal: Orders { not is_way_out(orcas, pack, orders, goal) }
  }

  refusal = pod.refusal(orcas, orders, pack) else return orders
  :crowded(square) = refusal.obstacle else return none
  in_way = try orcas.find_where(orca => orca.at == square)
  if orders[in_way] != :breathe { return none }

  places = square.squares_within(swim_range).sorted_by(to => to.distance(square))
  prove every goal: Orders {
    if is_way_out(orcas, pack, orders, goal) {
      end_of(orcas[in_way], goal[in_way], pack) is some(to)
        and places.has(to)
        and end_of(orcas[in_way], :swim(to), pack) == to
    }
  }

  for index, to in places {
    invariant every goal: Orders {
      if is_way_out(orcas, pack, orders, goal) {
        every tried in places[..index] { end_of(orcas[in_way], goal[in_way], pack) != tried }
      }
    }

    var moved = orders
    moved[in_way] = :swim(to)
    prove every goal: Orders {
      if is_way_out(orcas, pack, orders, goal) and end_of(orcas[in_way], goal[in_way], pack) == to {
        is_way_out(orcas, pack, moved, goal)
      }
    }

    if make_way(orcas, pack, moved) is some(legal) { return legal }
  }

  none
}

// Every wave that the orcas could raise this turn, one at a time.
pub fn strikes(orcas: Pod, pack: Pack) -> List<Strike> {
  proved require pod.are_apart(orcas)

  var found = List<Strike>()
  for direction in Direction.all {
    for _, level in dashes(orcas, pack, direction)
        .group_by(dash => dash.finish.at.along(direction)) {
      in_lanes = level.sorted_by(dash => dash.finish.at.along(direction.across()))
      for line in in_lanes.flat_map(first => lines_from(first, level)) {
        var runs = pod.all_breathe
        for dash in line { runs[dash.orca] = dash.order }

        orders = make_way(orcas, pack, runs) else continue
        found.push(Strike { wave: waves.combine(line.map(dash => dash.finish))[0], orders })
      }
    }
  }

  found
}

// The squares in the seal's reach on which one of those waves would sink it. The thaw comes between
// the seal's move and the wave, so this goes by the ice that will be left.
pub fn traps(game: Game) -> List<Square> {
  require game.to_move == :seal

  var left = copy game.pack
  left.melt_west_of(game.thaw_line())
  threats = strikes(game.pod, left)
  seal.destinations(game.pack, game.seal).filter(to => {
    left.has_ice(to) and threats.any(strike => strike.wave.forecast(left, to) is none)
  })
}

// About how many turns an undisturbed seal needs to reach the shore from each square of ice.
pub type Routes { turns: Map<Square, Int> }

pub fn Routes.new(pack: Pack) -> Routes {
  // The seal can step ashore from the last columns, or drift there if its floe isn't jammed.
  var turns = Map<Square, Int>(), seen = Set<Square>()
  for start, _ in pack.squares {
    if seen.has(start) { continue }
    floe = pack.floe(start)
    seen.add_all(floe)
    can_drift = not pack.is_jammed(start, :east)
    for square in floe {
      columns_left = sea_columns - square.column
      if can_drift or columns_left == 1 { turns[square] = columns_left }
    }
  }

  // The seal's moves can all be made in reverse, so this works back from the squares above.
  var waiting = Deque<Square>()
  for square in turns.keys().sorted_by(square => turns[square]) { waiting.push_back(square) }
  while waiting.pop_front() is some(square) {
    through = turns[square] + 1
    for from in seal.destinations(pack, square) {
      is_shorter = turns.get(from).map(known => through < known) else true
      if is_shorter and pack.has_ice(from) {
        turns[from] = through
        waiting.push_back(from)
      }
    }
  }

  Routes { turns }
}

// A floe is only ever jammed by ice that leads to the shore, so every square of ice has a route.
pub fn Routes.turns_from(self, square: Square) -> Int {
  if square.is_ashore() { 0 } else { @turns[square] }
}

// From how many sides a wave of all three orcas would sink a seal on this square, if they had room.
pub fn exposure(pack: Pack, square: Square) -> Int {
  Direction.all.count(direction => {
    finishes = [-1, 0, 1].map(lane => {
      Finish {
        at: square.step(direction, -waves.reach).step(direction.across(), lane),
        direction,
        lift: 1,
      }
    })

    waves.combine(finishes)[0].forecast(pack, square) is none
  })
}
