// What both computer players want to know: which waves could come next, and how far off safety is.
import ./geometry { Direction, Square, sea_columns }
import ./ice { Pack }
import ./pod { Orders, Pod, run_speed, shortest_run }
import ./seal
import ./waves { Finish, Wave }

// A wave that the orcas can raise in one turn, and the orders that do it.
pub data Strike { wave: Wave, orders: Orders }

// One way for one orca to finish a run this turn.
data Dash { orca: Int, order: pod.Order, finish: Finish }

fn dashes(orcas: Pod, pack: Pack, direction: Direction) -> List<Dash> {
  var found = List<Dash>()
  for index, orca in orcas {
    var orders = List<pod.Order>()
    if orca.charge?.direction == direction {
      orders.push(:carry_on)
    } else {
      for length in shortest_run..=run_speed { orders.push(:run(direction, length)) }
    }

    for order in orders {
      if orca.obstacle(order, pack) is none and orca.finish(order) is some(finish) {
        found.push(Dash { orca: index, order, finish })
      }
    }
  }

  found
}

// A wave, and the smaller ones that only some of its orcas would raise. Those matter too, since
// one may leave the seal on a weak line that the whole wave would wash it past.
fn with_parts(wave: Wave) -> List<Wave> {
  var parts = List<Wave>()
  for first in 0..wave.finishes.size {
    for last in first..wave.finishes.size {
      parts.append(waves.combine(wave.finishes[first..=last]))
    }
  }

  parts
}

// Every wave that the orcas could raise this turn, one at a time.
pub fn strikes(orcas: Pod, pack: Pack) -> List<Strike> {
  var found = List<Strike>()
  for direction in Direction.all {
    for _, level in dashes(orcas, pack, direction)
        .group_by(dash => dash.finish.at.along(direction)) {
      for wave in waves.combine(level.map(dash => dash.finish))
          .flat_map(whole => with_parts(whole)) {
        var orders = pod.all_breathe
        for dash in level {
          if wave.finishes.has(dash.finish) { orders[dash.orca] = dash.order }
        }

        if pod.refusal(orcas, orders, pack) is none { found.push(Strike { wave, orders }) }
      }
    }
  }

  found
}

// The squares in the seal's reach on which one of those waves would sink it.
pub fn traps(orcas: Pod, pack: Pack, from: Square) -> List<Square> {
  threats = strikes(orcas, pack)
  seal.destinations(pack, from).filter(to => {
    not to.is_ashore() and threats.any(strike => strike.wave.forecast(pack, to) is none)
  })
}

// About how many turns an undisturbed seal needs to reach the shore from each square of ice.
pub type Routes { turns: Map<Square, Int> }

pub fn Routes.new(pack: Pack) -> Routes {
  // The seal can step ashore from the last columns, or drift there if its floe isn't jammed.
  var turns = Map<Square, Int>(), seen = Set<Square>()
  for start, _ in pack.squares {
    if seen.has(start) { continue }
    floe = pack.floe(start)
    seen.add_all(floe)
    can_drift = not pack.is_jammed(start, :east)
    for square in floe {
      columns_left = sea_columns - square.column
      if can_drift or columns_left == 1 { turns[square] = columns_left }
    }
  }

  // The seal's moves can all be made in reverse, so this works back from the squares above.
  var waiting = Deque<Square>()
  for square in turns.keys().sorted_by(square => turns[square]) { waiting.push_back(square) }
  while waiting.pop_front() is some(square) {
    through = turns[square] + 1
    for from in seal.destinations(pack, square) {
      is_shorter = turns.get(from).map(known => through < known) else true
      if is_shorter and pack.has_ice(from) {
        turns[from] = through
        waiting.push_back(from)
      }
    }
  }

  Routes { turns }
}

// A floe is only ever jammed by ice that leads to the shore, so every square of ice has a route.
pub fn Routes.turns_from(self, square: Square) -> Int {
  if square.is_ashore() { 0 } else { @turns[square] }
}

// From how many sides a wave of all three orcas would sink a seal on this square, if they had room.
pub fn exposure(pack: Pack, square: Square) -> Int {
  Direction.all.count(direction => {
    finishes = [-1, 0, 1].map(lane => {
      Finish {
        at: square.step(direction, -waves.reach).step(direction.across(), lane),
        direction,
        lift: 1,
      }
    })

    waves.combine(finishes)[0].forecast(pack, square) is none
  })
}
