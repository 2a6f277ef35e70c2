// The rules of the orcas' orders, as the claims state them.
part of pod

spec fn has_room(pack: Pack, from: Square, direction: Direction, length: Int) -> Bool {
  every count in 1..=length {
    square_ahead(from, direction, count) is some(square) and not pack.has_ice(square)
  }
}

// Where an order takes the orca in this turn, or none if the rules don't let it do that.
pub spec fn end_of(orca: Orca, order: Order, pack: Pack) -> Square? {
  match order {
    :breathe => orca.at
    :swim(to) => if steps_between(orca.at, to) <= 5 and pack.is_open_water(to) { to } else { none }
    :run(direction, length) => {
      if not (2 <= length <= orca.breath and has_room(pack, orca.at, direction, length)) {
        return none
      }

      square_ahead(orca.at, direction, min(length, 3))
    }
    :carry_on => {
      LongRun { direction, squares_left } = try orca.long_run
      if not has_room(pack, orca.at, direction, squares_left) { return none }
      square_ahead(orca.at, direction, squares_left)
    }
  }
}

pub spec fn are_legal(pod: Pod, orders: Orders, pack: Pack) -> Bool {
  every i in 0..pod_size {
    end_of(pod[i], orders[i], pack) is some(end)
      and every other in 0..i { end_of(pod[other], orders[other], pack) != end }
  }
}

pub spec fn is_within_breath(pod: Pod, orders: Orders) -> Bool {
  every i in 0..pod_size {
    if orders[i] is :run(_, length) { length <= pod[i].breath }
  }
}

// A short run ends at once and lifts a wave by 1. A long one ends a turn later, and lifts it by 2.
pub spec fn run_ended(orca: Orca, order: Order) -> Finish? {
  match order {
    :run(direction, length) if 2 <= length <= 3 => {
      Finish { at: try square_ahead(orca.at, direction, length), direction, lift: 1 }
    }
    :carry_on => {
      LongRun { direction, squares_left } = try orca.long_run
      Finish { at: try square_ahead(orca.at, direction, squares_left), direction, lift: 2 }
    }
    :breathe | :swim(_) | :run(_, _) => none
  }
}

pub spec fn runs_ended(pod: Pod, orders: Orders) -> [Finish] {
  claim every finish: Finish {
    result.has(finish) == any i in 0..pod_size { run_ended(pod[i], orders[i]) == finish }
  }

  listed(run_ended(pod[0], orders[0]))
    + listed(run_ended(pod[1], orders[1]))
    + listed(run_ended(pod[2], orders[2]))
}

// What an orca's order adds to this wave.
pub spec fn lift_given(orca: Orca, order: Order, runs: [Finish]) -> Int {
  if not (run_ended(orca, order) is some(run) and runs.has(run)) { return 0 }
  if order == :carry_on { 2 } else { 1 }
}

pub spec fn height_ordered(pod: Pod, orders: Orders, runs: [Finish]) -> Int {
  lift_given(pod[0], orders[0], runs)
    + lift_given(pod[1], orders[1], runs)
    + lift_given(pod[2], orders[2], runs)
}

pub proof fn lifts_add_up(pod: Pod, orders: Orders, runs: [Finish]) {
  require waves.end_apart(runs), waves.end_apart(runs_ended(pod, orders))
  require every run in runs { runs_ended(pod, orders).has(run) }
  claim runs.sum(run => run.lift) == height_ordered(pod, orders, runs)

  if runs.size > 0 { lifts_add_up(pod, orders, runs[..runs.size - 1]) }
}

// The orders are legal, and the runs that they finish are just this wave's.
pub spec fn raises_only(pod: Pod, orders: Orders, pack: Pack, wave: Wave) -> Bool {
  are_legal(pod, orders, pack) and waves.are_same_runs(runs_ended(pod, orders), wave.finishes)
}

pub spec fn one_wave_can_sink(pod: Pod, pack: Pack, seal: Square) -> Bool {
  pack.has_ice(seal) and any orders: Orders {
    any wave: Wave {
      raises_only(pod, orders, pack, wave) and wave.sinks(pack, seal)
    }
  }
}

spec fn listed(run: Finish?) -> [Finish] {
  if run is some(finish) { [finish] } else { [] }
}

// Breath that's spent on a run is either run at once or kept for the rest of a long run. That rest
// comes from nothing else, and lasts for one turn.
spec fn pays_its_way(before: Orca, order: Order, after: Orca) -> Bool {
  paid = before.breath - after.breath
  match order {
    :breathe => after.at == before.at and after.long_run is none
    :swim(_) => steps_between(before.at, after.at) <= 5 and paid == 0 and after.long_run is none
    :run(direction, length) => {
      kept = after.long_run?.squares_left else 0
      paid == length
        and kept == max(paid - 3, 0)
        and lies_ahead(after.at, before.at, direction, paid - kept)
        and (kept == 0 or after.long_run?.direction == direction)
    }
    :carry_on => {
      before.long_run is some(long_run)
        and lies_ahead(after.at, before.at, long_run.direction, long_run.squares_left)
        and paid == 0
        and after.long_run is none
    }
  }
}

pub spec fn all_pay_their_way(before: Pod, orders: Orders, after: Pod) -> Bool {
  every i in 0..pod_size { pays_its_way(before[i], orders[i], after[i]) }
}

// An orca that stops to breathe goes back up to a full breath, unless it's under the ice.
pub spec fn breathe_only_in_water(
  before: Pod,
  orders: Orders,
  pack: Pack,
  full_breath: Int,
  after: Pod,
) -> Bool {
  every i in 0..pod_size {
    if orders[i] == :breathe {
      after[i].breath == if pack.has_ice(before[i].at) { before[i].breath } else { full_breath }
    }
  }
}

// Over both turns of a long run, an orca covers just the squares that it paid for, and it can't
// carry on for a third.
pub proof fn long_run_is_paid_for(start: Orca, order: Order, halfway: Orca, end: Orca) {
  require pays_its_way(start, order, halfway), pays_its_way(halfway, :carry_on, end)
  claim order is :run(direction, length) and lies_ahead(end.at, start.at, direction, length)
  claim steps_between(start.at, halfway.at) + steps_between(halfway.at, end.at)
    == start.breath - end.breath
  claim every later: Orca { not pays_its_way(end, :carry_on, later) }
}

pub spec fn are_apart(pod: Pod) -> Bool {
  pod[0].at != pod[1].at and pod[0].at != pod[2].at and pod[1].at != pod[2].at
}
