// The three orcas, and the orders that they take.
import ./geometry { Direction, Square, lies_ahead, square_ahead, steps_between }
import ./ice { Pack }
import ./waves { Finish }

pub const pod_size = 3
pub const names: [Char; pod_size] = ['X', 'Y', 'Z']
pub const full_breath = 6  // A run costs one breath for each square.
pub const swim_range = 5
pub const shortest_run = 2
pub const run_speed = 3  // A run that's longer than this takes two turns.

pub type Breath = Int where 0 <= it <= full_breath

// What's left of a long run after its first turn.
pub data Charge { direction: Direction, squares_left: Int }
  where 1 <= squares_left <= full_breath - run_speed

pub data Orca { at: Square, breath: Breath = full_breath, charge: Charge? = none }
  where at.is_at_sea()

pub type Pod = [Orca; pod_size]

// Any order but `carry_on` breaks off a long run.
pub type Order = breathe | swim(Square) | run(direction: Direction, length: Int) | carry_on

pub type Orders = [Order; pod_size]

pub const all_breathe: Orders = [:breathe, :breathe, :breathe]

pub type Obstacle =
  | too_far(Square)
  | no_open_water(Square)
  | too_short
  | out_of_breath(length: Int, breath: Int)
  | no_room(Square)
  | not_running
  | crowded(Square)

pub data Refusal { orca: Int, obstacle: Obstacle }

spec fn has_room(pack: Pack, from: Square, direction: Direction, length: Int) -> Bool {
  every count in 1..=length {
    square_ahead(from, direction, count) is some(square) and not pack.has_ice(square)
  }
}

// Where an order takes the orca in this turn, or none if the rules don't let it do that.
pub spec fn end_of(orca: Orca, order: Order, pack: Pack) -> Square? {
  match order {
    :breathe => orca.at
    :swim(to) => if steps_between(orca.at, to) <= 5 and pack.is_open_water(to) { to } else { none }
    :run(direction, length) => {
      if not (2 <= length <= orca.breath and has_room(pack, orca.at, direction, length)) {
        return none
      }

      square_ahead(orca.at, direction, min(length, 3))
    }
    :carry_on => {
      Charge { direction, squares_left } = try orca.charge
      if not has_room(pack, orca.at, direction, squares_left) { return none }
      square_ahead(orca.at, direction, squares_left)
    }
  }
}

pub spec fn are_legal(pod: Pod, orders: Orders, pack: Pack) -> Bool {
  every i in 0..pod_size {
    end_of(pod[i], orders[i], pack) is some(end)
      and every other in 0..i { end_of(pod[other], orders[other], pack) != end }
  }
}

// Returns the first square of a run that isn't open water.
pub fn first_blocked(pack: Pack, from: Square, direction: Direction, length: Int) -> Square? {
  claim (result is none) == has_room(pack, from, direction, length)

  for ahead in 1..=length {
    square = from.step(direction, ahead)
    if not pack.is_open_water(square) { return square }
  }

  none
}

pub fn Orca.obstacle(self, order: Order, pack: Pack) -> Obstacle? {
  claim (result is none) == (end_of(self, order, pack) is not none)

  match order {
    :breathe => none
    :swim(to) => {
      if @at.distance(to) > swim_range { return :too_far(to) }
      if pack.is_open_water(to) { none } else { :no_open_water(to) }
    }
    :run(direction, length) => {
      if length < shortest_run { return :too_short }
      if length > @breath { return :out_of_breath(length, @breath) }
      :no_room(try first_blocked(pack, @at, direction, length))
    }
    :carry_on => {
      charge = @charge else return :not_running
      :no_room(try first_blocked(pack, @at, charge.direction, charge.squares_left))
    }
  }
}

// What an orca does if it's given no order.
pub fn Orca.default_order(self, pack: Pack) -> Order {
  if @obstacle(:carry_on, pack) is none { :carry_on } else { :breathe }
}

// Where the order leaves the orca at the end of this turn.
fn Orca.destination(self, order: Order) -> Square {
  match order {
    :breathe => @at
    :swim(to) => to
    :run(direction, length) => @at.step(direction, min(length, run_speed))
    :carry_on => {
      charge = @charge else panic("the order to carry on was checked")
      @at.step(charge.direction, charge.squares_left)
    }
  }
}

pub spec fn is_within_breath(pod: Pod, orders: Orders) -> Bool {
  every i in 0..pod_size {
    if orders[i] is :run(_, length) { length <= pod[i].breath }
  }
}

// The orcas all move at once and can dive past each other, but can't stop on the same square.
pub fn refusal(pod: Pod, orders: Orders, pack: Pack) -> Refusal? {
  claim (result is none) == are_legal(pod, orders, pack)
  claim if result is none { is_within_breath(pod, orders) }

  for index, orca in pod {
    if orca.obstacle(orders[index], pack) is some(obstacle) {
      return Refusal { orca: index, obstacle }
    }
  }

  for index, orca in pod {
    to = orca.destination(orders[index])
    for other in 0..index {
      if pod[other].destination(orders[other]) == to {
        return Refusal { orca: index, obstacle: :crowded(to) }
      }
    }
  }

  none
}

// A short run ends at once and lifts a wave by 1. A long one ends a turn later, and lifts it by 2.
pub spec fn run_ended(orca: Orca, order: Order) -> Finish? {
  match order {
    :run(direction, length) if 2 <= length <= 3 => {
      Finish { at: try square_ahead(orca.at, direction, length), direction, lift: 1 }
    }
    :carry_on => {
      Charge { direction, squares_left } = try orca.charge
      Finish { at: try square_ahead(orca.at, direction, squares_left), direction, lift: 2 }
    }
    :breathe | :swim(_) | :run(_, _) => none
  }
}

pub spec fn runs_ended(pod: Pod, orders: Orders) -> [Finish] {
  claim every finish: Finish {
    result.has(finish) == any i in 0..pod_size { run_ended(pod[i], orders[i]) == finish }
  }

  listed(run_ended(pod[0], orders[0]))
    + listed(run_ended(pod[1], orders[1]))
    + listed(run_ended(pod[2], orders[2]))
}

// What an orca's order adds to this wave.
pub spec fn lift_given(orca: Orca, order: Order, runs: [Finish]) -> Int {
  if not (run_ended(orca, order) is some(run) and runs.has(run)) { return 0 }
  if order == :carry_on { 2 } else { 1 }
}

pub spec fn height_ordered(pod: Pod, orders: Orders, runs: [Finish]) -> Int {
  lift_given(pod[0], orders[0], runs)
    + lift_given(pod[1], orders[1], runs)
    + lift_given(pod[2], orders[2], runs)
}

pub proof fn lifts_add_up(pod: Pod, orders: Orders, runs: [Finish]) {
  require waves.end_apart(runs), waves.end_apart(runs_ended(pod, orders))
  require every run in runs { runs_ended(pod, orders).has(run) }
  claim runs.sum(run => run.lift) == height_ordered(pod, orders, runs)

  if runs.size > 0 { lifts_add_up(pod, orders, runs[..runs.size - 1]) }
}

spec fn listed(run: Finish?) -> [Finish] {
  if run is some(finish) { [finish] } else { [] }
}

// Returns the end of the orca's run, if the order has it finish one this turn.
pub fn Orca.finish(self, order: Order) -> Finish? {
  match order {
    :run(direction, length) if length <= run_speed => {
      Finish { at: @destination(order), direction, lift: 1 }
    }
    :carry_on => Finish { at: @destination(order), direction: try @charge?.direction, lift: 2 }
    :breathe | :swim(_) | :run(_, _) => none
  }
}

// Breath that's spent on a run is either run at once or kept as a charge. A charge comes from
// nothing else, and lasts for one turn.
spec fn pays_its_way(before: Orca, order: Order, after: Orca) -> Bool {
  paid = before.breath - after.breath
  match order {
    :breathe => after.at == before.at and after.charge is none
    :swim(_) => steps_between(before.at, after.at) <= 5 and paid == 0 and after.charge is none
    :run(direction, length) => {
      kept = after.charge?.squares_left else 0
      paid == length
        and kept == max(paid - 3, 0)
        and lies_ahead(after.at, before.at, direction, paid - kept)
        and (kept == 0 or after.charge?.direction == direction)
    }
    :carry_on => {
      before.charge is some(charge)
        and lies_ahead(after.at, before.at, charge.direction, charge.squares_left)
        and paid == 0
        and after.charge is none
    }
  }
}

pub spec fn all_pay_their_way(before: Pod, orders: Orders, after: Pod) -> Bool {
  every i in 0..pod_size { pays_its_way(before[i], orders[i], after[i]) }
}

// Over both turns of a long run, an orca covers just the squares that it paid for, and it can't
// carry on for a third.
pub proof fn long_run_is_paid_for(start: Orca, order: Order, halfway: Orca, end: Orca) {
  require pays_its_way(start, order, halfway), pays_its_way(halfway, :carry_on, end)
  claim order is :run(direction, length) and lies_ahead(end.at, start.at, direction, length)
  claim steps_between(start.at, halfway.at) + steps_between(halfway.at, end.at)
    == start.breath - end.breath
  claim every later: Orca { not pays_its_way(end, :carry_on, later) }
}

fn Orca.obey(edit self, order: Order, pack: Pack) {
  @at = @destination(order)
  @charge = none
  match order {
    :breathe => if pack.is_open_water(@at) { @breath = full_breath }
    :run(direction, length) => {
      @breath -= length
      if length > run_speed {
        @charge = Charge { direction, squares_left: length - run_speed }
      }
    }
    :swim(_) | :carry_on => {}
  }
}

spec fn ends_run(orca: Orca, order: Order, heading: Direction) -> Bool {
  match order {
    :run(direction, length) => direction == heading and 2 <= length <= 3
    :carry_on => orca.charge?.direction == heading
    :breathe | :swim(_) => false
  }
}

pub spec fn are_apart(pod: Pod) -> Bool {
  pod[0].at != pod[1].at and pod[0].at != pod[2].at and pod[1].at != pod[2].at
}

// Carries out one turn's orders, and returns the runs that finish in it.
pub fn obey(edit pod: Pod, orders: Orders, pack: Pack) -> List<Finish> {
  claim fails == (refusal(old pod, orders, pack) is not none)
  claim if fails { pod == old pod }
  claim if succeeds {
    every i in 0..pod_size {
      if orders[i] is :run(_, length) { pod[i].breath == (old pod)[i].breath - length }
    }
  }

  claim fails == not are_legal(old pod, orders, pack)
  claim if succeeds { all_pay_their_way(old pod, orders, pod) and are_apart(pod) }

  // Only an orca that ends a run in this turn makes a wave, from where and how it ended.
  claim if succeeds {
    every finish in result {
      any i in 0..pod_size {
        finish.at == pod[i].at and ends_run((old pod)[i], orders[i], finish.direction)
      }
    }
  }

  claim if succeeds {
    result == runs_ended(old pod, orders) and waves.end_apart(result)
  }

  if refusal(pod, orders, pack) is some(reason) { fail reason }

  var finishes = List<Finish>()
  for index in 0..pod_size {
    if pod[index].finish(orders[index]) is some(finish) { finishes.push(finish) }
    pod[index].obey(orders[index], pack)
  }

  finishes
}
