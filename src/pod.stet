// The three orcas, and the orders that they take.
import ./geometry { Direction, Square, lies_ahead, square_ahead, steps_between }
import ./ice { Pack }
import ./waves { Finish, Wave }

part pod_rules

pub const pod_size = 3
pub const names: [Char; pod_size] = ['X', 'Y', 'Z']
pub const max_breath = 6  // A run costs one breath for each square.
pub const swim_range = 5
pub const shortest_run = 2
pub const run_speed = 3  // A run that's longer than this takes two turns.

pub type Breath = Int where 0 <= it <= max_breath

// What the orcas start a chase with, and get back by breathing. Less than the most is a handicap.
pub type FullBreath = Int where shortest_run <= it <= max_breath

// What's left of a long run after its first turn.
pub data LongRun { direction: Direction, squares_left: Int }
  where 1 <= squares_left <= max_breath - run_speed

pub data Orca { at: Square, breath: Breath = max_breath, long_run: LongRun? = none }
  where at.is_at_sea()

pub type Pod = [Orca; pod_size]

// Any order but `carry_on` breaks off a long run.
pub type Order = breathe | swim(Square) | run(direction: Direction, length: Int) | carry_on

pub type Orders = [Order; pod_size]

pub const all_breathe: Orders = [:breathe, :breathe, :breathe]

pub type Obstacle =
  | too_far(Square)
  | no_open_water(Square)
  | too_short
  | out_of_breath(length: Int, breath: Int)
  | no_room(Square)
  | not_running
  | crowded(Square)

pub data Refusal { orca: Int, obstacle: Obstacle }

// Returns the first square of a run that isn't open water.
pub fn first_blocked(pack: Pack, from: Square, direction: Direction, length: Int) -> Square? {
  claim (result is none) == has_room(pack, from, direction, length)

  for ahead in 1..=length {
    square = from.step(direction, ahead)
    if not pack.is_open_water(square) { return square }
  }

  none
}

pub fn Orca.obstacle(self, order: Order, pack: Pack) -> Obstacle? {
  claim (result is none) == (end_of(self, order, pack) is not none)

  match order {
    :breathe => none
    :swim(to) => {
      if @at.distance(to) > swim_range { return :too_far(to) }
      if pack.is_open_water(to) { none } else { :no_open_water(to) }
    }
    :run(direction, length) => {
      if length < shortest_run { return :too_short }
      if length > @breath { return :out_of_breath(length, @breath) }
      :no_room(try first_blocked(pack, @at, direction, length))
    }
    :carry_on => {
      long_run = @long_run else return :not_running
      :no_room(try first_blocked(pack, @at, long_run.direction, long_run.squares_left))
    }
  }
}

// Where the order leaves the orca at the end of this turn.
fn Orca.destination(self, order: Order) -> Square {
  match order {
    :breathe => @at
    :swim(to) => to
    :run(direction, length) => @at.step(direction, min(length, run_speed))
    :carry_on => {
      long_run = @long_run else panic("the order to carry on was checked")
      @at.step(long_run.direction, long_run.squares_left)
    }
  }
}

// The orcas all move at once and can dive past each other, but can't stop on the same square.
pub fn refusal(pod: Pod, orders: Orders, pack: Pack) -> Refusal? {
  claim (result is none) == are_legal(pod, orders, pack)
  claim if result is some(reason)
      and every i in 0..pod_size { end_of(pod[i], orders[i], pack) is not none } {
    reason.obstacle is :crowded(square) and any j in 0..pod_size {
      any i in 0..j {
        end_of(pod[i], orders[i], pack) == square and end_of(pod[j], orders[j], pack) == square
      }
    }
  }

  claim if result is none { is_within_breath(pod, orders) }

  for index, orca in pod {
    if orca.obstacle(orders[index], pack) is some(obstacle) {
      return Refusal { orca: index, obstacle }
    }
  }

  for index, orca in pod {
    to = orca.destination(orders[index])
    for other in 0..index {
      if pod[other].destination(orders[other]) == to {
        return Refusal { orca: index, obstacle: :crowded(to) }
      }
    }
  }

  none
}

// An orca with no order finishes its long run if it can, and otherwise breathes. That depends on
// where the others end the turn, and if only one of two can finish, it's the first in the pod.
pub fn with_defaults(pod: Pod, given: [Order?; pod_size], pack: Pack) -> Orders {
  claim every i in 0..pod_size {
    if given[i] is some(order) { result[i] == order } else { result[i] is :carry_on | :breathe }
  }

  // It gives up a long run only where finishing it would be against the rules.
  claim every orders: Orders {
    every i in 0..pod_size {
      if given[i] is none
          and orders[i] == :carry_on
          and are_legal(pod, orders, pack)
          and every other in 0..pod_size { other == i or orders[other] == result[other] } {
        result[i] == :carry_on
      }
    }
  }

  defaults = [Order.carry_on, Order.breathe]
  for x in defaults {
    for y in defaults {
      for z in defaults {
        orders = [given[0] else x, given[1] else y, given[2] else z]
        if refusal(pod, orders, pack) is none { return orders }
      }
    }
  }

  // The fault is in the orders that were given, and the player is told of it when they're played.
  [given[0] else :breathe, given[1] else :breathe, given[2] else :breathe]
}

// Returns the end of the orca's run, if the order has it finish one this turn.
pub fn Orca.finish(self, order: Order) -> Finish? {
  claim every pack: Pack {
    if end_of(self, order, pack) is not none { result == run_ended(self, order) }
  }

  match order {
    :run(direction, length) if length <= run_speed => {
      Finish { at: @destination(order), direction, lift: 1 }
    }
    :carry_on => Finish { at: @destination(order), direction: try @long_run?.direction, lift: 2 }
    :breathe | :swim(_) | :run(_, _) => none
  }
}

fn Orca.obey(edit self, order: Order, pack: Pack, full_breath: FullBreath) {
  @at = @destination(order)
  @long_run = none
  match order {
    :breathe => if pack.is_open_water(@at) { @breath = full_breath }
    :run(direction, length) => {
      @breath -= length
      if length > run_speed {
        @long_run = LongRun { direction, squares_left: length - run_speed }
      }
    }
    :swim(_) | :carry_on => {}
  }
}

// Carries out one turn's orders, and returns the runs that finish in it.
pub fn obey(edit pod: Pod, orders: Orders, pack: Pack, full_breath: FullBreath) -> List<Finish> {
  claim fails == not are_legal(old pod, orders, pack)
  claim if fails { pod == old pod }
  claim if succeeds { all_pay_their_way(old pod, orders, pod) and are_apart(pod) }
  claim if succeeds {
    breathe_only_in_water(old pod, orders, pack, full_breath, pod)
  }

  // Only an orca that ends a run in this turn makes a wave, from where and how it ended.
  claim if succeeds {
    result == runs_ended(old pod, orders) and waves.end_apart(result)
  }

  if refusal(pod, orders, pack) is some(reason) { fail reason }

  var finishes = List<Finish>()
  for index in 0..pod_size {
    if pod[index].finish(orders[index]) is some(finish) { finishes.push(finish) }
    pod[index].obey(orders[index], pack, full_breath)
  }

  finishes
}
