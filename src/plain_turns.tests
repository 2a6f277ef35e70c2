// A slow, plain model of both sides' turns. Like plain_waves, it shares only data types with the
// game.
import ./game { Ending, Game }
import ./geometry { Direction, Square }
import ./plain_waves { Damage, Sea, Swell, ahead, around, beside, in_order, is_land, is_shore }
import ./pod { LongRun, Orca, Order, Orders, Pod }
import ./seal { Move }

pub data Chase { sea: Sea, pod: Pod, full_breath: Int, round: Int }

pub fn Chase.of(game: Game) -> Chase {
  Chase {
    sea: Sea { ice: game.pack.squares, seal: game.seal },
    pod: game.pod,
    full_breath: game.full_breath,
    round: game.round,
  }
}

pub fn Chase.ending(self) -> Ending? {
  if @sea.ice.has(@sea.seal) { none } else if is_shore(@sea.seal) { :shore } else { :splash }
}

fn Chase.is_water(self, at: Square) -> Bool { not is_land(at) and not @sea.ice.has(at) }

fn Chase.has_room(self, from: Square, direction: Direction, length: Int) -> Bool {
  every count in 1..=length { @is_water(ahead(from, direction, count)) }
}

// An orca after its order, and the wave that it would raise by itself.
pub data Deed { orca: Orca, swell: Swell? = none }

fn end_of_run(at: Square, breath: Int, direction: Direction, height: Int) -> Deed {
  Deed { orca: Orca { at, breath }, swell: Swell { direction, orcas: [at], height } }
}

// Returns none if the orca can't do that.
pub fn Chase.deed(self, orca: Orca, order: Order) -> Deed? {
  Orca { at, breath, long_run } = orca
  match order {
    :breathe => Deed {
      orca: Orca { at, breath: if @is_water(at) { @full_breath } else { breath } },
    }
    :swim(to) => {
      steps = (to.column - at.column).abs() + (to.row - at.row).abs()
      if steps <= 5 and @is_water(to) { Deed { orca: Orca { at: to, breath } } } else { none }
    }
    :run(direction, length) => {
      if not (2 <= length <= breath and @has_room(at, direction, length)) { return none }
      if length <= 3 {
        return end_of_run(ahead(at, direction, length), breath - length, direction, 1)
      }

      rest = LongRun { direction, squares_left: length - 3 }
      Deed { orca: Orca { at: ahead(at, direction, 3), breath: breath - length, long_run: rest } }
    }
    :carry_on => {
      LongRun { direction, squares_left } = try long_run
      if not @has_room(at, direction, squares_left) { return none }
      end_of_run(ahead(at, direction, squares_left), breath, direction, 2)
    }
  }
}

fn touch(one: Swell, other: Swell) -> Bool {
  one.direction == other.direction
    and one.orcas.any(at => beside(at, one.direction).any(next => other.orcas.has(next)))
}

// By direction, then from the rear to the front, and then from the north or the west.
fn striking_order(swell: Swell) -> (Int, Int, Int) {
  Square { column, row } = swell.orcas[0]
  match swell.direction {
    :north => (0, -row, column)
    :east => (1, column, row)
    :south => (2, row, column)
    :west => (3, -column, row)
  }
}

// The waves that the pod's deeds raise, or none if two orcas would end on one square.
pub fn swells_of(deeds: [Deed]) -> List<Swell>? {
  if Set.of(deeds.map(deed => deed.orca.at)).size < deeds.size { return none }

  var swells = List<Swell>()
  for next in deeds.filter_map(deed => deed.swell) {
    parts = swells.filter(swell => touch(swell, next)) + [next]
    swells.retain(swell => not touch(swell, next))
    swells.push(Swell {
      direction: next.direction,
      orcas: in_order(parts.flat_map(part => part.orcas)),
      height: parts.sum(part => part.height),
    })
  }

  swells.sorted_by(striking_order)
}

// Returns each wave that struck and what it did, or none if the orders are refused.
pub fn Chase.move_orcas(edit self, orders: Orders) -> List<(Swell, Damage)>? {
  var deeds = List<Deed>()
  for index, orca in @pod { deeds.push(try @deed(orca, orders[index])) }
  swells = try swells_of(deeds)
  for index, deed in deeds { @pod[index] = deed.orca }

  var struck = List<(Swell, Damage)>()
  for swell in swells {
    if @ending() is none { struck.push((swell, @sea.strike(swell))) }
  }

  struck
}

// The squares on which the seal could end a step, a leap or a stay.
pub fn Chase.reach(self) -> List<Square> {
  near = around(@sea.seal) + [@sea.seal]
  far = near.filter(at => @sea.ice.get(at) != :ridge).flat_map(at => around(at))
  in_order(Set.of(near + far).keys().filter(at => @sea.ice.has(at) or is_shore(at)))
}

// Returns none if the move is refused.
pub fn Chase.after(self, move: Move) -> Chase? {
  var next = copy self
  match move {
    :go(to) => if @reach().has(to) { next.sea.seal = to } else { return none }
    :drift => if not next.sea.drift() { return none }
  }

  next.sea.ice.retain((at, _) => at.column >= 2 * (@round - 30))
  if next.ending() is none { next.round += 1 }
  next
}
