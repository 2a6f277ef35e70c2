// The pack ice. A floe is a group of ice squares that are joined by their sides, so cracking
// makes fragments just by taking squares away.
import ./geometry { Direction, Square, steps_between }

pub type Ice = flat | weak | ridge

pub type Pack { pub readonly squares: Map<Square, Ice> }
  claim every square, _ in @squares { square.is_at_sea() }

pub fn Pack.new() -> Pack { Pack { squares: Map() } }

// Adds ice, while a sea is being laid out.
pub fn Pack.freeze(edit self, square: Square, ice: Ice) {
  require square.is_at_sea()

  @squares[square] = ice
}

pub fn Pack.at(self, square: Square) -> Ice? { @squares.get(square) }

pub fn Pack.has_ice(self, square: Square) -> Bool { @squares.has(square) }

pub fn Pack.is_open_water(self, square: Square) -> Bool {
  square.is_at_sea() and not @has_ice(square)
}

pub spec fn Pack.amount(self, kind: Ice) -> Int { @squares.count((_, ice) => ice == kind) }

// Wherever the ice has gone, none is new and only weak ice is missing. A ridge may now be flat.
pub spec fn loses_only_weak_ice(before: Pack, after: Pack) -> Bool {
  after.amount(:flat) + after.amount(:ridge) == before.amount(:flat) + before.amount(:ridge)
    and after.amount(:ridge) <= before.amount(:ridge)
    and after.amount(:weak) <= before.amount(:weak)
}

// Returns the squares that `links` leads to from `start`, in any number of steps, and `start` too.
fn spread(start: Square, links: fn(Square) -> List<Square>) -> Set<Square> {
  claim result.has(start)
  claim every square in result {
    every next in links(square) { result.has(next) }
  }

  // It finds no more than that: it stays on one side of any border that no link crosses.
  claim every side: List<Square> {
    if every square in result {
      every next in links(square) { side.has(next) == side.has(square) }
    } {
      every square in result { side.has(square) == side.has(start) }
    }
  }

  var found = Set.of([start]), waiting: List<Square> = [start]
  while waiting.pop() is some(square) {
    invariant every done in found {
      waiting.has(done) or every next in links(done) { found.has(next) }
    }

    invariant every later in waiting { found.has(later) }
    invariant every side: List<Square> {
      (every done in found { side.has(done) == side.has(start) })
        or any done in found { links(done).any(next => side.has(next) != side.has(done)) }
    }

    linked = links(square)
    for index, next in linked {
      invariant every earlier in linked[..index] { found.has(earlier) }
      invariant every done in found {
        done == square or waiting.has(done) or every other in links(done) { found.has(other) }
      }

      invariant found.has(square) and every later in waiting { found.has(later) }
      invariant every side: List<Square> {
        (every done in found { side.has(done) == side.has(start) })
          or any done in found { links(done).any(other => side.has(other) != side.has(done)) }
      }

      if not found.has(next) {
        found.add(next)
        waiting.push(next)
      }
    }
  }

  found
}

pub fn Pack.floe(self, start: Square) -> Set<Square> {
  require @has_ice(start)

  spread(start, square => square.neighbors().filter(next => @has_ice(next)))
}

spec fn Pack.are_weakly_joined(self, one: Square, other: Square) -> Bool {
  @at(one) == :weak and @at(other) == :weak and steps_between(one, other) == 1
}

// Each weak line is either all in `part`, or all outside it.
pub spec fn Pack.has_whole_lines(self, part: [Square]) -> Bool {
  every one: Square {
    every other: Square {
      if @are_weakly_joined(one, other) { part.has(one) == part.has(other) }
    }
  }
}

proof fn closed_lines_are_whole(pack: Pack, part: [Square]) {
  require every square in part {
    every next: Square {
      if pack.are_weakly_joined(square, next) { part.has(next) }
    }
  }

  claim pack.has_whole_lines(part)
}

// `line` is all of the weak line through `start`, and no more.
spec fn Pack.is_weak_line(self, line: [Square], start: Square) -> Bool {
  line.has(start)
    and (every square in line { @at(square) == :weak })
    and @has_whole_lines(line)
    and every part: List<Square> {
      if @has_whole_lines(part) {
        every square in line { part.has(square) == part.has(start) }
      }
    }
}

fn Pack.weak_neighbors(self, square: Square) -> List<Square> {
  claim every next: Square {
    result.has(next) == (@at(next) == :weak and steps_between(square, next) == 1)
  }

  square.neighbors().filter(next => @at(next) == :weak)
}

pub fn Pack.weak_line(self, start: Square) -> Set<Square> {
  require @at(start) == :weak
  claim @is_weak_line(result.keys(), start)

  line = spread(start, square => @weak_neighbors(square))
  spec squares = line.keys()
  prove every square: Square { squares.has(square) == line.has(square) }
  prove every square in line { @at(square) == :weak }
  prove every square in line {
    every next: Square {
      @weak_neighbors(square).has(next) == @are_weakly_joined(square, next)
    }
  }

  prove every square in squares {
    every next: Square {
      if @are_weakly_joined(square, next) { squares.has(next) }
    }
  }

  proof closed_lines_are_whole(self, squares)
  prove every part: List<Square> {
    if @has_whole_lines(part) {
      every square in squares { part.has(square) == part.has(start) }
    }
  } by {
    prove every square in line {
      every next in @weak_neighbors(square) { part.has(next) == part.has(square) }
    }

    prove every square in line { part.has(square) == part.has(start) }
  }

  line
}

// Each square is as it was, or else it was weak and is now water.
pub spec fn is_cracked_from(after: Pack, before: Pack) -> Bool {
  every square: Square {
    after.at(square) == before.at(square)
      or (before.at(square) == :weak and not after.has_ice(square))
  }
}

pub proof fn count_what_is_left(after: Pack, before: Pack) {
  require is_cracked_from(after, before)
  claim after.squares.size == before.squares.keys().count(square => after.has_ice(square))

  kept = before.squares.keys().filter(square => after.has_ice(square))
  pigeonhole(kept, square => square, after.squares.keys())
  pigeonhole(after.squares.keys(), square => square, kept)
}

// Crumbles the whole weak line that passes through `start`, and returns the squares that it
// covered.
pub fn Pack.crack(edit self, start: Square) -> Set<Square> {
  require @at(start) == :weak
  claim is_cracked_from(self, old self)
  claim @squares.size <= (old @squares).size
  claim not @has_ice(start)
  claim (old self).is_weak_line(result.keys(), start)
  claim every square: Square {
    @has_ice(square) == ((old self).has_ice(square) and not result.has(square))
  }

  claim loses_only_weak_ice(old self, self)

  line = @weak_line(start)
  @squares.retain((square, _) => not line.has(square))
  line
}

pub fn Pack.flatten(edit self, square: Square) {
  require @at(square) == :ridge
  claim every other: Square {
    @at(other) == if other == square { :flat } else { (old self).at(other) }
  }

  claim loses_only_weak_ice(old self, self)

  @squares[square] = :flat
}

pub fn Pack.melt_west_of(edit self, column: Int) {
  @squares.retain((square, _) => square.column >= column)
}

spec fn is_in_way(other: Square, square: Square, direction: Direction) -> Bool {
  steps_between(square, other) == 1
    or (geometry.square_ahead(square, direction, 1) is some(next)
      and steps_between(next, other) == 1)
}

// The ice that touches `square` now, or would if that moved one step.
fn Pack.ice_touching(self, square: Square, direction: Direction) -> List<Square> {
  claim if @has_ice(square.step(direction)) { result.has(square.step(direction)) }
  claim every other, _ in @squares {
    if is_in_way(other, square, direction) { result.has(other) }
  }

  var around = List<Square>()
  around.extend(square.neighbors())
  around.extend(square.step(direction).neighbors())
  prove around[Int(direction)] == square.step(direction)
  around.filter(next => @has_ice(next))
}

// Returns all the ice that has to move if the floe at `start` does. That includes any floe that
// it would touch, so that fragments always keep water between them and never join up again.
fn Pack.raft(self, start: Square, direction: Direction) -> Set<Square> {
  require @has_ice(start)
  claim result.has(start)
  claim every square in result { @has_ice(square) }
  claim every square in result {
    if @has_ice(square.step(direction)) { result.has(square.step(direction)) }
  }

  claim every square in result {
    every other, _ in @squares {
      if is_in_way(other, square, direction) { result.has(other) }
    }
  }

  raft = spread(start, square => @ice_touching(square, direction))
  prove every square in raft { @has_ice(square) }
  prove every square in raft {
    if @has_ice(square.step(direction)) {
      @ice_touching(square, direction).has(square.step(direction))
    }
  }

  raft
}

fn runs_aground(raft: Set<Square>, direction: Direction) -> Bool {
  raft.any(square => not square.step(direction).is_at_sea())
}

pub fn Pack.is_jammed(self, start: Square, direction: Direction) -> Bool {
  require @has_ice(start)

  runs_aground(@raft(start, direction), direction)
}

// Moves the floe at `start` by one square, along with those in its way, and returns the squares
// that the moved ice was on. If any of it would hit land, none of it moves.
pub fn Pack.push(edit self, start: Square, direction: Direction) -> Set<Square> {
  require @has_ice(start)
  claim result.is_empty() or result.has(start)
  claim if result.is_empty() {
    any square, _ in @squares { geometry.square_ahead(square, direction, 1) is none }
  }

  // No two squares of ice land on one square, each arrives as it was, and there are no others.
  claim every one, _ in old @squares {
    every other, _ in old @squares {
      one == other or carried(one, result, direction) != carried(other, result, direction)
    }
  }

  claim every square, ice in old @squares { @at(carried(square, result, direction)) == ice }
  claim @squares.size == (old @squares).size
  claim every kind: Ice { @amount(kind) == (old self).amount(kind) }

  // Ice is joined after a push just where it was before, so floes neither split nor meet.
  claim every one, _ in old @squares {
    every other, _ in old @squares {
      (steps_between(one, other) == 1)
        == (steps_between(carried(one, result, direction), carried(other, result, direction)) == 1)
    }
  }

  raft = @raft(start, direction)
  if runs_aground(raft, direction) { return Set() }

  var moved = Map<Square, Ice>()
  for square, ice in @squares {
    invariant moved.size + _rest.size() == @squares.size
    invariant every kind: Ice {
      moved.count((_, each) => each == kind)
          + _rest.entry_list().count(entry => entry.value == kind)
        == @amount(kind)
    }

    invariant every later, _ in _rest { not moved.has(carried(later, raft, direction)) }

    moved[carried(square, raft, direction)] = ice
  }

  @squares = moved
  raft
}

// Returns where something on `square` is after a push that moved `raft`.
pub fn carried(square: Square, raft: Set<Square>, direction: Direction) -> Square {
  if raft.has(square) { square.step(direction) } else { square }
}
