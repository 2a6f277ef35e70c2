// The pack ice. A floe is a group of ice squares that are joined by their sides, so cracking
// makes fragments just by taking squares away.
import ./geometry { Direction, Square }

pub type Ice = flat | weak | ridge

pub type Pack { pub readonly squares: Map<Square, Ice> }

pub fn Pack.new() -> Pack { Pack { squares: Map() } }

// Adds ice, while a sea is being laid out.
pub fn Pack.freeze(edit self, square: Square, ice: Ice) {
  require square.is_at_sea()

  @squares[square] = ice
}

pub fn Pack.at(self, square: Square) -> Ice? { @squares.get(square) }

pub fn Pack.has_ice(self, square: Square) -> Bool { @squares.has(square) }

pub fn Pack.is_open_water(self, square: Square) -> Bool {
  square.is_at_sea() and not @has_ice(square)
}

// Returns the squares that `links` leads to from `start`, in any number of steps, and `start` too.
fn spread(start: Square, links: fn(Square) -> List<Square>) -> Set<Square> {
  var found = Set.of([start]), waiting: List<Square> = [start]
  while waiting.pop() is some(square) {
    for next in links(square) {
      if not found.has(next) {
        found.add(next)
        waiting.push(next)
      }
    }
  }

  found
}

pub fn Pack.floe(self, start: Square) -> Set<Square> {
  require @has_ice(start)

  spread(start, square => square.neighbors().filter(next => @has_ice(next)))
}

pub fn Pack.weak_line(self, start: Square) -> Set<Square> {
  require @at(start) == :weak

  spread(start, square => square.neighbors().filter(next => @at(next) == :weak))
}

// Crumbles the whole weak line that passes through `start`, and returns the squares that it
// covered.
pub fn Pack.crack(edit self, start: Square) -> Set<Square> {
  require @at(start) == :weak

  line = @weak_line(start)
  @squares.retain((square, _) => not line.has(square))
  line
}

pub fn Pack.flatten(edit self, square: Square) {
  require @at(square) == :ridge

  @squares[square] = :flat
}

pub fn Pack.melt_west_of(edit self, column: Int) {
  @squares.retain((square, _) => square.column >= column)
}

// Returns all the ice that has to move if the floe at `start` does. That includes any floe that
// it would touch, so that fragments always keep water between them and never join up again.
fn Pack.raft(self, start: Square, direction: Direction) -> Set<Square> {
  spread(start, square => {
    (square.neighbors()[..] + square.step(direction).neighbors()).filter(next => @has_ice(next))
  })
}

fn runs_aground(raft: Set<Square>, direction: Direction) -> Bool {
  raft.any(square => not square.step(direction).is_at_sea())
}

pub fn Pack.is_jammed(self, start: Square, direction: Direction) -> Bool {
  require @has_ice(start)

  runs_aground(@raft(start, direction), direction)
}

// Moves the floe at `start` by one square, along with those in its way, and returns the squares
// that the moved ice was on. If any of it would hit land, none of it moves.
pub fn Pack.push(edit self, start: Square, direction: Direction) -> Set<Square> {
  require @has_ice(start)

  raft = @raft(start, direction)
  if runs_aground(raft, direction) { return Set() }

  var moved = Map<Square, Ice>()
  for square, ice in @squares { moved[carried(square, raft, direction)] = ice }
  @squares = moved
  raft
}

// Returns where something on `square` is after a push that moved `raft`.
pub fn carried(square: Square, raft: Set<Square>, direction: Direction) -> Square {
  if raft.has(square) { square.step(direction) } else { square }
}
