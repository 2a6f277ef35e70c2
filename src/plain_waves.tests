// A slow, plain model of what a wave does, written from help.txt and NOTES.md. It shares only data
// types with the game. Keep it so: a helper or a constant that both used could be wrong in both.
import ./geometry { Direction, Square }
import ./ice { Ice }

pub fn ahead(at: Square, direction: Direction, count: Int = 1) -> Square {
  match direction {
    :north => Square { column: at.column, row: at.row - count }
    :east => Square { column: at.column + count, row: at.row }
    :south => Square { column: at.column, row: at.row + count }
    :west => Square { column: at.column - count, row: at.row }
  }
}

pub fn around(at: Square) -> List<Square> { Direction.all.map(direction => ahead(at, direction)) }

// The squares to the left and the right of something that faces this way.
pub fn beside(at: Square, direction: Direction) -> List<Square> {
  around(at).filter(next => next != ahead(at, direction) and next != ahead(at, direction, -1))
}

pub fn is_cliff(at: Square) -> Bool { at.column < 0 or at.row < 0 or at.row > 12 }

pub fn is_shore(at: Square) -> Bool { not is_cliff(at) and at.column > 39 }

pub fn is_land(at: Square) -> Bool { is_cliff(at) or is_shore(at) }

// From west to east, and then from north to south.
pub fn in_order(squares: [Square]) -> List<Square> { squares.sorted_by(at => (at.column, at.row)) }

// `orcas` are the squares on which its runs ended.
pub data Swell { direction: Direction, orcas: List<Square>, height: Int }

pub data Damage { washed: Int, cracked_lines: Int, flattened_ridges: Int, pushed_floes: Int }

pub data Sea { ice: Map<Square, Ice>, seal: Square }

// The ice of these kinds that's joined to `start` by its sides.
fn Sea.joined(self, start: Square, kinds: [Ice]) -> List<Square> {
  var found: List<Square> = [start], seen = Set.of([start]), done = 0
  while done < found.size {
    for next in around(found[done]) {
      if @ice.get(next) is some(kind) and kinds.has(kind) and not seen.has(next) {
        seen.add(next)
        found.push(next)
      }
    }

    done += 1
  }

  found
}

// The wave's height as it comes to a square, and what a ridge there leaves of that.
data Crest { coming: Int, left: Int }

// Rolls the wave forward a square at a time, so the nearest squares are listed first.
fn Sea.roll(self, swell: Swell) -> Map<Square, Crest> {
  lanes = swell.orcas + swell.orcas.flat_map(at => beside(at, swell.direction))
  var front = in_order(Set.of(lanes).keys()).map(at => (at, swell.height))
  var crests = Map<Square, Crest>()
  for _ in 1..=4 {
    for edit lane in front {
      at = ahead(lane.0, swell.direction)
      left = if @ice.get(at) == :ridge { max(lane.1 - 2, 0) } else { lane.1 }
      crests[at] = Crest { coming: lane.1, left }
      lane = (at, left)
    }
  }

  crests
}

fn Sea.wash(edit self, direction: Direction, height: Int) -> Int {
  var washed = 0
  while washed < height - 1 and @ice.has(@seal) {
    next = ahead(@seal, direction)
    if is_cliff(next) or @ice.get(next) == :ridge { break }
    @seal = next
    washed += 1
  }

  washed
}

// Moves one of the sea's floes a square, with any that it nudges. Returns false if they're jammed.
fn Sea.shove(edit self, edit floes: List<List<Square>>, first: Int, direction: Direction) -> Bool {
  var moving: List<Int> = [first]
  loop {
    bound_for = moving.flat_map(index => floes[index].map(at => ahead(at, direction)))
    if bound_for.any(at => is_land(at)) { return false }

    touched = Set.of(bound_for.flat_map(at => around(at)))
    count = moving.size
    for index, floe in floes {
      if floe.any(at => touched.has(at)) { moving.push_unique(index) }
    }

    if moving.size == count { break }
  }

  var after = Sea { ice: Map(), seal: @seal }
  for index in 0..floes.size {
    for edit at in floes[index] {
      to = ahead(at, direction, if moving.has(index) { 1 } else { 0 })
      after.ice[to] = @ice[at]
      if at == @seal { after.seal = to }
      at = to
    }
  }

  self = after
  true
}

// All the floes, beginning with those on the `first` squares, in that order.
fn Sea.floes(self, first: [Square]) -> List<List<Square>> {
  var floes = List<List<Square>>(), seen = Set<Square>()
  for at in first + @ice.keys() {
    if not @ice.has(at) or seen.has(at) { continue }
    floe = @joined(at, Ice.all)
    seen.extend(floe)
    floes.push(floe)
  }

  floes
}

fn Sea.push_floes(edit self, direction: Direction, crests: Map<Square, Crest>) -> Int {
  var floes = @floes(crests.keys()), pushed = Set<Int>()
  distances = floes.map(floe => {
    (floe.filter_map(at => crests.get(at)?.left).max() else 0) - floe.size / 6
  })

  for index, distance in reverse distances {
    for _ in 0..distance {
      if @shove(edit floes, index, direction) { pushed.add(index) }
    }
  }

  pushed.size
}

pub fn Sea.strike(edit self, swell: Swell) -> Damage {
  crests = @roll(swell)
  washed = @wash(swell.direction, crests.get(@seal)?.left else 0)

  var cracked_lines = 0, flattened_ridges = 0
  for at, crest in crests {
    if @ice.get(at) == :weak and crest.coming >= 2 {
      for part in @joined(at, [Ice.weak]) { _ = @ice.swap_remove(part) }
      cracked_lines += 1
    }

    if @ice.get(at) == :ridge and crest.coming >= 3 {
      @ice[at] = :flat
      flattened_ridges += 1
    }
  }

  pushed_floes = if @ice.has(@seal) { @push_floes(swell.direction, crests) } else { 0 }
  Damage { washed, cracked_lines, flattened_ridges, pushed_floes }
}

// Returns false if the seal's floe is jammed.
pub fn Sea.drift(edit self) -> Bool {
  var floes = @floes([@seal])
  @shove(edit floes, 0, :east)
}
