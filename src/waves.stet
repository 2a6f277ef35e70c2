// How finished runs become waves, and what a wave does to the ice and the seal.
import ./geometry { Direction, Square, lies_ahead, square_ahead }
import ./ice { Pack, carried }

part wave_rules

pub const reach = 4          // How many squares a wave rolls on, past the orcas.
pub const ridge_shelter = 2  // The height that each ridge takes from its lane.
pub const cracking_height = 2
pub const flattening_height = 3
pub const seal_grip = 1           // The height that the seal can hold on against.
pub const squares_per_height = 6  // Each full 6 squares of a floe resist 1 of a wave's height.

// The end of one orca's run. `lift` is the height that it adds to a wave.
pub data Finish { at: Square, direction: Direction, lift: Int } where 1 <= lift <= 2

// The runs that raised a wave, in the order of their lanes.
pub type Wave { pub readonly finishes: List<Finish> } where finishes.size > 0
  // They all face the same way, and each ended in the lane next to the one before.
  claim every finish in @finishes { finish.direction == @finishes[0].direction }
  claim every i in 1..@finishes.size {
    are_side_by_side(@finishes[i - 1].at, @finishes[i].at, @finishes[0].direction)
  }

pub fn are_abreast(left: Finish, right: Finish) -> Bool {
  left.direction == right.direction and right.at == left.at.step(left.direction.across())
}

// Takes the runs that ended in one turn, and joins those that ended side by side.
pub fn combine(finishes: [Finish]) -> List<Wave> {
  // Each run goes into exactly one wave.
  claim is_permutation(result.flat_map(wave => wave.finishes), finishes)
  claim if end_apart(finishes) { are_raised_by(result, finishes) }
  claim every line: List<Finish> {
    if end_apart(finishes) and is_line(line) and are_same_runs(finishes, line) {
      result.size == 1 and result[0].finishes == line
    }
  }

  in_order = finishes.sorted_by(finish => {
    direction = finish.direction
    (Int(direction), finish.at.along(direction), finish.at.along(direction.across()))
  })

  prove if end_apart(finishes) { end_apart(in_order) }
  prove if end_apart(finishes) { in_order.strictly_sorted(comes_before) }
  proof if end_apart(finishes) { sorting_joins_neighbors(in_order) }
  prove every line: List<Finish> {
    if end_apart(finishes) and is_line(line) and are_same_runs(finishes, line) { in_order == line }
  } by {
    sorting_lines_up(in_order, line)
  }

  var waves = List<Wave>()
  for index, finish in in_order {
    invariant waves.flat_map(wave => wave.finishes) == in_order[..index]
    invariant if is_line(in_order) { waves.size == min(index, 1) }
    invariant every i in 1..index {
      if end_abreast(in_order[i - 1], in_order[i]) {
        any wave in waves {
          wave.finishes.has(in_order[i - 1]) and wave.finishes.has(in_order[i])
        }
      }
    }

    if edit waves.last() is some(wave)
        and are_abreast(wave.finishes[wave.finishes.size - 1], finish) {
      wave.finishes.push(finish)
    } else {
      waves.push(Wave { finishes: [finish] })
    }
  }

  waves
}

pub fn Wave.direction(self) -> Direction { @finishes[0].direction }

pub fn Wave.height(self) -> Int { @finishes.sum(finish => finish.lift) }

// The squares that the wave rolls over: the orcas' lanes, and one more on each side.
pub fn Wave.squares(self) -> List<Square> {
  claim every square: Square {
    if @covers(square) { result.has(square) }
  }

  var squares = List<Square>()
  for ahead in 1..=reach {
    for lane in -1..=@finishes.size {
      invariant every square: Square {
        if @covers(square) and (@distance_to(square), @lane_of(square)) < (ahead, lane) {
          squares.has(square)
        }
      }

      squares.push(@finishes[0].at.step(@direction().across(), lane).step(@direction(), ahead))
    }
  }

  squares
}

// What's left of the wave on a square, after the ridges on the way there and any that's on it.
pub fn Wave.height_at(self, pack: Pack, square: Square) -> Int {
  claim result == @crest(pack, square)

  direction = @direction()
  origin = @finishes[0].at
  ahead = square.along(direction) - origin.along(direction)
  lane = square.along(direction.across()) - origin.along(direction.across())
  if not (1 <= ahead <= reach and -1 <= lane <= @finishes.size) { return 0 }

  var height = @height()
  for back in 0..ahead {
    invariant height == @height() - 2 * ridges_up_to(pack, square, direction, back)

    if pack.at(square.step(direction, -back)) == :ridge { height -= ridge_shelter }
  }

  max(height, 0)
}

// Returns where the wave leaves the seal, which may be in the water or ashore.
fn Wave.slide(self, pack: Pack, seal: Square) -> Square {
  claim if pack.has_ice(seal) { result == @landing(pack, seal) }

  var at = seal
  for spent in seal_grip..@height_at(pack, seal) {
    invariant if pack.has_ice(seal) {
      pack.has_ice(at)
        and slid(pack, at, @direction(), @crest(pack, seal) - spent) == @landing(pack, seal)
    }

    next = at.step(@direction())
    is_cliff = not next.is_at_sea() and not next.is_ashore()
    if is_cliff or pack.at(next) == :ridge { break }
    at = next
    if not pack.has_ice(at) { break }
  }

  at
}

fn Wave.cracks(self, pack: Pack, square: Square) -> Bool {
  pack.at(square) == :weak and @height_at(pack, square) >= cracking_height
}

fn Wave.flattens(self, pack: Pack, square: Square) -> Bool {
  pack.at(square) == :ridge and @height_at(pack, square) + ridge_shelter >= flattening_height
}

// Says where the wave would wash the seal, or none for a splash, without touching the ice.
pub fn Wave.forecast(self, pack: Pack, seal: Square) -> Square? {
  claim if pack.has_ice(seal) { (result is none) == @sinks(pack, seal) }

  landing = @slide(pack, seal)
  is_safe = match pack.at(landing) {
    some(:weak) => not pack.weak_line(landing).any(square => @cracks(pack, square))
    some(:flat) | some(:ridge) => true
    none => landing.is_ashore()
  }

  if is_safe { landing } else { none }
}

// What a wave did. `washed` is how many squares the seal slid, and `seal` is where it ended up.
pub data Impact {
  wave: Wave,
  washed: Int,
  seal: Square,
  cracked_lines: Int = 0,
  pushed_floes: Int = 0,
  flattened_ridges: Int = 0,
}

// The wave washes the seal along, then breaks weak lines and ridges, and then pushes the pieces.
pub fn Wave.strike(self, edit pack: Pack, seal: Square) -> Impact {
  proved require pack.has_ice(seal)  // No wave strikes once the chase has ended.
  claim pack.squares.size <= (old pack).squares.size
  claim ice.loses_only_weak_ice(old pack, pack)
  claim if result.cracked_lines == 0 { pack.squares.size == (old pack).squares.size }
  claim result.wave == self

  // The ice that's lost is just the weak lines that it breaks.
  claim pack.squares.size
    == (old pack).squares.keys().count(square => not @breaks(old pack, square))
  claim @sinks(old pack, seal) == not (pack.has_ice(result.seal) or result.seal.is_ashore())

  landing = @slide(pack, seal)
  var impact = Impact { wave: self, washed: seal.distance(landing), seal: landing }
  impact.cracked_lines = @crack_lines(edit pack)
  spec cracked = pack

  // A ridge shelters what's behind it from the wave that flattens it.
  hits = @hits(pack)
  for square in @squares().filter(square => @flattens(pack, square)) {
    invariant pack.squares.keys() == cracked.squares.keys()

    pack.flatten(square)
    impact.flattened_ridges += 1
  }

  // A seal that's in the water stays where it fell, and no ice is pushed over it.
  if pack.has_ice(landing) {
    impact.pushed_floes = @push_floes(hits, edit pack, edit impact.seal)
  }

  impact
}

// Returns how many weak lines gave way.
fn Wave.crack_lines(self, edit pack: Pack) -> Int {
  claim ice.is_cracked_from(pack, old pack) and ice.loses_only_weak_ice(old pack, pack)
  claim pack.squares.size <= (old pack).squares.size
  claim pack.squares.size
    == (old pack).squares.keys().count(square => not @breaks(old pack, square))
  claim if result == 0 { identical(pack, old pack) }
  claim every square, _ in (old pack).squares { pack.has_ice(square) != @breaks(old pack, square) }

  squares = @squares()
  var cracked = 0
  for index, square in squares {
    invariant ice.is_cracked_from(pack, old pack) and ice.loses_only_weak_ice(old pack, pack)
    invariant (old pack).has_whole_lines(pack.squares.keys())
    invariant every done in squares[..index] {
      pack.at(done) != :weak or @crest(old pack, done) < 2
    }

    invariant every part: List<Square> {
      if @spares(old pack, part) {
        every kept in part { pack.at(kept) == (old pack).at(kept) }
      }
    }

    proof cracks_leave_heights(self, old pack, pack)
    if @cracks(pack, square) {
      prove every part: List<Square> {
        if @spares(old pack, part) { pack.has_whole_lines(part) and not part.has(square) }
      }

      _ = pack.crack(square)
      cracked += 1
    }
  }

  prove @spares(old pack, pack.squares.keys())
  prove every square, _ in (old pack).squares { pack.has_ice(square) != @breaks(old pack, square) }
  proof ice.count_what_is_left(pack, old pack)
  cracked
}

// A floe that the wave has hit, known by one of its squares, and how far the wave drives it.
data Hit { square: Square, distance: Int }

fn Wave.hits(self, pack: Pack) -> List<Hit> {
  squares = @squares()
  var hits = List<Hit>(), seen = Set<Square>()
  for square in squares {
    if not pack.has_ice(square) or seen.has(square) { continue }
    floe = pack.floe(square)
    seen.add_all(floe)

    var height = 0
    for part in floe { height = max(height, @height_at(pack, part)) }
    hits.push(Hit { square, distance: height - floe.size / squares_per_height })
  }

  hits
}

// Returns how many of the floes that were hit gave way.
fn Wave.push_floes(self, take hits: List<Hit>, edit pack: Pack, edit seal: Square) -> Int {
  claim every kind: ice.Ice { pack.amount(kind) == (old pack).amount(kind) }
  claim pack.squares.size == (old pack).squares.size
  claim if (old pack).has_ice(old seal) { pack.has_ice(seal) }

  var pushed = 0

  // The far floes go first, to make room for the near ones.
  for index in reverse 0..hits.size {
    for step in 0..hits[index].distance {
      raft = pack.push(hits[index].square, @direction())
      if raft.is_empty() { break }
      if step == 0 { pushed += 1 }
      seal = carried(seal, raft, @direction())
      for edit hit in hits { hit.square = carried(hit.square, raft, @direction()) }
    }
  }

  pushed
}
