// The rules of waves, as the claims state them. The numbers are written out, so that a change to
// one of the constants has to be made here too.
part of waves

spec fn are_side_by_side(left: Square, right: Square, heading: Direction) -> Bool {
  if heading is :east | :west {
    right.column == left.column and right.row == left.row + 1
  } else {
    right.row == left.row and right.column == left.column + 1
  }
}

pub spec fn end_abreast(left: Finish, right: Finish) -> Bool {
  left.direction == right.direction and are_side_by_side(left.at, right.at, left.direction)
}

pub spec fn is_line(runs: [Finish]) -> Bool {
  runs.size > 0 and every i in 1..runs.size { end_abreast(runs[i - 1], runs[i]) }
}

pub spec fn are_same_runs(one: [Finish], other: [Finish]) -> Bool {
  every run: Finish { one.has(run) == other.has(run) }
}

// Each run is in exactly one of the waves, and two that ended side by side are in the same one.
pub spec fn are_raised_by(waves: [Wave], runs: [Finish]) -> Bool {
  is_permutation(waves.flat_map(wave => wave.finishes), runs) and every left in runs {
    every right in runs {
      if end_abreast(left, right) {
        any wave in waves { wave.finishes.has(left) and wave.finishes.has(right) }
      }
    }
  }
}

pub spec fn end_apart(runs: [Finish]) -> Bool {
  every j in 0..runs.size {
    every i in 0..j { runs[i].at != runs[j].at }
  }
}

// The direction, how far that way the square lies, and its lane.
spec fn place(square: Square, direction: Direction) -> (Int, Int, Int) {
  Square { column, row } = square
  match direction {
    :north => (0, -row, column)
    :east => (1, column, row)
    :south => (2, row, column)
    :west => (3, -column, row)
  }
}

spec fn comes_before(one: Finish, other: Finish) -> Bool {
  place(one.at, one.direction) < place(other.at, other.direction)
}

pub proof fn lanes_in_order(line: [Finish]) {
  require is_line(line)
  claim every lane, run in line {
    run.direction == line[0].direction
      and lies_ahead(run.at, line[0].at, run.direction.across(), lane)
  }

  claim end_apart(line)
}

proof fn sorting_lines_up(sorted: [Finish], line: [Finish]) {
  require sorted.strictly_sorted(comes_before), is_line(line), are_same_runs(sorted, line)
  claim sorted == line

  same_members_sorted(sorted, line, comes_before)
}

proof fn sorting_joins_neighbors(sorted: [Finish]) {
  require sorted.strictly_sorted(comes_before)
  claim every i, left in sorted {
    every j, right in sorted {
      if end_abreast(left, right) { j == i + 1 }
    }
  }
}

spec fn Wave.distance_to(self, square: Square) -> Int {
  place(square, @direction()).1 - place(@finishes[0].at, @direction()).1
}

spec fn Wave.lane_of(self, square: Square) -> Int {
  place(square, @direction()).2 - place(@finishes[0].at, @direction()).2
}

spec fn Wave.covers(self, square: Square) -> Bool {
  1 <= @distance_to(square) <= 4 and -1 <= @lane_of(square) <= @finishes.size
}

// Each ridge takes 2 off the height.
spec fn Wave.crest(self, pack: Pack, square: Square) -> Int {
  if not @covers(square) { return 0 }
  ridges = ridges_up_to(pack, square, @direction(), @distance_to(square))
  max(@finishes.sum(run => run.lift) - 2 * ridges, 0)
}

spec fn ridges_up_to(pack: Pack, last: Square, direction: Direction, count: Int) -> Int {
  if count <= 0 { return 0 }
  is_ridge = square_ahead(last, direction, 1 - count) is some(first) and pack.at(first) == :ridge
  Int(is_ridge) + ridges_up_to(pack, last, direction, count - 1)
}

// The seal slides until it's off the ice, or a cliff or a ridge stops it.
spec fn slid(pack: Pack, from: Square, direction: Direction, count: Int) -> Square {
  if count <= 0 or not pack.has_ice(from) { return from }
  next = from.step(direction)
  is_stopped = next.column < 0 or not (0 <= next.row < geometry.sea_rows) or pack.at(next) == :ridge
  if is_stopped { from } else { slid(pack, next, direction, count - 1) }
}

spec fn Wave.landing(self, pack: Pack, seal: Square) -> Square {
  slid(pack, seal, @direction(), @crest(pack, seal) - 1)
}

// `part` is made of whole weak lines, and the wave is too low to crack any of them.
spec fn Wave.spares(self, pack: Pack, part: [Square]) -> Bool {
  pack.has_whole_lines(part)
    and every square in part { pack.at(square) != :weak or @crest(pack, square) < 2 }
}

// The square is on a weak line that the wave reaches somewhere with a height of 2.
spec fn Wave.breaks(self, pack: Pack, square: Square) -> Bool {
  pack.at(square) == :weak
    and not any part: List<Square> { part.has(square) and @spares(pack, part) }
}

pub spec fn Wave.sinks(self, pack: Pack, seal: Square) -> Bool {
  landing = @landing(pack, seal)
  if pack.has_ice(landing) { @breaks(pack, landing) } else { not landing.is_ashore() }
}

proof fn cracks_leave_heights(wave: Wave, before: Pack, after: Pack) {
  require ice.is_cracked_from(after, before)
  claim every square: Square { wave.crest(after, square) == wave.crest(before, square) }
}
