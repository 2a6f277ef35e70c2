// Lays out a new sea from a seed.
import random { Rng }
import ./game { Game }
import ./geometry { Direction, Square, sea_columns, sea_rows }
import ./ice { Pack }
import ./pod { FullBreath, Orca, max_breath }

const seal_start = Square { column: 7, row: 6 }
const first_ice_column = 4  // The orcas start in the open water to the west of this.
const placing_tries = 120

// The box that a floe is cut from. `corner` is its north-west square.
data Plot { corner: Square, width: Int, height: Int }

fn Plot.at(self, east: Int, south: Int) -> Square { @corner.step(:east, east).step(:south, south) }

// Whether there's at least `gap` squares of water between the plot and all other ice.
fn Plot.is_clear(self, pack: Pack, gap: Int) -> Bool {
  for east in -gap..@width + gap {
    for south in -gap..@height + gap {
      if pack.has_ice(@at(east, south)) { return false }
    }
  }

  true
}

// Fills the plot, and rounds off most of its corners.
fn Plot.freeze(self, edit pack: Pack, edit rng: Rng) {
  for east in 0..@width {
    for south in 0..@height {
      is_corner = (east == 0 or east == @width - 1) and (south == 0 or south == @height - 1)
      if not (is_corner and rng.chance(0.8)) { pack.freeze(@at(east, south), :flat) }
    }
  }
}

// Draws a weak line right across the plot. It jogs sideways, but stays off the floe's sides.
fn Plot.weaken(self, edit pack: Pack, edit rng: Rng, direction: Direction) {
  (length, breadth) = if direction == :south { (@height, @width) } else { (@width, @height) }
  var lane = rng.between((breadth - 1) / 2, breadth / 2)
  for ahead in 0..length {
    start = @corner.step(direction, ahead)
    pack.freeze(start.step(direction.across(), lane), :weak)

    next_lane = lane + if rng.chance(0.5) { 1 } else { -1 }
    if ahead % 2 == 1 and ahead < length - 1 and 1 <= next_lane < breadth - 1 and rng.chance(0.5) {
      lane = next_lane
      pack.freeze(start.step(direction.across(), lane), :weak)
    }
  }
}

fn Plot.raise_ridges(self, edit pack: Pack, edit rng: Rng) {
  for _ in 0..@width * @height / 6 {
    square = @at(rng.below(@width), rng.below(@height))
    if pack.at(square) == :flat { pack.freeze(square, :ridge) }
  }
}

fn Plot.add_floe(self, edit pack: Pack, edit rng: Rng) {
  @freeze(edit pack, edit rng)
  if @width >= 4 { @weaken(edit pack, edit rng, :south) }
  if @height >= 5 and rng.chance(0.6) { @weaken(edit pack, edit rng, :east) }
  @raise_ridges(edit pack, edit rng)
}

fn random_plot(edit rng: Rng) -> Plot {
  width = rng.between(3, 7)
  height = rng.between(3, 5)
  corner = Square {
    column: rng.between(first_ice_column, sea_columns - width),
    row: rng.between(0, sea_rows - height),
  }

  Plot { corner, width, height }
}

// Strings floes from `start` to the shore, so that there's usually a next one to make for.
fn add_trail(edit pack: Pack, edit rng: Rng, start: Plot) {
  var last = start
  loop {
    gap = if rng.chance(0.7) { 1 } else { 2 }
    column = last.corner.column + last.width + gap
    width = min(rng.between(4, 7), sea_columns - column)
    if width < 3 { return }

    height = rng.between(4, 6)
    row = rng.between(max(last.corner.row - 2, 0), min(last.corner.row + 2, sea_rows - 4))
    last = Plot { corner: Square { column, row }, width, height: min(height, sea_rows - row) }
    last.add_floe(edit pack, edit rng)
  }
}

fn orca_in_row(row: Int, breath: FullBreath) -> Orca {
  Orca { at: Square { column: 0, row }, breath }
}

fn lay_ice(seed: u64) -> Pack {
  var rng = random.new(seed), pack = Pack.new()
  home = Plot { corner: seal_start.step(:west, 2).step(:north, 2), width: 7, height: 5 }
  home.add_floe(edit pack, edit rng)
  add_trail(edit pack, edit rng, home)

  // Narrow gaps are for the seal to leap, and wide ones give the orcas room.
  for _ in 0..placing_tries {
    plot = random_plot(edit rng)
    if plot.is_clear(pack, gap: rng.between(1, 2)) { plot.add_floe(edit pack, edit rng) }
  }

  pack
}

pub fn new_game(seed: u64, full_breath: FullBreath = max_breath) -> Game uses nothing {
  claim result.full_breath == full_breath
  claim every orca in result.pod { orca.breath == full_breath }
  claim identical(result.pack, lay_ice(seed))  // A handicap doesn't change the sea.

  orcas = [orca_in_row(3, full_breath), orca_in_row(6, full_breath), orca_in_row(9, full_breath)]
  Game.new(lay_ice(seed), orcas, seal_start, full_breath)
}
