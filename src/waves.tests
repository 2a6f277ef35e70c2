import random
import ./plain_waves { Damage, Sea, Swell }
import ./sketch { pack_of, pick, ragged_ice, square }

fn finish(name: Str, direction: Direction = :east, lift: Int = 1) -> Finish {
  Finish { at: square(name), direction, lift }
}

fn heights(finishes: [Finish]) -> List<Int> {
  combine(finishes).map(wave => wave.height()).sorted()
}

// An eastward wave from column 1, with an orca in each of these rows.
fn wave_from(rows: Str) -> Wave { combine(rows.char_list().map(row => finish("{row}1")))[0] }

test "orcas that finish side by side raise one wave, in whatever order they're listed" {
  expect heights([finish("c5"), finish("a5"), finish("b5")]) == [3]
  expect heights([finish("c5", :north, lift: 2), finish("c4", :north)]) == [3]
  expect heights([finish("a5"), finish("b5"), finish("d5")]) == [1, 2]
}

test "orcas that are staggered, apart, in file or at odds raise separate waves" {
  other = each(finish("b6"), finish("c5"), finish("a6"), finish("b5", :west), finish("b5", :south))
  expect heights([finish("a5"), other]) == [1, 1]
}

test "a wave covers its orcas' lanes and one on each side, as far as it reaches" {
  direction = each(Direction.all)
  wave = combine([Finish { at: square("g20"), direction, lift: 1 }])[0]
  expect wave.squares().size == 3 * 4
  for column in 10..30 {
    for row in 0..13 {
      at = Square { column, row }
      expect wave.height_at(Pack.new(), at) == if wave.squares().has(at) { 1 } else { 0 }
    }
  }
}

test "the seal slides one square less than the wave's height" {
  (rows, washed) = each(("b", 0), ("ab", 1), ("abc", 2))
  var pack = pack_of([".########", ".########", ".########"])
  impact = wave_from(rows).strike(edit pack, square("b2"))
  expect impact.washed == washed and impact.seal == square("b2").step(:east, washed)
}

test "a ridge shelters the seal from in front, and stops it from behind" {
  (row, washed) = each((".^###", 0), (".#^##", 0), (".###^", 1), ("^####", 2))
  var pack = pack_of([row])
  expect wave_from("abc").strike(edit pack, square("a3")).washed == washed
}

test "the seal falls into the first water that it slides to" {
  var pack = pack_of([".##.##"])
  expect wave_from("abc").strike(edit pack, square("a3")).seal == square("a4")
  expect not pack.has_ice(square("a4"))
}

test "a lone orca's wave can't crack the ice, and a pair's cracks it beyond the wave" {
  rows = [".###:###", ".###:###", ".###:###", ".###:###", ".###:###", ".###:###"]
  var pack = pack_of(rows)
  expect wave_from("a").strike(edit pack, square("f5")).cracked_lines == 0
  expect pack.squares == pack_of(rows).squares

  impact = wave_from("ab").strike(edit pack, square("f5"))
  expect impact.cracked_lines == 1 and not pack.has_ice(impact.seal)
}

test "small fragments go farther than large ones, and the seal rides along" {
  var pack = pack_of([".##:#", ".##:#", ".##:.", ".....", ".#..."])
  impact = wave_from("ab").strike(edit pack, square("a2"))
  expect pack.squares == pack_of(["..##..#", "..##..#", "..##...", ".......", ".#....."]).squares
  expect impact.seal == square("a4") and impact.pushed_floes == 2
}

type Small = Int where 0 <= it < 6

test "a forecast agrees with the wave itself" (drawn: List<(Small, Small, ice.Ice)>, row: Small) {
  var pack = pack_of([".####", ".##:#", ".##:#", ".##:#", ".####", ".#.##"])
  for (east, south, kind) in drawn { pack.freeze(Square { column: east + 1, row: south }, kind) }
  wave = wave_from(each("c", "bc", "bcd"))
  seal = Square { column: 1, row }
  forecast = wave.forecast(pack, seal)
  impact = wave.strike(edit pack, seal)
  expect pack.has_ice(impact.seal) == (forecast is not none)
  if forecast is some(landing) { expect impact.washed == seal.distance(landing) }
}

test "a wave of three flattens the first ridge in each lane, and a smaller one doesn't" {
  rows = [".^#^#####", ".#^######", ".########"]
  var pack = pack_of(rows)
  expect wave_from("ab").strike(edit pack, square("a3")).flattened_ridges == 0

  impact = wave_from("abc").strike(edit pack, square("a3"))
  expect impact.washed == 0 and impact.flattened_ridges == 2
  expect pack.squares == pack_of([".##^#####", ".########", ".########"]).squares
}

// One to three runs abreast, each short or long, often near a cliff or the shore.
fn draw_line(edit rng: random.Rng) -> List<Finish> {
  direction = pick(edit rng, Direction.all)
  column = pick(edit rng, [0, 15, 31]) + rng.below(7)
  first = Square { column, row: rng.below(11) }
  List.filled_by(rng.between(1, 3), lane => {
    Finish { at: first.step(direction.across(), lane), direction, lift: rng.between(1, 2) }
  })
}

test "a wave does to the ice and the seal what the plain model's does" (seed: u64) {
  var rng = random.new(seed)
  for _ in 0..20 {
    line = draw_line(edit rng)
    Finish { at, direction, .. } = line[0]
    seal = at.step(direction, rng.between(0, 5)).step(direction.across(), rng.between(-2, 4))
    if not seal.is_at_sea() { continue }

    var pack = ragged_ice(edit rng, seal)
    var model = Sea { ice: pack.squares, seal }
    swell = Swell { direction, orcas: line.map(run => run.at), height: line.sum(run => run.lift) }
    impact = combine(line)[0].strike(edit pack, seal)
    Impact { washed, cracked_lines, flattened_ridges, pushed_floes, .. } = impact
    expect Damage { washed, cracked_lines, flattened_ridges, pushed_floes } == model.strike(swell)
    expect Sea { ice: pack.squares, seal: impact.seal } == model
  }
}
