// Lets tests set up a position. In a sketch of the ice, # is flat, : is weak, ^ is a ridge, and
// anything else is water.
import random { Rng }
import ./game { Game }
import ./geometry { Square, parse_square }
import ./ice { Ice, Pack }
import ./pod { FullBreath, Orca, Pod }

pub fn square(name: Str) -> Square { parse_square(name) else panic("not a square: {name}") }

// The sketch's first character is in row a, at `first_column`, which counts from 1.
pub fn pack_of(rows: [Str], first_column: Int = 1) -> Pack {
  var pack = Pack.new()
  for row, line in rows {
    for offset, symbol in line.bytes {
      at = Square { column: first_column - 1 + offset, row }
      match symbol {
        '#' => pack.freeze(at, :flat)
        ':' => pack.freeze(at, :weak)
        '^' => pack.freeze(at, :ridge)
        else => {}
      }
    }
  }

  pack
}

pub fn floe_count(pack: Pack) -> Int {
  var seen = Set<Square>(), count = 0
  for at, _ in pack.squares {
    if not seen.has(at) {
      seen.add_all(pack.floe(at))
      count += 1
    }
  }

  count
}

pub fn pod_at(x: Str, y: Str, z: Str) -> Pod {
  [Orca { at: square(x) }, Orca { at: square(y) }, Orca { at: square(z) }]
}

pub fn seal_to_move(
  take pack: Pack,
  orcas: Pod,
  seal_at: Square,
  round: Int = 1,
  full_breath: FullBreath = 6,
) -> Game {
  game.skip_to_seal(Game.new(pack, orcas, seal_at, full_breath), round)
}

pub fn pick<T: Copy>(edit rng: Rng, items: [T]) -> T { rng.choice(items) else panic("no choice") }

// Random ice under the seal and around it, from a few scraps to a nearly solid sheet.
pub fn ragged_ice(edit rng: Rng, seal_at: Square) -> Pack {
  var pack = Pack.new()
  thickness = pick(edit rng, [0.0, 0.1, 0.3, 0.8])
  for at in seal_at.squares_within(12) {
    is_ice = at == seal_at or rng.chance(if at.distance(seal_at) <= 2 { 0.7 } else { thickness })
    if is_ice and at.is_at_sea() {
      pack.freeze(at, pick(edit rng, [Ice.flat, :flat, :flat, :weak, :weak, :ridge]))
    }
  }

  pack
}
