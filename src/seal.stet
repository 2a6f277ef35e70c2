// Where the seal can go.
import ./geometry { Square }
import ./ice { Pack }
import ./pod { Orca }

pub const stride = 2

// To stay still, the seal goes to the square that it's on. If it drifts, the current carries its
// floe one square toward the shore, so a seal with no floe in reach isn't stranded.
pub type Move = go(Square) | drift

pub type Refusal = too_far | no_footing | way_blocked | floe_stuck

// The seal can pass over flat ice or leap a square of water, but has to stop on a ridge.
fn can_pass(pack: Pack, orcas: [Orca], square: Square) -> Bool {
  match pack.at(square) {
    some(ice) => ice != :ridge
    none => square.is_ashore() or (square.is_at_sea() and not orcas.any(orca => orca.at == square))
  }
}

pub fn refusal(pack: Pack, orcas: [Orca], from: Square, to: Square) -> Refusal? {
  distance = from.distance(to)
  if distance > stride { return :too_far }
  if not pack.has_ice(to) and not to.is_ashore() { return :no_footing }
  if distance < stride { return none }

  has_way =
    from.neighbors().any(middle => middle.distance(to) == 1 and can_pass(pack, orcas, middle))
  if has_way { none } else { :way_blocked }
}

// Includes the square that the seal is on.
pub fn destinations(pack: Pack, orcas: [Orca], from: Square) -> List<Square> {
  from.squares_within(stride).filter(to => refusal(pack, orcas, from, to) is none)
}
