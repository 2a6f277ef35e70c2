// Where the seal can go.
import ./geometry { Square, steps_between }
import ./ice { Pack }

pub const stride = 2

// To stay still, the seal goes to the square that it's on. If it drifts, the current carries its
// floe one square toward the shore, so a seal with no floe in reach isn't stranded.
pub type Move = go(Square) | drift

pub type Refusal = too_far | no_footing | ridge_in_way | floe_stuck

pub spec fn is_in_reach(pack: Pack, from: Square, to: Square) -> Bool {
  (pack.has_ice(to) or to.is_ashore())
    and (steps_between(from, to) <= 1 or any middle: Square {
      steps_between(from, middle) == 1
        and steps_between(middle, to) == 1
        and pack.at(middle) != :ridge
    })
}

pub fn refusal(pack: Pack, from: Square, to: Square) -> Refusal? {
  claim (result is none) == is_in_reach(pack, from, to)

  distance = from.distance(to)
  if distance > stride { return :too_far }
  if not pack.has_ice(to) and not to.is_ashore() { return :no_footing }
  if distance < stride { return none }

  // The seal can pass over level ice or leap a square of water, but has to stop on a ridge.
  has_way = from.neighbors().any(middle => middle.distance(to) == 1 and pack.at(middle) != :ridge)
  if has_way { none } else { :ridge_in_way }
}

// Includes the square that the seal is on.
pub fn destinations(pack: Pack, from: Square) -> List<Square> {
  claim every to: Square { result.has(to) == is_in_reach(pack, from, to) }

  from.squares_within(stride).filter(to => refusal(pack, from, to) is none)
}
