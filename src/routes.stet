// How far off safety is, for both computer players to weigh.
import ./geometry { Square, sea_columns }
import ./ice { Pack }
import ./seal

// About how many turns an undisturbed seal needs to reach the shore from each square of ice.
pub type Routes { turns: Map<Square, Int> }

pub fn Routes.new(pack: Pack) -> Routes {
  // The seal can step ashore from the last columns, or drift there if its floe isn't jammed.
  var turns = Map<Square, Int>(), seen = Set<Square>()
  for start, _ in pack.squares {
    if seen.has(start) { continue }
    floe = pack.floe(start)
    seen.add_all(floe)
    can_drift = not pack.is_jammed(start, :east)
    for square in floe {
      columns_left = sea_columns - square.column
      if can_drift or columns_left == 1 { turns[square] = columns_left }
    }
  }

  // The seal's moves can all be made in reverse, so this works back from the squares above.
  var waiting = Deque<Square>()
  for square in turns.keys().sorted_by(square => turns[square]) { waiting.push_back(square) }
  while waiting.pop_front() is some(square) {
    through = turns[square] + 1
    for from in seal.destinations(pack, square) {
      is_shorter = turns.get(from).map(known => through < known) else true
      if is_shorter and pack.has_ice(from) {
        turns[from] = through
        waiting.push_back(from)
      }
    }
  }

  Routes { turns }
}

// A floe is only ever jammed by ice that leads to the shore, so every square of ice has a route.
pub fn Routes.turns_from(self, square: Square) -> Int {
  if square.is_ashore() { 0 } else { @turns[square] }
}
