// The computer as the seal. It weighs each move against every wave that could come next.
import ./game { Game }
import ./geometry { sea_columns }
import ./pod
import ./routes { Routes }
import ./seal { Move }
import ./threats { Threats, exposure }

// What the seal minds, where 10 is one more turn on the way to the shore.
const turn_cost = 10
const exposure_cost = 2

// Danger comes before any number of points, so no change to the costs can lead the seal into it.
data Cost { is_thawed: Bool = false, splashes: Size = 0, points: Int = 0 }
Cost is Ordered

pub spec fn is_safe_move(game: Game, move: Move) -> Bool {
  game.after_move(move) is some(after)
    and after.ending() != :splash
    and not pod.one_wave_can_sink(after.pod, after.pack, after.seal)
}

fn Cost.is_safe(self) -> Bool { not @is_thawed and @splashes == 0 }

fn move_cost(game: Game, move: Move, routes: Routes) -> Cost? {
  claim (result is some(cost) and cost.is_safe()) == is_safe_move(game, move)
  claim (result is none) == (game.after_move(move) is none)

  after = try game.after_move(move)
  if after.ending() is some(ending) { return Cost { is_thawed: ending == :splash } }

  // A drift counts as progress even if it ends in a jam, or the seal would never make it.
  turns = if move == :drift {
    min(sea_columns - after.seal.column, routes.turns_from(game.seal))
  } else {
    routes.turns_from(after.seal)
  }

  Cost {
    splashes: Threats(after.pod, after.pack).count_sinking(after.seal),
    points: turns * turn_cost + exposure(after.pack, after.seal) * exposure_cost,
  }
}

pub fn plan(game: Game) -> Move {
  require game.ending() is none and game.to_move == :seal
  claim game.after_move(result) is not none
  claim every move: Move {
    if is_safe_move(game, move) { is_safe_move(game, result) }
  }

  routes = Routes.new(game.pack)
  moves = [Move.drift] + game.seal.squares_within(seal.stride).map(to => Move.go(to))
  prove every move: Move {
    if game.after_move(move) is not none { moves.has(move) }
  }

  var best = Move.go(game.seal), lowest = Cost { is_thawed: true, points: Int.max_value() }
  for index, move in moves {
    invariant best == :go(game.seal) or game.after_move(best) is not none
    invariant if lowest.is_safe() {
      is_safe_move(game, best)
    } else {
      every tried in moves[..index] { not is_safe_move(game, tried) }
    }

    if move_cost(game, move, routes) is some(price) and price < lowest {
      best = move
      lowest = price
    }
  }

  best
}

// Whether the seal has a move that's safe from one wave and the thaw.
pub fn has_safe_move(game: Game) -> Bool {
  require game.ending() is none and game.to_move == :seal
  claim result == any move: Move { is_safe_move(game, move) }

  move_cost(game, plan(game), Routes.new(game.pack)) is some(cost) and cost.is_safe()
}
