// The computer as the seal. It weighs each move against every wave that could come next.
import ./game { Game }
import ./geometry { sea_columns }
import ./prospects { Routes, exposure, strikes }
import ./seal { Move }

// What the seal minds, where 10 is one more turn on the way to the shore.
const turn_cost = 10
const exposure_cost = 2
const splash_cost = 10_000

fn move_cost(game: Game, move: Move, routes: Routes) -> Int? {
  var after = copy game
  after.move_seal(move) catch seal.Refusal(_) { return none }
  if after.ending() is some(ending) {
    return if ending == :shore { 0 } else { 10 * splash_cost }
  }

  // A drift counts as progress even if it ends in a jam, or the seal would never make it.
  turns = if move == :drift {
    min(sea_columns - after.seal.column, routes.turns_from(game.seal))
  } else {
    routes.turns_from(after.seal)
  }

  splashes = strikes(after.pod, after.pack)
    .count(strike => strike.wave.forecast(after.pack, after.seal) is none)

  splashes * splash_cost + turns * turn_cost + exposure(after.pack, after.seal) * exposure_cost
}

pub fn plan(game: Game) -> Move {
  require game.ending() is none and game.to_move == :seal

  routes = Routes.new(game.pack)
  var best = Move.go(game.seal), lowest = Int.max_value()
  for move in [Move.drift] + game.seal.squares_within(seal.stride).map(to => Move.go(to)) {
    if move_cost(game, move, routes) is some(price) and price < lowest {
      best = move
      lowest = price
    }
  }

  best
}
