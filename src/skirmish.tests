// Lets tests draw close fights and orders for them, and find out by playing whether one wave can
// sink the seal. The search plays on the plain model, and uses neither the game's rules nor its
// looking ahead.
import random { Rng }
import ./game { Game }
import ./geometry { Direction, Square }
import ./plain_turns { Chase, Deed, swells_of }
import ./plain_waves { Swell }
import ./pod { Orca, Order, Orders }
import ./seal { Move }
import ./sketch { pick, ragged_ice, seal_to_move }

// Three swims stand for all swims. A swimmer matters only for the square that it takes, and the
// others can't take more than two.
fn choices(chase: Chase, orca: Orca) -> List<Deed> {
  var orders: List<Order> = [:breathe, :carry_on], swims = List<Deed>()
  for direction in Direction.all {
    for length in 2..=6 { orders.push(:run(direction, length)) }
  }

  for column in orca.at.column - 5..=orca.at.column + 5 {
    for row in orca.at.row - 5..=orca.at.row + 5 {
      if chase.deed(orca, :swim(Square { column, row })) is some(swim) { swims.push(swim) }
    }
  }

  orders.filter_map(order => chase.deed(orca, order)) + swims.first_items(3)
}

// Each wave that can be the only one in the orcas' turn.
pub fn single_waves(chase: Chase) -> Set<Swell> {
  [xs, ys, zs] = chase.pod.map(orca => choices(chase, orca)) else panic("a pod has three orcas")
  var found = Set<Swell>()
  for x in xs {
    for y in ys {
      for z in zs {
        if swells_of([x, y, z]) is some([swell]) { found.add(swell) }
      }
    }
  }

  found
}

pub fn one_wave_sinks(chase: Chase) -> Bool {
  chase.ending() is none and single_waves(chase).any(swell => {
    var trial = copy chase
    _ = trial.sea.strike(swell)
    trial.ending() == :splash
  })
}

// Whether the seal could make the move, and then be sunk by one wave.
fn is_deadly(game: Game, move: Move) -> Bool {
  Chase.of(game).after(move) is some(after) and one_wave_sinks(after)
}

pub fn deadly_squares(game: Game) -> List<Square> {
  Chase.of(game).reach().filter(to => is_deadly(game, :go(to)))
}

pub fn deadly_moves(game: Game) -> List<Move> {
  moves = Chase.of(game).reach().map(to => Move.go(to)) + [Move.drift]
  moves.filter(move => is_deadly(game, move))
}

// The seal is to move. The orcas huddle within a run and a wave of it, with ragged ice round both.
pub fn draw(seed: u64) -> Game {
  var rng = random.new(seed)
  seal_at = Square { column: pick(edit rng, [2, 9, 20, 38]), row: rng.between(1, 11) }
  heading = pick(edit rng, Direction.all)
  huddle = seal_at.step(heading, -rng.between(4, 7))
  places_by_distance = huddle.squares_within(9).sorted_by(at => at.distance(huddle))
  var places = copy places_by_distance.filter(at => at.is_at_sea()).first_items(9)

  pack = ragged_ice(edit rng, seal_at)
  rng.shuffle(edit places)
  var orcas = [Orca { at: places[0] }, Orca { at: places[1] }, Orca { at: places[2] }]

  // Half of the fights have a handicap.
  full_breath = if rng.chance(0.5) { rng.between(2, 5) } else { 6 }
  for edit orca in orcas {
    orca.breath = rng.between(2, full_breath)
    if rng.chance(0.4) {
      orca.long_run = pod.LongRun { direction: heading, squares_left: rng.between(1, 3) }
    }
  }

  // In half of the fights, the thaw is about to reach the seal or the ice beside it.
  thaw_rounds = (seal_at.column + rng.between(0, 2)) / game.thaw_speed
  round = pick(edit rng, [1, game.thaw_round - 1 + thaw_rounds])
  seal_to_move(pack, orcas, seal_at, round, full_breath)
}

// Mostly runs that end level with `goal`, so that waves often combine. Some of them are illegal.
fn draw_order(edit rng: Rng, orca: Orca, heading: Direction, goal: Square) -> Order {
  if orca.long_run is not none and rng.chance(0.7) { return :carry_on }
  match rng.below(12) {
    0..=1 => :breathe
    2 => :swim(pick(edit rng, orca.at.squares_within(6)))
    3 => :carry_on
    4..=6 => :run(pick(edit rng, Direction.all), rng.between(1, 7))
    else => :run(heading, goal.along(heading) - orca.at.along(heading))
  }
}

pub fn draw_orders(edit rng: Rng, game: Game) -> Orders {
  leader = pick(edit rng, game.pod).at
  heading = Direction.all.max_by(way => game.seal.along(way) - leader.along(way))
    else panic("there are four directions")

  goal = leader.step(heading, rng.between(2, 3))
  var orders = pod.all_breathe
  for index, orca in game.pod { orders[index] = draw_order(edit rng, orca, heading, goal) }
  orders
}
