// Lets tests draw close fights, and find out by playing them whether one wave can sink the seal.
// It uses only the rules, and nothing of how the computer looks ahead.
import random
import ./game { Game }
import ./geometry { Direction, Square }
import ./ice { Pack }
import ./pod { Orca, Order, Orders, full_breath, pod_size, swim_range }
import ./seal
import ./sketch { pick, ragged_ice }
import ./waves { Finish }

// Three swims stand for all swims and long runs. An orca that finishes no run matters only for the
// square that it takes, and the others can't take more than two.
fn choices(orca: Orca, pack: Pack) -> List<Order> {
  var orders: List<Order> = [:breathe, :carry_on]
  for direction in Direction.all { orders.extend([:run(direction, 2), :run(direction, 3)]) }

  places = orca.at.squares_within(swim_range).filter(to => pack.is_open_water(to))
  orders.append(places.first_items(pod_size).map(to => Order.swim(to)))
  orders.filter(order => orca.obstacle(order, pack) is none)
}

// Legal orders for each wave that can be the only one in the orcas' turn.
fn single_waves(game: Game) -> List<Orders> {
  [xs, ys, zs] = game.pod.map(orca => choices(orca, game.pack)) else panic("a pod has three orcas")
  var found = Map<List<Finish>, Orders>()
  for x in xs {
    for y in ys {
      for z in zs {
        var orcas = game.pod
        finishes = pod.obey(edit orcas, [x, y, z], game.pack) catch pod.Refusal(_) { continue }
        if waves.combine(finishes).size == 1 { found[finishes] = [x, y, z] }
      }
    }
  }

  found.values()
}

pub fn one_wave_sinks(game: Game) -> Bool {
  game.ending() is none and single_waves(game).any(orders => {
    var trial = copy game
    _ = trial.move_orcas(orders) catch _ { panic("the orders were legal") }
    trial.ending() == :splash
  })
}

// The game after each step, leap or stay that the seal could make.
pub fn after_each_step(game: Game) -> List<Game> {
  seal.destinations(game.pack, game.seal).map(to => {
    var after = copy game
    after.move_seal(:go(to)) catch _ { panic("the seal can go there") }
    after
  })
}

// The seal is to move. The orcas huddle within a run and a wave of it, with ragged ice round both.
pub fn draw(seed: u64) -> Game {
  var rng = random.new(seed)
  seal_at = Square { column: pick(edit rng, [2, 9, 20, 38]), row: rng.between(1, 11) }
  heading = pick(edit rng, Direction.all)
  huddle = seal_at.step(heading, -rng.between(4, 7))
  places_by_distance = huddle.squares_within(9).sorted_by(at => at.distance(huddle))
  var places = copy places_by_distance.filter(at => at.is_at_sea()).first_items(9)

  pack = ragged_ice(edit rng, seal_at)
  rng.shuffle(edit places)
  var orcas = [Orca { at: places[0] }, Orca { at: places[1] }, Orca { at: places[2] }]
  for edit orca in orcas {
    orca.breath = rng.between(2, full_breath)
    if rng.chance(0.4) {
      orca.charge = pod.Charge { direction: heading, squares_left: rng.between(1, 3) }
    }
  }

  // In half of the fights, the thaw is about to reach the seal or the ice beside it.
  thaw_rounds = (seal_at.column + rng.between(0, 2)) / game.thaw_speed
  round = pick(edit rng, [1, game.thaw_round - 1 + thaw_rounds])
  game.seal_to_move(pack, orcas, seal_at, round)
}
