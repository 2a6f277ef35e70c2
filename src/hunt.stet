// The computer as the orcas. It tries each wave and line-up against all the seal's replies.
import random
import ./game { Ending, Game }
import ./geometry { Direction, Square }
import ./pod { Order, Orders, all_breathe, pod_size, run_speed, shortest_run, swim_range }
import ./routes { Routes }
import ./seal
import ./threats { Threats, exposure, threats_tell_danger }
import ./waves

// Each way to give the orcas their places in a line.
const seatings: [[Int; pod_size]; 6] = [
  [0, 1, 2],
  [0, 2, 1],
  [1, 0, 2],
  [1, 2, 0],
  [2, 0, 1],
  [2, 1, 0],
]

// What the orcas value, where 10 is one more turn between the seal and the shore.
const turn_value = 10

// The outcomes that outweigh all the other points. A splash itself is above any: see `Value`.
const cornered_value = 5_000  // The seal has no safe square to go to.
const shore_in_reach_value = -10_000
const washed_ashore_value = -20_000

// The seal's next move.
const closed_square_value = 3  // For each square that the seal can't safely go to.
const exposure_value = 3       // For each side on which the square that it goes to is exposed.
const threat_value = 3         // For each 1 of the height with which a wave could hit it there.

// This turn's waves.
const crack_value = 12     // For each weak line that cracks, or ridge that's flattened.
const wave_value = 4       // For each 1 of the height with which a wave hits the seal.
const patience_rounds = 2  // `wave_value` rises by 1 whenever this many rounds go by.

// The pod.
const breath_value = 1
const close_enough = 5      // In steps from where an orca is wanted.
const straggling_cost = 2   // For each step beyond that.
const spread_per_point = 4  // This many steps from an orca to the other two, in all, cost 1.

const whim = 4  // A little noise keeps the two sides from repeating a standoff.

// An orca that's already in its place takes the chance to breathe.
fn go_to(orca: pod.Orca, place: Square) -> Order {
  if orca.at == place { :breathe } else { :swim(place) }
}

// Orders that put the orcas side by side at these places, if they can get there ready to run.
fn line_ups_at(game: Game, places: [Square]) -> List<Orders> {
  var found = List<Orders>()
  for seating in seatings {
    var orders = all_breathe, is_ready = true
    for index, orca in game.pod {
      place = places.get(seating[index]) else continue
      orders[index] = go_to(orca, place)
      has_breath = orca.at == place or orca.breath >= shortest_run
      if not has_breath or orca.at.distance(place) > swim_range { is_ready = false }
    }

    if is_ready { found.push(orders) }
  }

  // Of those, it keeps the one that refills the most breath.
  best = found.max_by(orders => breath_gained(game, orders)) else return []
  [best]
}

fn breath_gained(game: Game, orders: Orders) -> Int {
  var total = 0
  for index, orca in game.pod {
    if orders[index] == :breathe { total += game.full_breath - orca.breath }
  }

  total
}

// Lines of two or three orcas that face the seal or its way ahead, and have room for a run.
fn line_ups(game: Game) -> List<Orders> {
  // `lane` is the first orca's, counted from the seal's. These are the lanes from which a line of
  // three has an orca in some lane that the seal can reach in one move.
  lowest_lane = -seal.stride - (pod_size - 1)
  highest_lane = seal.stride

  var found = List<Orders>()
  for direction in Direction.all {
    across = direction.across()
    for back in shortest_run + 1..=run_speed + waves.reach + seal.stride {
      for lane in lowest_lane..=highest_lane {
        first = game.seal.step(direction, -back).step(across, lane)
        var places = List<Square>()
        for offset in 0..pod_size {
          place = first.step(across, offset)
          has_room = game.pack.is_open_water(place)
            and pod.first_blocked(game.pack, place, direction, shortest_run) is none

          if not has_room { break }
          places.push(place)
          if places.size >= 2 { found.append(line_ups_at(game, places)) }
        }
      }
    }
  }

  found
}

// Long runs that end on one line, by all the orcas that have the breath and the room for it.
fn long_runs(game: Game) -> List<Orders> {
  var by_line = Map<(Direction, Int), Orders>()
  for direction in Direction.all {
    for index, orca in game.pod {
      for length in run_speed + 1..=orca.breath {
        if orca.obstacle(:run(direction, length), game.pack) is not none { break }
        line = orca.at.step(direction, length).along(direction)
        by_line.get_or_insert((direction, line), all_breathe)[index] = :run(direction, length)
      }
    }
  }

  by_line.values()
}

// Swims toward `goal`, and keeps off the squares that other orcas are on or bound for.
fn approach(game: Game, index: Int, goal: Square, orders: Orders) -> Order {
  places = game.pod[index].at.squares_within(swim_range).filter(place => {
    game.pack.is_open_water(place)
      and not orders.has(:swim(place))
      and not game.pod.any(orca => orca.at == place)
  })

  :swim(places.min_by(place => place.distance(goal)) else return :breathe)
}

// Has the orcas with nothing to do catch up, if they're more than `slack` steps from `goal`.
fn with_followers(game: Game, take orders: Orders, goal: Square, slack: Int) -> Orders {
  for index, orca in game.pod {
    needs_air = orca.breath < min(run_speed, game.full_breath) and game.pack.is_open_water(orca.at)
    if orders[index] == :breathe and not needs_air and orca.at.distance(goal) > slack {
      orders[index] = approach(game, index, goal, orders)
    }
  }

  orders
}

fn candidates(game: Game) -> Set<Orders> {
  claim if pod.one_wave_can_sink(game.pod, game.pack, game.seal) {
    any orders in result { is_sure_win(game, orders) }
  }

  var found = Set.of([all_breathe])
  threats = Threats(game.pod, game.pack)
  proof threats_tell_danger(threats)
  prove every threat in threats.all {
    if threat.wave.sinks(game.pack, game.seal) { is_sure_win(game, threat.orders) }
  }

  plans = threats.all.map(threat => threat.orders) + long_runs(game) + line_ups(game)
  for index, orders in plans {
    invariant every done in plans[..index] { found.has(done) }

    found.add(orders)
    if orders.has(:breathe) {
      found.add(with_followers(game, orders, game.seal, close_enough))
    }
  }

  // With no line-up in reach, the pod gathers somewhere around the seal's way ahead.
  for direction in Direction.all {
    invariant every threat in threats.all { found.has(threat.orders) }

    goal = game.seal.step(:east, seal.stride).step(direction, close_enough)
    found.add(with_followers(game, all_breathe, goal, 1))
  }

  found
}

// How good things are for the orcas if the seal, which is to move, makes its best reply.
fn pressure(game: Game, routes: Routes) -> Int {
  threats = Threats(game.pod, game.pack)
  var best_reply = cornered_value, open_squares = 0
  for to in seal.destinations(game.pack, game.seal) {
    if to.is_ashore() { return shore_in_reach_value }
    if threats.can_sink(to) { continue }
    open_squares += 1

    // A wave that wouldn't sink the seal may still do harm.
    height = threats.greatest_height(to)
    value = routes.turns_from(to) * turn_value
      + exposure(game.pack, to) * exposure_value
      + height * threat_value
    best_reply = min(best_reply, value)
  }

  best_reply - open_squares * closed_square_value
}

// Orcas should have breath, and be near each other and the way ahead of the seal.
fn readiness(game: Game) -> Int {
  goal = game.seal.step(:east, seal.stride)
  game.pod.sum(orca => {
    spread = game.pod.sum(other => orca.at.distance(other.at))
    straggling = max(orca.at.distance(goal) - close_enough, 0)
    orca.breath * breath_value - straggling * straggling_cost - spread / spread_per_point
  })
}

// A splash comes before any number of points, so no change to the values can cost the orcas a win.
data Value { is_splash: Bool = false, points: Int }
Value is Ordered

spec fn is_sure_win(game: Game, orders: Orders) -> Bool {
  any wave: waves.Wave {
    pod.raises_only(game.pod, orders, game.pack, wave) and wave.sinks(game.pack, game.seal)
  }
}

// How the chase would end if these orders were played.
fn ending_after(game: Game, orders: Orders) -> Ending? {
  var after = copy game
  _ = after.move_orcas(orders) catch pod.Refusal(_) { return none }
  after.ending()
}

// Returns none if the orders are refused.
fn value(game: Game, orders: Orders, routes: Routes) -> Value? {
  claim (result is not none) == pod.are_legal(game.pod, orders, game.pack)
  claim if result?.is_splash == true { ending_after(game, orders) == :splash }
  claim if is_sure_win(game, orders) { result?.is_splash == true }
  claim result is none or pod.is_within_breath(game.pod, orders)

  var after = copy game
  impacts = after.move_orcas(orders) catch pod.Refusal(_) { return none }
  match after.ending() {
    some(:splash) => Value { is_splash: true, points: 0 }
    some(:shore) => Value { points: washed_ashore_value }
    none => {
      // Routes are slow to work out, and many waves leave the ice as it was.
      threat = if impacts.is_empty() or after.pack == game.pack {
        pressure(after, routes)
      } else {
        pressure(after, Routes.new(after.pack))
      }

      // The orcas lose patience as the rounds go by, so that they don't just hold the seal at bay.
      height = impacts.sum(impact => impact.wave.height_at(game.pack, game.seal))
      points = threat
        + readiness(after)
        + impacts.sum(impact => impact.cracked_lines + impact.flattened_ridges) * crack_value
        + height * (wave_value + game.round / patience_rounds)

      Value { points }
    }
  }
}

pub fn plan(game: Game) -> Orders {
  require game.ending() is none and game.to_move == :orcas
  claim pod.is_within_breath(game.pod, result)
  claim pod.are_legal(game.pod, result, game.pack)
  claim if pod.one_wave_can_sink(game.pod, game.pack, game.seal) {
    ending_after(game, result) == :splash
  }

  routes = Routes.new(game.pack)
  var rng = random.new(game.round)
  var best = all_breathe, highest = Value { points: Int.min_value() }
  choices = candidates(game)
  for orders in choices {
    invariant if highest.is_splash { ending_after(game, best) == :splash }
    invariant highest.is_splash
      or every tried in choices { _rest.has(tried) or not is_sure_win(game, tried) }

    var score = value(game, orders, routes) else continue
    score.points += rng.below(whim)
    if score > highest {
      best = orders
      highest = score
    }
  }

  best
}
