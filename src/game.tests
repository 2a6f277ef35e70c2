import random
import ./plain_turns { Chase }
import ./plain_waves { Damage, Swell }
import ./sketch { pack_of, pick, pod_at, seal_to_move, square }
import ./skirmish

// Only this file may set whose turn it is. Tests get such a position from `sketch.seal_to_move`.
pub fn skip_to_seal(take start: Game, round: Int) -> Game {
  require 1 <= round <= 50

  Game { ..start, to_move: :seal, round }
}

test "the seal can stay, crawl, climb a ridge or leap a square of water, even over an orca" {
  var game = seal_to_move(pack_of(["#.##^#", ".#.#.."]), pod_at("a2", "m2", "m3"), square("a3"))
  to = square(each("a3", "a4", "a5", "b4", "a1", "b2"))
  game.move_seal(:go(to))
  expect game.seal == to and game.to_move == :orcas and game.round == 2
}

test "the seal can't go far, into the water or over a ridge" {
  cases: List<(Str, seal.Refusal)> = [("a6", :too_far), ("b3", :no_footing), ("a5", :ridge_in_way)]

  (to, reason) = each(cases)
  var game = seal_to_move(pack_of(["#.#^##"]), pod_at("m1", "m2", "m3"), square("a3"))
  before = copy game
  expect game.move_seal(:go(square(to))) fails reason
  expect game == before
}

test "a drifting floe carries the seal, until it meets the shore" {
  var game = seal_to_move(pack_of(["#:"], 38), pod_at("m1", "m2", "m3"), square("a38"))
  game.move_seal(:drift)
  expect game.seal == square("a39") and game.pack.at(square("a40")) == :weak

  _ = game.move_orcas([:breathe, :breathe, :breathe])
  expect game.move_seal(:drift) fails seal.Refusal.floe_stuck
  game.move_seal(:go(Square { column: 40, row: 0 }))
  expect game.ending() == :shore
}

test "three orcas abreast wash the seal off a floe that one can't" {
  start = Game.new(pack_of(["", "....##", ""]), pod_at("a1", "b1", "c1"), square("b5"))
  var together = copy start, alone = copy start
  _ = together.move_orcas([:run(:east, 3), :run(:east, 3), :run(:east, 3)])
  _ = alone.move_orcas([:breathe, :run(:east, 3), :breathe])
  expect together.ending() == :splash and alone.ending() is none
}

test "a wave can wash the seal ashore" {
  var game = Game.new(pack_of(["##"], 39), pod_at("a35", "b35", "c35"), square("a39"))
  _ = game.move_orcas([:run(:east, 3), :run(:east, 3), :run(:east, 3)])
  expect game.ending() == :shore
}

test "a later wave doesn't push ice under a seal that has splashed" {
  var game = Game.new(pack_of(["", "...##.#"]), pod_at("a1", "b1", "b10"), square("b5"))
  impacts = game.move_orcas([:run(:east, 2), :run(:east, 2), :run(:west, 2)])
  expect impacts.size == 1 and game.seal == square("b6") and game.ending() == :splash
}

test "no wave strikes after one has washed the seal ashore" {
  var game = Game.new(pack_of(["#"], 40), pod_at("a36", "b36", "m20"), square("a40"))
  impacts = game.move_orcas([:run(:east, 3), :run(:east, 3), :run(:west, 2)])
  expect impacts.size == 1 and game.ending() == :shore
}

test "from round 31, the thaw takes two columns a round, and a seal that lingers" {
  var game = Game.new(pack_of(["######"]), pod_at("m1", "m2", "m3"), square("a4"))
  while game.ending() is none {
    expect game.pack.squares.size == if game.round <= 31 { 6 } else { 4 }
    _ = game.move_orcas([:breathe, :breathe, :breathe])
    game.move_seal(:go(game.seal))
  }

  expect game.ending() == :splash and game.round == 32
}

fn in_plain_terms(impact: Impact) -> (Swell, Damage) {
  Impact { wave, washed, cracked_lines, flattened_ridges, pushed_floes, .. } = impact
  orcas = wave.finishes.map(finish => finish.at)
  swell = Swell { direction: wave.direction(), orcas, height: wave.height() }
  (swell, Damage { washed, cracked_lines, flattened_ridges, pushed_floes })
}

test "each turn of a fight is played or refused as in the plain model" (seed: u64) {
  var rng = random.new(seed), game = skirmish.draw(seed)
  var model = Chase.of(game)
  for _ in 0..300 {
    if game.ending() is not none { break }
    if game.to_move == :orcas {
      orders = skirmish.draw_orders(edit rng, game)
      if model.move_orcas(orders) is some(struck) {
        expect game.move_orcas(orders).map(in_plain_terms) == struck
      } else {
        expect game.move_orcas(orders) fails
      }
    } else {
      to = pick(edit rng, game.seal.squares_within(3))
      move: seal.Move = if rng.chance(0.1) { :drift } else { :go(to) }
      if model.after(move) is some(next) {
        game.move_seal(move)
        model = next
      } else {
        expect game.move_seal(move) fails
      }
    }

    expect Chase.of(game) == model and game.ending() == model.ending()
  }
}
