import random
import ./plain_turns { Chase }
import ./pod { all_breathe }
import ./sketch { pack_of, pick, pod_at, square }
import ./skirmish

fn small_game() -> Game {
  Game.new(pack_of(["#"]), pod_at("c1", "d1", "e1"), square("a1"))
}

test "the seal's move can be given in steps or as a square" {
  line = each("ne", "en", "north east", "n e", "f10")
  expect parse_move(line, square("g9")) == :go(square("f10"))
}

test "a line that isn't a move is a mistake" {
  expect parse_move(each("", "up", "e 2", "z9", "é"), square("g9")) fails :not_a_move
}

test "every move of the seal's reads back" {
  from = square("g9")
  move = each(from.squares_within(seal.stride).map(to => Move.go(to)) + [Move.drift])
  expect parse_move(move_text(move, from), from) == move
}

test "orders reach the orcas in the order that they're named, and read back" {
  cases: List<(Str, Orders)> = [
    ("xyz run east 3", [:run(:east, 3), :run(:east, 3), :run(:east, 3)]),
    ("zx swim f4 g5", [:swim(square("g5")), :breathe, :swim(square("f4"))]),
    ("y run n 2,z  swim m40 , x breathe", [:breathe, :run(:north, 2), :swim(square("m40"))]),
    ("wait", [:breathe, :breathe, :breathe]),
  ]

  (line, orders) = each(cases)
  expect parse_orders(line, small_game()) == orders
  expect parse_orders(orders_text(orders), small_game()) == orders
}

test "an orca on a long run carries on, unless it's named" {
  var game = small_game()
  _ = game.move_orcas(parse_orders("xy run e 5", game))
  expect parse_orders("y breathe", game) == [:carry_on, :breathe, :breathe]
}

fn is_legal(game: Game, orders: Orders) -> Bool {
  var model = Chase.of(game)
  model.move_orcas(orders) is not none
}

test "orcas with no order finish if they can, and never spoil a line" (seed: u64) {
  var rng = random.new(seed)
  game = skirmish.draw(seed)
  for _ in 0..20 {
    // Here `carry_on` stands for no order, since `orders_text` leaves that orca out of the line.
    var given = all_breathe, one_way = all_breathe
    for index, orca in game.pod {
      swim = Order.swim(pick(edit rng, orca.at.squares_within(3).filter(at => at.is_at_sea())))
      given[index] = pick(edit rng, [Order.carry_on, :carry_on, :carry_on, :breathe, swim])
      one_way[index] = if given[index] == :carry_on and rng.chance(0.7) {
        :breathe
      } else {
        given[index]
      }
    }

    orders = parse_orders(orders_text(given), game)
    if is_legal(game, one_way) { expect is_legal(game, orders) }
    for index, order in orders {
      if order == given[index] { continue }
      var finishing = copy orders
      finishing[index] = :carry_on
      expect given[index] == :carry_on and order == :breathe and not is_legal(game, finishing)
    }
  }
}

test "a line that isn't a set of orders says what's wrong with it" {
  cases: List<(Str, Mistake)> = [
    ("", :not_an_order),
    ("x", :not_an_order),
    ("w breathe", :not_an_order),
    ("x breathe,", :not_an_order),
    ("x run e", :bad_run),
    ("x run up 3", :bad_run),
    ("x run e 99999999999999999999", :bad_run),
    ("xy swim f4", :bad_swim),
    ("x swim n4", :bad_swim),
    ("xx breathe", :named_twice),
    ("xy breathe, y run e 2", :named_twice),
  ]

  (line, mistake) = each(cases)
  expect parse_orders(line, small_game()) fails mistake
}
