import ./sketch { pack_of, pod_at, square }

fn small_game() -> Game {
  Game.new(pack_of(["#"]), pod_at("c1", "d1", "e1"), square("a1"))
}

test "the seal's move can be given in steps or as a square" {
  line = each("ne", "en", "north east", "n e", "f10")
  expect parse_move(line, square("g9")) == :go(square("f10"))
}

test "a line that isn't a move is a mistake" {
  expect parse_move(each("", "up", "e 2", "z9", "é"), square("g9")) fails :not_a_move
}

test "every move of the seal's reads back" {
  from = square("g9")
  move = each(from.squares_within(seal.stride).map(to => Move.go(to)) + [Move.drift])
  expect parse_move(move_text(move, from), from) == move
}

test "orders reach the orcas in the order that they're named, and read back" {
  cases: List<(Str, Orders)> = [
    ("xyz run east 3", [:run(:east, 3), :run(:east, 3), :run(:east, 3)]),
    ("zx swim f4 g5", [:swim(square("g5")), :breathe, :swim(square("f4"))]),
    ("y run n 2,z  swim m40 , x breathe", [:breathe, :run(:north, 2), :swim(square("m40"))]),
    ("wait", [:breathe, :breathe, :breathe]),
  ]

  (line, orders) = each(cases)
  expect parse_orders(line, small_game()) == orders
  expect parse_orders(orders_text(orders), small_game()) == orders
}

test "an orca on a long run carries on, unless it's named" {
  var game = small_game()
  _ = game.move_orcas(parse_orders("xy run e 5", game))
  expect parse_orders("y breathe", game) == [:carry_on, :breathe, :breathe]
}

test "a line that isn't a set of orders says what's wrong with it" {
  cases: List<(Str, Mistake)> = [
    ("", :not_an_order),
    ("x", :not_an_order),
    ("w breathe", :not_an_order),
    ("x breathe,", :not_an_order),
    ("x run e", :bad_run),
    ("x run up 3", :bad_run),
    ("x run e 99999999999999999999", :bad_run),
    ("xy swim f4", :bad_swim),
    ("x swim n4", :bad_swim),
    ("xx breathe", :named_twice),
    ("xy breathe, y run e 2", :named_twice),
  ]

  (line, mistake) = each(cases)
  expect parse_orders(line, small_game()) fails mistake
}
