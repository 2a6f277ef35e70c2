// Reads and writes the lines in which players give their moves. Lines are in lower case by now.
import ./game { Game, Turn }
import ./geometry { Direction, Square, parse_square }
import ./pod { Order, Orders, names, pod_size }
import ./seal { Move }

pub table Mistake | message: Str {
  not_a_move      | "Give the seal one or two steps such as e or ne, a square such as g9, stay or drift."
  not_an_order    | "Name the orcas and what they do, as in: xy run e 3, z swim f4."
  bad_run         | "A run needs a direction and a length, as in: xyz run e 3."
  bad_swim        | "A swim needs one square of the sea for each orca, as in: xy swim f4 g4."
  named_twice     | "Each orca takes only one order in a turn."
}

fn initial(direction: Direction) -> Str { direction.name[..1] }

fn parse_direction(word: Str) -> Direction? {
  try Direction.all.first_where(direction => word == direction.name or word == initial(direction))
}

// A word is a direction's name, or initials such as "ne".
fn parse_steps(word: Str) -> List<Direction> {
  if parse_direction(word) is some(direction) { return [direction] }
  word.char_list().map(letter => parse_direction("{letter}") else fail Mistake.not_a_move)
}

pub fn parse_move(line: Str, from: Square) -> Move {
  if line == "stay" or line == "wait" { return :go(from) }
  if line == "drift" { return :drift }
  if parse_square(line) is some(square) { return :go(square) }

  var steps = List<Direction>()
  for word in line.words() { steps.append(parse_steps(word)) }
  if steps.is_empty() { fail Mistake.not_a_move }
  if steps.size > seal.stride { fail seal.Refusal.too_far }

  var to = from
  for direction in steps { to = to.step(direction) }
  :go(to)
}

pub fn move_text(move: Move, from: Square) -> Text {
  :go(to) = move else return "drift"
  if to == from { return "stay" }

  var text = ""
  for direction in [Direction.north, Direction.south, Direction.east, Direction.west] {
    text.add(initial(direction).repeat(max(to.along(direction) - from.along(direction), 0)))
  }

  text
}

pub fn parse_orca(letter: Char) -> Int? { names.find_where(name => name.lower_ascii() == letter) }

fn parse_orcas(word: Str) -> List<Int> {
  word.char_list().map(letter => parse_orca(letter) else fail Mistake.not_an_order)
}

// Returns an order for each of the `count` orcas that were named before these words.
fn parse_action(words: [Str], count: Size) -> List<Order> {
  match words {
    ["breathe"] => List.filled(count, Order.breathe)
    ["run", heading, number] => {
      direction = parse_direction(heading) else fail Mistake.bad_run
      length = number.to_int() else fail Mistake.bad_run
      List.filled(count, Order.run(direction, length))
    }
    ["run", ..] => fail Mistake.bad_run
    ["swim", ..] => {
      if words.size - 1 != count { fail Mistake.bad_swim }
      words[1..].map(word => Order.swim(parse_square(word) else fail Mistake.bad_swim))
    }
    else => fail Mistake.not_an_order
  }
}

// A line holds the whole pod's turn. An orca that isn't named gets its default order.
pub fn parse_orders(line: Str, game: Game) -> Orders {
  claim if line == "wait" { succeeds and pod.are_legal(game.pod, result, game.pack) }

  var given: [Order?; pod_size] = [none, none, none]
  if line == "wait" { return pod.with_defaults(game.pod, given, game.pack) }

  for clause in line.split(',') {
    words = clause.words().list()
    orcas = parse_orcas(words.first() else fail Mistake.not_an_order)
    for position, order in parse_action(words[1..], orcas.size) {
      orca = orcas[position]
      if given[orca] is not none { fail Mistake.named_twice }
      given[orca] = order
    }
  }

  pod.with_defaults(game.pod, given, game.pack)
}

pub fn orders_text(orders: Orders) -> Text {
  // Orcas with the same action share a clause, and swimmers add their squares to it.
  var clauses = Map<Text, (Text, Text)>()
  for index, order in orders {
    action = match order {
      :breathe => "breathe"
      :swim(_) => "swim"
      :run(direction, length) => "run {initial(direction)} {length}"
      :carry_on => continue
    }

    edit clause = clauses.get_or_insert(action, ("", ""))
    clause.0.push_char(names[index].lower_ascii())
    if order is :swim(to) { clause.1.add(" {to.name()}") }
  }

  if clauses.is_empty() { return "wait" }
  clauses.map((action, (orcas, squares)) => "{orcas} {action}{squares}").join(", ")
}

// Reads a turn for the side that's to move.
pub fn parse_turn(line: Str, game: Game) -> Turn {
  match game.to_move {
    :orcas => :orcas(parse_orders(line, game))
    :seal => :seal(parse_move(line, game.seal))
  }
}

pub fn turn_text(turn: Turn, before: Game) -> Text {
  match turn {
    :orcas(orders) => orders_text(orders)
    :seal(move) => move_text(move, before.seal)
  }
}
