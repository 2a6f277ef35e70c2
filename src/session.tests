import ./sketch { pack_of, pod_at, square }
import ./layout

fn small_game() -> Game {
  Game.new(pack_of(["", ".....#:##"]), pod_at("a1", "b1", "c1"), square("b6"))
}

test "a wave's work is told, and a splash ends the session" {
  var session = Session.new(small_game(), :both)
  lines = session.answer("  XY run E 3, z swim f3 ")
  expect lines[0] == "X runs 3 east, Y runs 3 east and Z swims to f3."
  expect lines[1].starts_with("X and Y send a wave of height 2 east. It washes the seal 1 square")
  expect lines.last() == "SPLASH! The seal is in the water, and the orcas have won."
  expect session.is_over()
}

test "the sides take turns" {
  var session = Session.new(small_game(), :both)
  expect session.answer("wait").any(line => line.starts_with("Round 1. Seal?"))
  lines = session.answer("ee")
  expect lines[0] == "The seal shifts to b8."
  expect lines.any(line => line.starts_with("Round 2. Orcas?"))
}

test "a refused line says why, and costs nothing" {
  (line, reason) = each(
    ("x run e 3, y run e 5", "Y has no room for that run, because of ice at b6."),
    ("x run n 2", "X has no room for that run, because of the edge of the sea."),
    ("x run e 7", "X can't run 7 with a breath of 6."),
    ("x swim b1", "Two orcas would end the turn at b1."),
    ("ee", "Name the orcas and what they do, as in: xy run e 3, z swim f4."),
  )

  var session = Session.new(small_game(), :both)
  expect session.answer(line) == ["No. {reason}"]
  expect session.game == small_game()
}

test "the computer takes the side that nobody plays" {
  (players, question) = each((Players.seal, "Seal?"), (Players.orcas, "Orcas?"))
  var session = Session.new(layout.new_game(1), players)
  expect session.advance().any(line => line.starts_with("Round 1. {question}"))
  expect session.answer("wait").any(line => line.starts_with("Round 2. {question}"))
}

test "typing the hint does what auto does" {
  var session = Session.new(layout.new_game(2), :both)
  while not session.is_over() {
    var typed = copy session
    advice = typed.answer("hint")[0].trim_prefix("The computer would play: ")
    expect typed.answer(advice) == session.answer("auto")
  }
}

test "try shows the outcome, and it and the other questions leave the game alone" {
  var session = Session.new(small_game(), :both)
  expect session.answer("try xy run e 3").has("That would be a splash. Nothing has moved yet.")
  expect not session.answer(each("help", "hint", "map", "", "try nonsense")).is_empty()
  expect session.game == small_game()
}

test "any line gets an answer, and a refusal changes nothing" (line: Text, is_seal: Bool) {
  var session = Session.new(small_game(), :both)
  if is_seal { _ = session.answer("wait") }
  before = copy session.game
  lines = session.answer(line)
  expect session.is_over() or not lines.is_empty()
  if lines.any(text => text.starts_with("No. ")) { expect session.game == before }
}

test "the seal is warned of the squares where the next wave could sink it" {
  var session = Session.new(small_game(), :both)

  // At b6 the seal would survive a wave of three, but not a wave of two.
  expect session.answer("wait").has("Beware! The next wave could sink the seal at b6 and b8.")
  _ = session.answer("stay")
  expect not session.answer("xyz swim f1 g1 h1").any(line => line.starts_with("Beware!"))
}

test "a seal that's lost to the thaw is told so" {
  var session = Session.new(small_game(), :both)
  var lines = List<Text>()
  while not session.is_over() { lines = session.answer("wait") }
  expect lines[..2].join(" ") == "The seal lies still. The thaw melts the ice under it."
}
