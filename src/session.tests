import random
import server/scenarios { write_file }
import ./geometry { Direction }
import ./plain_turns { Chase }
import ./plain_waves
import ./program { expect_screen, with_program }
import ./sketch { pack_of, pod_at, seal_to_move, square }
import ./skirmish
import ./typing { after_typing, game_over, session_at, small_game }

// ---- Taking turns ----

test "the sides take turns" {
  var session = session_at(small_game(), :both)
  expect session.answer("wait").any(line => line.starts_with("Round 1. Seal?"))
  lines = session.answer("ee")
  expect lines[0] == "The seal shifts to b8."
  expect lines.any(line => line.starts_with("Round 2. Orcas?"))
}

test "the computer takes the side that nobody plays" {
  (players, question) = each((Players.seal, "Seal?"), (Players.orcas, "Orcas?"))
  var session = Session.new(Record.new(1), players)
  expect session.advance().any(line => line.starts_with("Round 1. {question}"))
  expect session.answer("wait").any(line => line.starts_with("Round 2. {question}"))
}

test "on level ice, steps are taken just when there are one or two, however they're spelled" (
  first: Direction,
  rest: List<Direction>,
) {
  steps = [first] + rest
  start = seal_to_move(pack_of(["#####"; 5]), pod_at("m1", "m2", "m3"), square("c3"))
  var session = session_at(start, :both), to = start.seal
  for direction in steps { to = plain_waves.ahead(to, direction) }

  words = steps.map(step => step.name)
  initials = words.map(word => word[..1])
  _ = session.answer(each(initials.join(""), initials.join(" "), words.join(" ")))
  if steps.size <= 2 {
    expect session.game().seal == to and session.game().to_move == :orcas
  } else {
    expect session.game() == start
  }
}

test "an orca with no order breathes, if another will lie where its long run would end" {
  (typed, told) = each(
    ("x run e 4, y swim d5 / stay / wait", "X breathes, Y breathes and Z breathes."),
    ("x run e 4 / stay / y swim d5", "X breathes, Y swims to d5 and Z breathes."),
    (
      "x run e 4, y swim d5 / stay / y swim d3",
      "X finishes its long run, Y swims to d3 and Z breathes.",
    ),
  )

  (_, lines) = after_typing(7, "y swim e3 / stay / {typed}")
  expect lines[0] == told
}

// ---- How a turn is told ----

test "a wave's work is told, and a splash ends the chase" {
  var session = session_at(small_game(), :both)
  lines = session.answer("  XY run E 3, z swim f3 ")
  expect lines[0] == "X runs 3 east, Y runs 3 east and Z swims to f3."
  expect lines[1].starts_with("X and Y send a wave of height 2 east. It washes the seal 1 square")
  expect lines.ends_with(["SPLASH! The seal is in the water, and the orcas have won.", game_over])
  expect session.game().ending() == :splash and not session.is_over()
}

test "a run that takes all the breath finishes unasked, and all of its wave's work is told" {
  pack = pack_of([".......^:#", ".......^:#", "..........", ".......#.#", "", "#"])
  var session = session_at(Game.new(pack, pod_at("b1", "c1", "m1"), square("f1")), :both)
  _ = session.answer("xy run e 6")
  _ = session.answer("stay")
  expect session.answer("z run e 2")[..3].join("\n") == """
    X finishes its long run, Y finishes its long run and Z runs 2 east.
    Z sends a wave of height 1 east. It does no harm.
    X and Y send a wave of height 4 east. It cracks 1 weak line, flattens 2 ridges and pushes 4 floes.
    """
}

test "an orca under the ice can't get air, even if it has all its breath" {
  position = seal_to_move(pack_of(["#"]), pod_at("a2", "m2", "m3"), square("a1"))
  var session = session_at(position, :both)
  _ = session.answer("drift")
  expect session.answer("wait")[0] == "X can't get air, Y breathes and Z breathes."
}

test "an orca breathes before that turn's wave pushes ice over it" {
  position = Game.new(pack_of(["....#", "", "", "#"]), pod_at("a1", "a6", "m3"), square("d1"))
  var session = session_at(position, :both)
  lines = session.answer("x run e 2")
  expect lines[0] == "X runs 2 east, Y breathes and Z breathes."
  expect lines.has("Y a6  ●●●●●● breath 6, under the ice")
}

fn deed_told(before: Chase, index: Int, order: pod.Order) -> Text {
  match order {
    :breathe => if before.sea.ice.has(before.pod[index].at) { "can't get air" } else { "breathes" }
    :swim(to) => "swims to {to.name()}"
    :run(direction, length) if length <= 3 => "runs {length} {direction.name}"
    :run(direction, length) => "starts a long run {length} {direction.name}"
    :carry_on => "finishes its long run"
  }
}

// The number that follows these words, or 0 if the line leaves them out.
fn count_after(line: Str, words: Str) -> Int {
  (_, some(rest)) = line.cut_text(words) else return 0
  rest.cut(' ').0.to_int() else panic("no number in: {line}")
}

test "the orcas' turn is told as it went in the plain model" (seed: u64) {
  var rng = random.new(seed), start = skirmish.draw(seed)
  start.move_seal(:go(start.seal))
  if start.ending() is not none { return }

  before = Chase.of(start)
  for _ in 0..50 {
    orders = skirmish.draw_orders(edit rng, start)
    var model = copy before, played = record.starting_at(start)
    struck = model.move_orcas(orders) else continue
    lines = play(edit played, :orcas(orders))
    deeds = [0, 1, 2].map(index => deed_told(before, index, orders[index]))
    expect lines[0] == "X {deeds[0]}, Y {deeds[1]} and Z {deeds[2]}."
    expect lines.size == 1 + struck.size
    for index, (swell, damage) in struck {
      line = lines[1 + index]
      expect line.contains("a wave of height {swell.height} {swell.direction.name}.")
      for position, name in ["X", "Y", "Z"] {
        expect line.contains(name) == swell.orcas.has(model.pod[position].at)
      }

      expect count_after(line, "washes the seal ") == damage.washed
      expect count_after(line, "cracks ") == damage.cracked_lines
      expect count_after(line, "flattens ") == damage.flattened_ridges
      expect count_after(line, "pushes ") == damage.pushed_floes
    }
  }
}

// ---- Refused lines ----

test "a refused line says why, and costs nothing" {
  (line, reason) = each(
    ("x run e 3, y run e 5", "Y has no room for that run, because of ice at b6."),
    ("x run n 2", "X has no room for that run, because of the edge of the sea."),
    ("x run e 7", "X can't run 7 with a breath of 6."),
    ("x swim b1", "Two orcas would end the turn at b1."),
    ("ee", "Name the orcas and what they do, as in: xy run e 3, z swim f4."),
  )

  var session = session_at(small_game(), :both)
  expect session.answer(line) == ["No. {reason}"]
  expect session.game() == small_game()
}

test "a line of more than two steps is refused, even if it ends in the seal's reach" {
  var session = Session.new(Record.new(7), :both)
  _ = session.answer("wait")
  expect session.answer(each("new", "news", "eeew", "east west east"))
    == ["No. The seal can go only two steps in a turn."]
}

test "any line gets an answer, and a refusal changes nothing" (line: Text, is_seal: Bool) {
  var session = session_at(small_game(), :both)
  if is_seal { _ = session.answer("wait") }
  before = copy session.game()
  lines = session.answer(line)
  expect session.is_over() or not lines.is_empty()
  if lines.any(text => text.starts_with("No. ")) { expect session.game() == before }
}

test "each of the orcas' refused lines has its reason, and none is recorded" with scenarios {
  with_program(() => {
    expect_screen(
      "--play both --seed 7 --breath 2",
      "x swim d7\ny swim g6\nx run e 1\nx run e 3\nx run w 2\nx swim f2, y swim f2\n"
        + "x run e\nxy swim f4\nx breathe, xy run e 2\nee\nmoves\n",
      "orders_refused.txt",
    )
  })
}

test "each of the seal's refused lines has its reason, even if it's nearly a command"
    with scenarios {
  with_program(() => {
    expect_screen(
      "--play both --seed 24",
      "wait\neee\ng11\nee\nww\nwait\nw\nx breathe\nmap xy\nsaved\ntry save a\nundo 2\nmoves\n",
      "moves_refused.txt",
    )
  })
}

// ---- hint, auto and try ----

test "typing the hint does what auto does" {
  var session = Session.new(Record.new(2), :both)
  while session.game().ending() is none {
    var typed = copy session
    advice = typed.answer("hint")[0].trim_prefix("The computer would play: ")
    expect typed.answer(advice) == session.answer("auto")
  }
}

test "try shows the outcome, and it and the other questions leave the game alone" {
  var session = session_at(small_game(), :both)
  expect session.answer("try xy run e 3").has("That would be a splash. Nothing has moved yet.")
  expect not session.answer(each("help", "hint", "map", "", "try nonsense")).is_empty()
  expect session.game() == small_game()
}

test "try tells and draws a move as playing it would" {
  start = seal_to_move(pack_of(["#.#"], 38), pod_at("m1", "m2", "m3"), square("a40"))
  (move, told, verdict) = each(
    ("e", "The seal lunges for the beach.", "That would put the seal ashore."),
    ("ww", "The seal shifts to a38.", "The chase would go on."),
  )

  var session = session_at(start, :both)
  tried = session.answer("try {move}")
  played = session.answer(move).filter(line => line != game_over)
  expect played[0] == told
  expect tried.starts_with(played[..played.size - 1] + ["{verdict} Nothing has moved yet."])
}

test "either side can try its moves, and none of them is recorded" with scenarios {
  with_program(() => {
    expect_screen(
      "--play both --seed 7",
      "xyz swim f3 g3 h3\ntry ww\ntry drift\nstay\n"
        + "TRY  xyz run e 2\ntry x run e 2\ntry xyz run e 3\ntry\nmoves\n",
      "tries.txt",
    )
  })
}

// ---- The ending ----

test "a seal that's lost to the thaw is told so" {
  var session = session_at(small_game(), :both)
  var lines = List<Text>()
  while session.game().ending() is none { lines = session.answer("wait") }
  expect lines[..2].join(" ") == "The seal lies still. The thaw melts the ice under it."
}

test "the thaw is announced, and takes a seal that never moves" with scenarios {
  with_program(() => {
    write_file("late.floe", "seed 7\nplay both\nwait\n" + "stay\nwait\n".repeat(29))
    expect_screen("--load late.floe", "stay\nwait\n".repeat(4) + "stay\n", "thaw.txt")
  })
}

const quick_splash = "xyz swim f3 g3 h3 / stay / xyz run e 2"

test "after the ending, turns and questions about turns are refused" {
  line = each("e", "wait", "x breathe", "auto", "hint", "try e", "try", "nonsense", "undo 2")
  expect after_typing(7, "{quick_splash} / {line}").1 == ["No. The chase is over."]
}

test "after the ending, the map and the help say that the game is over" {
  (session, lines) =
    after_typing(7, "{quick_splash} / {each("map", "", "help", "?", "undo / redo")}")
  expect lines.ends_with([story.ending_line(:splash), game_over]) and not session.is_over()
  expect after_typing(7, "{quick_splash} / quit").0.is_over()
}
