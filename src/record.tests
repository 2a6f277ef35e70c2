import random
import server/scenarios
import ./players { Players }
import ./program { expect_screen, with_program }
import ./session { Session }
import ./sketch { pack_of, pod_at, seal_to_move, square }
import ./story
import ./typing { after_typing, game_over, session_at }

// Only this file may start a record from a position that no seed gives. Such a record can't be
// loaded. Tests get a session on one from `typing.session_at`.
pub fn starting_at(take position: Game) -> Record {
  Record { seed: 0, full_breath: position.full_breath, games: [position] }
}

// ---- What `moves` prints ----

test "the record names each orca that breathed, and none that finished a long run" {
  (typed, written) = each(
    ("try wait / hint / x run e 7", "seed 4"),
    ("z swim k1, YX swim j1 i1 / g9 / wait / wait", "seed 4/xyz swim i1 j1 k1/e/xyz breathe/stay"),
    (
      "x run east 4 / east north / wait / drift",
      "seed 4/x run e 4, yz breathe/ne/yz breathe/drift",
    ),
    ("xy run s 4, z run e 4 / stay / wait", "seed 4/xy run s 4, z run e 4/stay/wait"),
    (
      "y swim e3 / stay / x run e 4 / stay / y swim d5",
      "seed 4/xz breathe, y swim e3/stay/x run e 4, yz breathe/stay/xz breathe, y swim d5",
    ),
  )

  expect after_typing(4, "{typed} / moves").1.join("/") == written
}

test "the record holds the computer's turns, as the hint writes them" {
  var alone = Session.new(Record.new(2), :seal), pair = Session.new(Record.new(2), :both)
  _ = alone.advance()
  _ = alone.answer("auto")

  var expected: List<Text> = ["seed 2"]
  for _ in 0..3 {
    expected.push(pair.answer("hint")[0].trim_prefix("The computer would play: "))
    _ = pair.answer("auto")
  }

  expect alone.answer("moves") == expected
}

// ---- Undo and redo ----

test "undo takes back a turn that auto played and the computer's reply, but not its opening" {
  var session = Session.new(Record.new(2), each(Players.seal, Players.orcas))
  _ = session.advance()
  opening = session.answer("map")
  _ = session.answer("auto")
  later = session.answer("map")
  expect session.answer("UNDO") == ["Took back 2 turns."] + opening
  expect session.answer("undo") == ["No. There's nothing to undo."]
  expect session.answer("redo") == ["Put back 2 turns."] + later
  expect session.answer("redo") == ["No. There's nothing to redo."]
}

test "a person's turn that ended the chase is taken back alone" {
  start = seal_to_move(pack_of(["#"], 40), pod_at("m1", "m2", "m3"), square("a40"))
  var session = session_at(start, :seal)
  expect session.answer("e").ends_with([story.ending_line(:shore), game_over])
  expect session.answer("undo")[0] == "Took back 1 turn."
  expect session.game() == start
}

test "playing a turn forgets what could be redone, even if it's the same turn" {
  (_, lines) = after_typing(7, "wait / stay / undo / undo / {each("wait", "auto")} / redo")
  expect lines == ["No. There's nothing to redo."]
}

test "a question or a refused line leaves what could be redone" {
  line = each("try e", "hint", "map", "map y", "", "help", "moves", "eee", "nonsense")
  expect after_typing(7, "wait / stay / undo / {line} / redo").1[0] == "Put back 1 turn."
}

test "a splash is taken back and put back, and then another move is tried" with scenarios {
  with_program(() => {
    expect_screen(
      "--play both --seed 7",
      "undo\nxyz swim f3 g3 h3\nstay\nxyz run e 2\ne\nhint\nundo\nundo\n"
        + "redo\nredo\nredo\nundo\nundo\ng7\nredo\nmoves\n",
      "undo_and_redo.txt",
    )
  })
}

type Typed = turn(u64) | auto | undo | redo | nonsense

fn line_for(step: Typed, position: Game) -> Text {
  :turn(seed) = step else return if step == :auto { "auto" } else { "nonsense" }
  var rng = random.new(seed)
  if position.to_move == :seal {
    return sketch.pick(edit rng, ["stay", "drift", "ee", "ne", "s"])
  }

  sketch.pick(edit rng, ["wait", "xyz swim f3 g3 h3", "xyz run e 2", "x run e 4", "xz run e 5"])
}

// The model keeps only the lines that stand, and those that each undo took off.
test "undo and redo match a plain model, and leave the game that the record gives" (
  seed: u64,
  full_breath: pod.FullBreath,
  players: Players,
  steps: [Typed; 12],
) {
  if players == :neither { return }

  heading = if full_breath == 6 { "seed {seed}" } else { "seed {seed} breath {full_breath}" }
  var session = Session.new(Record.new(seed, full_breath), players), undone = List<List<Text>>()
  _ = session.advance()
  var standing = copy session.answer("moves")[1..]
  for step in steps {
    match step {
      :undo => {
        answer = session.answer("undo")[0]
        orcas_moved_last = standing.size % 2 == 1
        count = if players == :both or orcas_moved_last == (players == :orcas) { 1 } else { 2 }
        if count > standing.size {
          expect answer == "No. There's nothing to undo."
        } else {
          expect answer.starts_with("Took back {count} turn")
          undone.push(standing.split_off(standing.size - count))
        }
      }
      :redo => {
        answer = session.answer("redo")[0]
        if undone.pop() is some(turns) {
          expect answer.starts_with("Put back {turns.size} turn")
          standing.append(turns)
        } else {
          expect answer == "No. There's nothing to redo."
        }
      }
      else => {
        line = line_for(step, session.game())
        if not session.answer(line)[0].starts_with("No. ") {
          longer = copy session.answer("moves")[1..]
          expect longer.starts_with(standing) and longer.size > standing.size
          standing = longer
          undone.clear()
        }
      }
    }

    var retyped = Session.new(Record.new(seed, full_breath), :both)
    for line in standing { _ = retyped.answer(line) }
    expect session.answer("moves") == [heading] + standing
    expect session.game() == retyped.game() and session.answer("map") == retyped.answer("map")
  }
}
