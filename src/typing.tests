// Lets tests type lines into a session, without starting the program.
import ./game { Game }
import ./players { Players }
import ./record { Record }
import ./session { Session }
import ./sketch { pack_of, pod_at, square }

pub const game_over = "Game over. (undo | moves | save NAME | quit)"

pub fn session_at(position: Game, players: Players) -> Session {
  Session.new(record.starting_at(position), players)
}

// The orcas are lined up, one short run from sinking the seal.
pub fn small_game() -> Game {
  Game.new(pack_of(["", ".....#:##"]), pod_at("a1", "b1", "c1"), square("b6"))
}

// Types the lines, which slashes separate, in a game of two people. Returns the last answer too.
pub fn after_typing(seed: u64, typed: Str) -> (Session, List<Text>) {
  var session = Session.new(Record.new(seed), :both), lines = List<Text>()
  for line in typed.split('/') { lines = session.answer(line) }
  (session, lines)
}
