// The record of a chase: its seed, its turns, and the game as each turn left it.
import ./game { Game, Turn }
import ./layout
import ./notation
import ./waves { Impact }

pub type Record {
  pub readonly seed: u64,
  played: List<Turn> = [],
  games: List<Game>,  // `games[n]` is the game after n turns.
}

pub fn Record.new(seed: u64) -> Record { Record { seed, games: [layout.new_game(seed)] } }

pub fn Record.game(self) -> read Game { @games[@played.size] }

// Returns what each of the turn's waves did.
pub fn Record.play(edit self, turn: Turn) -> List<Impact> {
  claim if fails { identical(self, old self) }

  var next = copy @game()
  impacts = next.play(turn)
  @played.push(turn)
  @games.push(next)
  impacts
}

pub fn Record.lines(self) -> List<Text> {
  var lines: List<Text> = ["seed {@seed}"]
  for index, turn in @played { lines.push(notation.turn_text(turn, @games[index])) }
  lines
}
