// The record of a chase: its seed and full breath, its turns, and the game as each turn left it.
import ./game { Game, Side, Turn }
import ./layout
import ./pod { FullBreath, max_breath }
import ./waves { Impact }

part record_rules

pub type Refusal = nothing_to_undo | nothing_to_redo | chase_over

pub type Record {
  pub readonly seed: u64,
  full_breath: FullBreath,
  played: List<Turn> = [],  // The turns that stand, and then those that could be redone.
  games: List<Game>,        // `games[n]` is the game after n of those turns.
  standing: Size = 0,
  before_undos: List<Size> = [],  // How many turns stood before each undo that can be reversed.
}
  // The first game is the seed's, and each of the others comes from a legal turn in the one before.
  claim @games.size == @played.size + 1 and @standing <= @played.size
  claim identical(@games[0], layout.new_game(@seed, @full_breath))
  claim every n in 0..@played.size { leads_to(@games[n], @played[n], @games[n + 1]) }
  claim every game in @games { game.full_breath == @full_breath }
  claim every count in @before_undos { count <= @played.size }
  claim every method { @seed == old @seed and @full_breath == old @full_breath }

pub fn Record.new(seed: u64, full_breath: FullBreath = max_breath) -> Record {
  Record { seed, full_breath, games: [layout.new_game(seed, full_breath)] }
}

pub fn Record.game(self) -> read Game { @games[@standing] }

pub fn Record.game_after(self, turns: Size) -> read Game { @games[turns] }

pub fn Record.turns(self) -> [Turn] { @played[..@standing] }

// Returns what each of the turn's waves did.
pub fn Record.play(edit self, turn: Turn) -> List<Impact> {
  claim if fails { identical(self, old self) }
  claim succeeds == (after_turn((old self).game(), turn) is not none)
  claim if succeeds {
    @turns() == (old self).turns() + [turn] and @before_undos.is_empty()
  }

  var next = copy @game()
  impacts = next.play(turn)
  @played.truncate(@standing)
  @played.push(turn)
  @games.truncate(@standing + 1)
  @games.push(next)
  @standing += 1
  @before_undos.clear()
  impacts
}

// Takes back the latest turn of a person's side, and any after it. Returns how many that was.
pub fn Record.undo(edit self, is_human: fn(Side) -> Bool) -> Int {
  claim if fails { identical(self, old self) }
  claim succeeds == any turn in (old self).turns() { is_human(turn.side()) }
  claim if succeeds {
    @turns().is_prefix_of((old self).turns())
      and result == old @standing - @standing
      and result >= 1
  }

  // Of the turns that it takes back, the first is a person's, and no other is.
  claim every n in @standing..old @standing {
    is_human((old @played)[n].side()) == (n == @standing)
  }

  before = @standing
  @standing =
    @turns().find_last_where(turn => is_human(turn.side())) else fail Refusal.nothing_to_undo

  @before_undos.push(before)
  before - @standing
}

// Returns how many turns it put back.
pub fn Record.redo(edit self) -> Int {
  claim if fails { identical(self, old self) }
  claim fails == (old @before_undos).is_empty()

  before = @standing
  @standing = @before_undos.pop() else fail Refusal.nothing_to_redo
  @standing - before
}
