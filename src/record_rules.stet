// The rules of a record, as the claims state them. The game doesn't run any of this.
part of record

// Returns none if the turn can't be played.
fn after_turn(game: Game, turn: Turn) -> Game? {
  if game.ending() is not none or turn.side() != game.to_move { return none }
  var next = copy game
  _ = next.play(turn) catch _ { return none }
  next
}

spec fn leads_to(game: Game, turn: Turn, next: Game) -> Bool {
  after_turn(game, turn) is some(after) and identical(after, next)
}

spec fn replayed(start: Game, turns: [Turn]) -> Game? {
  last = turns.last() else return start
  after_turn(try replayed(start, turns[..turns.size - 1]), last)
}

// The prover can do without this, but it shows why the next claim holds: one turn at a time.
proof fn replays_to(record: Record, count: Size) {
  require count <= record.played.size
  claim replayed(record.games[0], record.played[..count]) is some(game)
    and identical(game, record.games[count])

  if count > 0 { replays_to(record, count - 1) }
}

// However a record came about, its turns are legal, and playing them from its seed gives its game.
pub proof fn game_is_the_record_replayed(record: Record) {
  claim replayed(layout.new_game(record.seed, record.full_breath), record.turns()) is some(game)
    and identical(game, record.game())

  replays_to(record, record.standing)
}

fn undone_and_redone(record: Record, is_human: fn(Side) -> Bool) -> Record? {
  // A redo after an undo always works, and restores all of the record, so earlier undos reverse
  // too.
  claim result is some(restored) and identical(restored, record)

  var trial = copy record
  taken = trial.undo(is_human) catch _ { return trial }
  put_back = trial.redo() catch _ { return none }
  if put_back == taken { trial } else { none }
}
