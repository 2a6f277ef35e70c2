// The computer's opening as the orcas, and whether it leaves the seal a chance.
import ./escape
import ./game { Game }
import ./hunt
import ./seal { Move }

fn after_opening(start: Game) -> Game {
  var after = copy start
  _ = after.move_orcas(hunt.plan(start)) catch _ { panic("the computer plans only legal turns") }
  after
}

pub spec fn can_be_answered(start: Game) -> Bool {
  after = after_opening(start)
  after.ending() is none and any move: Move { escape.is_safe_move(after, move) }
}
