// Picks a seed on which the computer's opening leaves the seal a chance.
import ./escape
import ./game { Game }
import ./hunt
import ./layout
import ./pod { FullBreath }
import ./seal { Move }

fn after_opening(start: Game) -> Game {
  var after = copy start
  _ = after.move_orcas(hunt.plan(start)) catch _ { panic("the computer plans only legal turns") }
  after
}

pub spec fn can_be_answered(start: Game) -> Bool {
  after = after_opening(start)
  after.ending() is none and any move: Move { escape.is_safe_move(after, move) }
}

fn is_hopeless(start: Game) -> Bool {
  claim result == not can_be_answered(start)

  after = after_opening(start)
  after.ending() is not none or not escape.has_safe_move(after)
}

pub fn pick_seed(full_breath: FullBreath) -> u64 {
  claim can_be_answered(layout.new_game(result, full_breath))

  // It draws again only after a hopeless seed.
  claim before Random.below(_) {
    every Random.below(_) returned drawn {
      u64.of(drawn) is some(seed) and not can_be_answered(layout.new_game(seed, full_breath))
    }
  }

  loop {
    seed = u64(Random.below(1_000_000))
    if not is_hopeless(layout.new_game(seed, full_breath)) { return seed }
  }
}
