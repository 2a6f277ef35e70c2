// Answers each line that's typed with the lines to print.
import ./chart
import ./game { Game, Side }
import ./notation
import ./pod { Orders }
import ./seal { Move }
import ./story

pub type Session { game: Game, has_quit: Bool = false }

pub fn Session.new(take game: Game) -> Session { Session { game } }

pub fn Session.is_over(self) -> Bool { @has_quit or @game.ending() is not none }

fn play_orders(edit game: Game, orders: Orders) -> List<Text> {
  impacts = game.move_orcas(orders)
  story.orca_turn(orders, game.pod, impacts)
}

fn play_move(edit game: Game, move: Move) -> List<Text> {
  from = game.seal
  game.move_seal(move)
  [story.seal_turn(move, from)]
}

// Plays a typed turn for the side that's to move. If it fails, the game is as it was.
fn play_line(edit game: Game, line: Str) -> List<Text> {
  match game.to_move {
    :orcas => play_orders(edit game, notation.parse_orders(line, game))
    :seal => play_move(edit game, notation.parse_move(line, game.seal))
  }
}

table question(side: Side) -> Str {
  :orcas => "Orcas? (xyz swim e3 f3 g3 | xy run e 3, z breathe | wait | help)"
  :seal  => "Seal? (e | ee | ne | g9 | stay | drift | help)"
}

// The map, and then either the ending or a question for the side that's to move.
pub fn Session.view(self) -> List<Text> {
  last_line: Text = match @game.ending() {
    some(ending) => story.ending_line(ending)
    none => "Round {@game.round}. {question(@game.to_move)}"
  }

  [""] + chart.draw(@game) + [last_line]
}

fn Session.obey(edit self, line: Str) -> List<Text> {
  match line {
    "" | "map" => @view()
    "quit" => {
      @has_quit = true
      []
    }
    else => play_line(edit @game, line) + @view()
  }
}

pub fn Session.answer(edit self, line: Str) -> List<Text> {
  require not @is_over()

  @obey(line.trim().lower_ascii()) catch e {
    reason: Text = match e {
      notation.Mistake(mistake) => mistake.message
      pod.Refusal(refusal) => story.orca_refusal(refusal)
      seal.Refusal(refusal) => story.seal_refusal(refusal)
    }

    ["No. {reason}"]
  }
}
