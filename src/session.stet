// Answers each line that's typed with the lines to print.
import ./chart
import ./escape
import ./game { Game, Side }
import ./hunt
import ./notation
import ./pod { Orders }
import ./prospects
import ./seal { Move }
import ./story

const help: Str = embed "help.txt"

// The sides that people play. The computer takes the rest.
pub type Players = seal | orcas | both | neither

table is_human(players: Players, side: Side) -> Bool {
  :both  | _      => true
  :seal  | :seal  => true
  :orcas | :orcas => true
  _      | _      => false
}

pub type Session { game: Game, players: Players, has_quit: Bool = false }

pub fn Session.new(take game: Game, players: Players) -> Session { Session { game, players } }

pub fn Session.is_over(self) -> Bool { @has_quit or @game.ending() is not none }

fn play_orders(edit game: Game, orders: Orders) -> List<Text> {
  pack = game.pack
  impacts = game.move_orcas(orders)
  story.orca_turn(orders, pack, game.pod, impacts)
}

fn play_move(edit game: Game, move: Move) -> List<Text> {
  from = game.seal
  game.move_seal(move)
  var lines: List<Text> = [story.seal_turn(move, from)]
  if game.ending() == :splash { lines.push(story.thawed) }
  lines
}

// Plays a typed turn for the side that's to move. If it fails, the game is as it was.
fn play_line(edit game: Game, line: Str) -> List<Text> {
  match game.to_move {
    :orcas => play_orders(edit game, notation.parse_orders(line, game))
    :seal => play_move(edit game, notation.parse_move(line, game.seal))
  }
}

fn play_computer(edit game: Game) -> List<Text> {
  match game.to_move {
    :orcas => play_orders(edit game, hunt.plan(game))
    :seal => play_move(edit game, escape.plan(game))
  } catch _ {
    panic("the computer plans only legal turns")
  }
}

fn hint(game: Game) -> Text {
  match game.to_move {
    :orcas => notation.orders_text(hunt.plan(game))
    :seal => notation.move_text(escape.plan(game), game.seal)
  }
}

table question(side: Side) -> Str {
  :orcas => "Orcas? (xyz swim e3 f3 g3 | xy run e 3, z breathe | hint | help)"
  :seal  => "Seal? (e | ee | ne | g9 | stay | drift | hint | help)"
}

// Either the ending, or a question for the side that's to move.
fn Session.prompt(self) -> List<Text> {
  if @game.ending() is some(ending) { return [story.ending_line(ending)] }

  var lines = List<Text>()
  if @game.to_move == :seal {
    traps = prospects.traps(@game)
    if not traps.is_empty() { lines.push(story.warning(traps)) }
  }

  lines + ["Round {@game.round}. {question(@game.to_move)}"]
}

fn map_of(game: Game) -> List<Text> { [""] + chart.draw(game) }

// Plays the computer's turns, and shows the game as it stands when a person is next needed.
pub fn Session.advance(edit self) -> List<Text> uses nothing {
  var lines = List<Text>()
  while @game.ending() is none and not is_human(@players, @game.to_move) {
    if @players == :neither and @game.to_move == :seal { lines.append(map_of(@game)) }
    lines.append(play_computer(edit @game))
  }

  lines + map_of(@game) + @prompt()
}

fn Session.preview(self, line: Str) -> List<Text> {
  var trial = copy @game
  events = play_line(edit trial, line)
  verdict = match trial.ending() {
    some(:shore) => "That would put the seal ashore."
    some(:splash) => "That would be a splash."
    none => "The chase would go on."
  }

  events + map_of(trial) + ["{verdict} Nothing has moved yet."] + @prompt()
}

fn Session.obey(edit self, line: Str) -> List<Text> {
  claim if fails { identical(self, old self) }
  claim if line.starts_with("try ") or line is "" | "map" | "help" | "?" | "hint" {
    identical(self, old self)
  }

  if line.strip_prefix("try ") is some(move) { return @preview(move.trim()) }
  match line {
    "" | "map" => map_of(@game) + @prompt()
    "help" | "?" => help.lines().map(text => copy text) + @prompt()
    "hint" => ["The computer would play: {hint(@game)}"]
    "auto" => play_computer(edit @game) + @advance()
    "quit" => {
      @has_quit = true
      []
    }
    else => play_line(edit @game, line) + @advance()
  }
}

pub fn Session.answer(edit self, line: Str) -> List<Text> uses nothing {
  require not @is_over()
  claim if Session.obey failed _ { identical(self, old self) }

  @obey(line.trim().lower_ascii()) catch e {
    reason: Text = match e {
      notation.Mistake(mistake) => mistake.message
      pod.Refusal(refusal) => story.orca_refusal(refusal)
      seal.Refusal(refusal) => story.seal_refusal(refusal)
    }

    ["No. {reason}"]
  }
}
