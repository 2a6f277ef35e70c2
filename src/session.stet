// Answers each line that's typed with the lines to print.
import ./chart
import ./commands { Action, Command, Question }
import ./escape
import ./game { Game, Turn }
import ./hunt
import ./notation
import ./players { Players, is_human }
import ./pod
import ./record { Record }
import ./save_format
import ./saves
import ./seal
import ./story
import ./warning

const help: Str = embed "help.txt"

pub type Session {
  pub readonly record: Record,
  pub readonly players: Players,
  has_quit: Bool = false,
}

pub fn Session.new(take record: Record, players: Players) -> Session { Session { record, players } }

pub fn Session.game(self) -> read Game { @record.game() }

// People stay on after the ending, since they may want to take it back.
pub fn Session.is_over(self) -> Bool {
  @has_quit or (@players == :neither and @game().ending() is not none)
}

// Plays a turn and tells it. If it fails, the record is as it was.
fn play(edit record: Record, turn: Turn) -> List<Text> {
  before = copy record.game()
  impacts = record.play(turn)
  after = record.game()
  match turn {
    :orcas(orders) => story.orca_turn(orders, before.pack, after.pod, impacts)
    :seal(move) => {
      var lines: List<Text> = [story.seal_turn(move, before.seal)]
      if after.ending() == :splash { lines.push(story.thawed) }
      lines
    }
  }
}

fn play_line(edit record: Record, line: Str) -> List<Text> {
  play(edit record, notation.parse_turn(line, record.game()))
}

fn plan(game: Game) -> Turn {
  match game.to_move {
    :orcas => :orcas(hunt.plan(game))
    :seal => :seal(escape.plan(game))
  }
}

fn play_computer(edit record: Record) -> List<Text> {
  play(edit record, plan(record.game())) catch _ { panic("the computer plans only legal turns") }
}

fn hint(game: Game) -> Text { notation.turn_text(plan(game), game) }

fn question(game: Game) -> Text {
  length = min(pod.run_speed, game.full_breath)
  match game.to_move {
    :orcas => "Orcas? (xyz swim e3 f3 g3 | xy run e {length}, z breathe | hint | help)"
    :seal => "Seal? (e | ee | ne | g9 | stay | drift | hint | help)"
  }
}

// Either the ending, or a question for the side that's to move.
fn Session.prompt(self) -> List<Text> {
  if @game().ending() is some(ending) {
    if @players == :neither { return [story.ending_line(ending)] }
    return [story.ending_line(ending), "Game over. (undo | moves | save NAME | quit)"]
  }

  var lines = List<Text>()
  if @game().to_move == :seal and story.warning_line(warning.deadly_moves(@game())) is some(line) {
    lines.push(line)
  }

  lines + ["Round {@game().round}. {question(@game())}"]
}

fn map_of(game: Game, followed: Int? = none) -> List<Text> { [""] + chart.draw(game, followed) }

fn Session.view(self, followed: Int? = none) -> List<Text> { map_of(@game(), followed) + @prompt() }

// Plays the computer's turns, and shows the game as it stands when a person is next needed.
pub fn Session.advance(edit self) -> List<Text> uses nothing {
  var lines = List<Text>()
  while @game().ending() is none and not is_human(@players, @game().to_move) {
    if @players == :neither and @game().to_move == :seal { lines.append(map_of(@game())) }
    lines.append(play_computer(edit @record))
  }

  lines + @view()
}

fn Session.preview(self, line: Str) -> List<Text> {
  var trial = copy @record
  events = play_line(edit trial, line)
  verdict = match trial.game().ending() {
    some(:shore) => "That would put the seal ashore."
    some(:splash) => "That would be a splash."
    none => "The chase would go on."
  }

  events + map_of(trial.game()) + ["{verdict} Nothing has moved yet."] + @prompt()
}

fn Session.reply(self, asked: Question) -> List<Text> uses nothing {
  match asked {
    :map(orca) => @view(followed: orca)
    :help => help.lines().map(text => copy text) + @prompt()
    :moves => save_format.record_lines(@record)
    :hint => ["The computer would play: {hint(@game())}"]
    :preview(turn) => @preview(turn)
  }
}

fn Session.act(edit self, action: Action) -> List<Text> uses nothing {
  claim if fails { identical(self, old self) }

  match action {
    :play(turn) => play_line(edit @record, turn) + @advance()
    :auto => play_computer(edit @record) + @advance()
    :undo => {
      count = @record.undo(side => is_human(@players, side))
      ["Took back {story.turns(count)}."] + @view()
    }
    :redo => {
      count = @record.redo()
      ["Put back {story.turns(count)}."] + @view()
    }
    :quit => {
      @has_quit = true
      []
    }
  }
}

fn Session.save(self, name: Str) -> List<Text> {
  file = saves.save(name, () => save_format.file_text(@record, @players))
  ["Saved to {file}."]
}

// Only `act` may edit the session, and only `save` may reach anything outside it.
fn Session.obey(edit self, command: Command) -> List<Text> {
  claim if fails or command is not :act(_) { identical(self, old self) }
  claim if command is not :save(_) { Session.save never called }

  if @game().ending() is not none and not command.works_after_ending() {
    fail record.Refusal.chase_over
  }

  match command {
    :ask(asked) => @reply(asked)
    :act(action) => @act(action)
    :save(name) => @save(name)
  }
}

pub fn Session.answer(edit self, line: Str) -> List<Text> uses files {
  require not @is_over()
  claim if Session.obey failed _ { identical(self, old self) }
  claim never uses files except [Session.save]

  story.explaining(() => @obey(commands.parse(line))) catch e { ["No. {e.reason}"] }
}
