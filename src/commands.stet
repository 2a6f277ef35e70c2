// Every command that can be typed at the prompt. Session.obey carries them out.
import ./notation

// The three kinds differ in what they may touch, as the session's method for each declares.
pub type Command = ask(Question) | act(Action) | save(name: Text)

pub type Question = map(orca: Int?) | help | moves | hint | preview(turn: Text)

pub type Action = play(turn: Text) | auto | undo | redo | quit

pub table Command.works_after_ending(self) -> Bool {
  :ask(:hint) or :ask(:preview(_)) or :act(:play(_)) or :act(:auto) => false
  :ask(:map(_)) or :ask(:help) or :ask(:moves)                      => true
  :act(:undo) or :act(:redo) or :act(:quit) or :save(_)             => true
}

// Any line that isn't a command is taken as a turn, which notation.stet reads.
pub fn parse(typed: Str) -> Command uses nothing {
  // These lines are questions, so none of them can change the game or what could be redone.
  spec plain = typed.trim().lower_ascii()
  claim if plain.starts_with("try ")
      or plain is "" | "map" | "map x" | "map y" | "map z" | "help" | "?" | "hint" | "moves" {
    result is :ask(_)
  }

  line = typed.trim().lower_ascii()
  match line {
    "" | "map" => :ask(:map(none))
    _ if orca_to_map(line) is some(orca) => :ask(:map(orca))
    "help" | "?" => :ask(:help)
    "moves" => :ask(:moves)
    "hint" => :ask(:hint)
    _ if line.strip_prefix("try ") is some(turn) => :ask(:preview(turn.trim()))
    "auto" => :act(:auto)
    "undo" => :act(:undo)
    "redo" => :act(:redo)
    "quit" => :act(:quit)
    _ if name_to_save(typed) is some(name) => :save(name)
    else => :act(:play(line))
  }
}

// Returns the orca that a line such as `map x` names, or none for any other line.
fn orca_to_map(line: Str) -> Int? {
  letters = (try line.strip_prefix("map ")).trim()
  if letters.size == 1 { notation.parse_orca(Char(letters[0])) } else { none }
}

// Returns whatever follows the word `save`, in its own case, or none for any other line.
fn name_to_save(typed: Str) -> Str? {
  word = try typed.words().first()
  if not word.equals_no_case_ascii("save") { return none }
  typed.trim()[word.size..].trim()
}
