// Keeps a record in a file, with the sides that people play.
import io
import ./notation
import ./pod { FullBreath }
import ./record { Record }
import ./session { Players }
import ./story

const longest_name = 40
const no_seed = "A record starts with its seed, as in: seed 7."
const bad_breath = "A full breath is a whole number from 2 to 6, as in: seed 7 breath 4."
const bad_side = "A side is seal, orcas, both or neither, as in: play orcas."
const misplaced_side = "A record gives its side just once, next after its seed."

pub data Save { record: Record, players: Players = :seal }

pub data BadLine { number: Int, reason: Text }

fn is_name(name: Str) -> Bool {
  1 <= name.size <= longest_name
    and name.bytes.all(byte => byte.is_letter() or byte.is_digit() or byte == '-')
}

// Returns whatever follows the word `save`, in its own case, or none for any other line.
pub fn name_asked(line: Str) -> Str? {
  command = try line.words().first()
  if not command.equals_no_case_ascii("save") { return none }
  line.trim()[command.size..].trim()
}

fn file_text(record: Record, players: Players) -> Text {
  var lines = record.lines()
  if players != :seal { lines.insert(1, "play {players.name}") }
  lines.join("\n") + "\n"
}

// Returns the line to print.
pub fn save(name: Str, record: Record, players: Players) -> Text {
  claim io.save.calls.size
    == if 1 <= name.size <= 40
        and every byte in name.bytes { byte is 'a'..='z' | 'A'..='Z' | '0'..='9' | '-' } {
          1
        } else {
          0
        }

  claim never uses files except [io.save]

  if not is_name(name) {
    return "No. A name is 1 to {longest_name} letters, digits or hyphens."
  }

  // Because the name is data, this refuses a link, which would lead to some other file.
  file = "{name}.floe"
  io.save("./{name}.floe", file_text(record, players)) catch _ {
    return "No. Can't save to {file}."
  }

  "Saved to {file}."
}

fn parse_seed(words: [Str]) -> u64? {
  ["seed", number] = words else return none
  number.to_u64()
}

fn parse_breath(words: [Str]) -> FullBreath? {
  ["breath", number] = words else return none
  FullBreath.of(try number.to_int())
}

// A record's first line gives its seed, and then its full breath if it has a handicap.
fn parse_start(line: Str, number: Int) -> Record {
  words = line.words().list()
  breath_at = words.find("breath") else words.size
  seed = parse_seed(words[..breath_at]) else fail BadLine { number, reason: no_seed }
  if breath_at == words.size { return Record.new(seed) }

  full_breath = parse_breath(words[breath_at..]) else fail BadLine { number, reason: bad_breath }
  Record.new(seed, full_breath)
}

fn parse_players(line: Str) -> Players? {
  ["play", name] = line.words().list() else return none
  Players.from_name(name)
}

fn replay_line(edit loaded: Record, line: Str) {
  if loaded.game().ending() is not none { fail record.Refusal.chase_over }
  _ = loaded.play(notation.parse_turn(line, loaded.game()))
}

fn parse_save(text: Str) -> Save {
  var found: Save? = none, number = 0, may_name_side = true

  // Some Windows editors begin a file with a byte-order mark.
  for written in text.trim_prefix("\u{feff}").split('\n') {
    number += 1
    line = written.trim().lower_ascii()
    if line.is_empty() { continue }
    edit loaded = found else {
      found = Save { record: parse_start(line, number) }
      continue
    }

    if line.words().first() == "play" {
      if not may_name_side { fail BadLine { number, reason: misplaced_side } }
      loaded.players = parse_players(line) else fail BadLine { number, reason: bad_side }
    } else {
      story.explaining(() => replay_line(edit loaded.record, line)) catch e {
        fail BadLine { number, reason: e.reason }
      }
    }

    may_name_side = false
  }

  found else fail BadLine { number: 1, reason: no_seed }
}

pub fn load(path: Path) -> Save { parse_save(io.read(path).utf8_lossy()) }
