// Writes a chase as text, and reads it back. A save has three parts, in this order:
//
//     seed 7 breath 4      The start, which leaves out a full breath of 6.
//     play orcas           The side, which is left out if it's the seal.
//     xyz swim f3 g3 h3    The turns, one on each line.
//     ee
//
// `moves` prints the same, without the side.
import ./notation
import ./players { Players }
import ./pod { FullBreath, max_breath }
import ./record { Record }
import ./story

const no_seed = "A record starts with its seed, as in: seed 7."
const bad_breath = "A full breath is a whole number from 2 to 6, as in: seed 7 breath 4."
const bad_side = "A side is seal, orcas, both or neither, as in: play orcas."
const misplaced_side = "A record gives its side just once, next after its seed."

pub data Save { record: Record, players: Players = :seal }

pub data BadLine { number: Int, reason: Text }

fn start_line(record: Record) -> Text {
  full_breath = record.game().full_breath
  handicap = if full_breath < max_breath { " breath {full_breath}" } else { "" }
  "seed {record.seed}{handicap}"
}

fn turn_lines(record: Record) -> List<Text> {
  var lines = List<Text>()
  for index, turn in record.turns() {
    lines.push(notation.turn_text(turn, record.game_after(index)))
  }

  lines
}

pub fn record_lines(record: Record) -> List<Text> { [start_line(record)] + turn_lines(record) }

pub fn file_text(record: Record, players: Players) -> Text {
  var lines: List<Text> = [start_line(record)]
  if players != :seal { lines.push("play {players.name}") }
  lines.append(turn_lines(record))
  lines.join("\n") + "\n"
}

// A line that isn't blank, trimmed and in lower case.
data Line { number: Int, text: Text }

fn Line.refused(self, reason: Str) -> BadLine { BadLine { number: @number, reason } }

fn Line.is_side(self) -> Bool { @text.words().first() == "play" }

// Takes one line at a time, so that a huge file is refused as soon as its first bad line is read.
type LineReader { rest: Str?, lines_read: Int = 0 }

fn LineReader.next(edit self) -> Line? {
  loop {
    (written, rest) = (try @rest).cut('\n')
    @rest = rest
    @lines_read += 1
    text = written.trim()
    if not text.is_empty() {
      return Line { number: @lines_read, text: text.lower_ascii() }
    }
  }
}

fn parse_seed(words: [Str]) -> u64? {
  ["seed", number] = words else return none
  number.to_u64()
}

fn parse_breath(words: [Str]) -> FullBreath? {
  ["breath", number] = words else return none
  FullBreath.of(try number.to_int())
}

fn parse_start(line: Line) -> Record {
  words = line.text.words().list()
  breath_at = words.find("breath") else words.size
  seed = parse_seed(words[..breath_at]) else fail line.refused(no_seed)
  if breath_at == words.size { return Record.new(seed) }

  full_breath = parse_breath(words[breath_at..]) else fail line.refused(bad_breath)
  Record.new(seed, full_breath)
}

fn parse_side(line: Line) -> Players {
  ["play", name] = line.text.words().list() else fail line.refused(bad_side)
  Players.from_name(name) else fail line.refused(bad_side)
}

fn replay_turn(edit loaded: Record, line: Line) {
  if line.is_side() { fail line.refused(misplaced_side) }

  story.explaining(() => {
    if loaded.game().ending() is not none { fail record.Refusal.chase_over }
    _ = loaded.play(notation.parse_turn(line.text, loaded.game()))
  }) catch e {
    fail line.refused(e.reason)
  }
}

pub fn parse_save(text: Str) -> Save {
  // Some Windows editors begin a file with a byte-order mark.
  var lines = LineReader { rest: text.trim_prefix("\u{feff}") }

  start = lines.next() else fail BadLine { number: 1, reason: no_seed }
  var save = Save { record: parse_start(start) }

  var next = lines.next()
  if next is some(side) and side.is_side() {
    save.players = parse_side(side)
    next = lines.next()
  }

  while next is some(turn) {
    replay_turn(edit save.record, turn)
    next = lines.next()
  }

  save
}
