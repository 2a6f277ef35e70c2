// Draws the part of the sea that the chase is in.
import ./game { Game, thaw_round }
import ./geometry { Direction, Square, row_name, sea_columns, sea_rows }
import ./pod { Orca, names }

const view_columns = 24
const shore_columns = 2
const thaw_warning = 5  // In rounds.

// Each square is three characters wide, so that it looks roughly square.
table Ground | tile: Str | left: Str | right: Str {
  water      | " · "     | "<"       | ">"
  flat       | "███"     | "█"       | "█"
  weak       | "░░░"     | "░"       | "░"
  ridge      | "/^\\"    | "/"       | "\\"
  shore      | "%%%"     | "%"       | "%"
}

table arrow(direction: Direction) -> Str {
  :north => "↑"
  :east  => "→"
  :south => "↓"
  :west  => "←"
}

fn ground_at(game: Game, square: Square) -> Ground {
  match game.pack.at(square) {
    some(:flat) => :flat
    some(:weak) => :weak
    some(:ridge) => :ridge
    none => if square.is_ashore() { :shore } else { :water }
  }
}

fn tile(game: Game, square: Square) -> Text {
  ground = ground_at(game, square)
  if square == game.seal {
    return if ground == :water { "*@*" } else { "{ground.left}@{ground.right}" }
  }

  for index, orca in game.pod {
    if orca.at == square { return "{ground.left}{names[index]}{ground.right}" }
  }

  for orca in game.pod {
    long_run = orca.long_run else continue
    for ahead in 1..=long_run.squares_left {
      if ground == :water and orca.at.step(long_run.direction, ahead) == square {
        return " {arrow(long_run.direction)} "
      }
    }
  }

  ground.tile
}

// The view keeps its focus a little west of its middle, since the way ahead matters more.
fn first_column(focus: Square) -> Int {
  (focus.column - 10).clamp(0, sea_columns + shore_columns - view_columns)
}

fn map_lines(game: Game, focus: Square) -> List<Text> {
  first = first_column(focus)
  var heading = "  "
  for column in first..min(first + view_columns, sea_columns) {
    heading.add("{column + 1} ".pad_start(3))
  }

  var lines: List<Text> = [heading.trim_end()]
  for row in 0..sea_rows {
    var line = "{row_name(row)} "
    for column in first..first + view_columns { line.add(tile(game, Square { column, row })) }
    lines.push("{line} {row_name(row)}")
  }

  lines
}

fn orca_line(game: Game, name: Char, orca: Orca) -> Text {
  breath = "●".repeat(orca.breath) + "○".repeat(game.full_breath - orca.breath)
  var line = "{name} {orca.at.name().pad_end(3)} {breath} breath {orca.breath}"
  if game.pack.has_ice(orca.at) { line.add(", under the ice") }
  if orca.long_run is some(long_run) {
    finish = orca.at.step(long_run.direction, long_run.squares_left)
    line.add(", on a long run {long_run.direction.name} to {finish.name()}")

    // A run that was accepted stays at sea, so only ice can get in its way.
    if orca.obstacle(:carry_on, game.pack) is not none { line.add(", blocked by ice") }
  }

  line
}

fn seal_line(game: Game) -> Text {
  if game.seal.is_ashore() { return "@ ashore" }
  "@ {game.seal.name().pad_end(3)} {(sea_columns - game.seal.column).with_noun("square", "squares")} from the shore"
}

fn thaw_notice(game: Game) -> Text? {
  if game.ending() is not none or game.round < thaw_round - thaw_warning { return none }
  if game.round < thaw_round {
    return "The thaw starts from the west in round {thaw_round}."
  }

  "The thaw melts all ice up to column {game.thawed_columns()} after the seal's next move."
}

// The map is placed around the seal, unless it's to follow one of the orcas.
pub fn draw(game: Game, followed: Int? = none) -> List<Text> {
  var lines = map_lines(game, followed.map(index => game.pod[index].at) else game.seal)
  lines.push(seal_line(game))
  for index, orca in game.pod { lines.push(orca_line(game, names[index], orca)) }
  if thaw_notice(game) is some(line) { lines.push(line) }
  lines
}
