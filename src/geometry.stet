// Squares and directions. The sea is a channel between cliffs, with the shore at its east end.

pub const sea_columns = 40
pub const sea_rows = 13

pub table Direction | east_by: Int | south_by: Int {
  north             | 0            | -1
  east              | 1            | 0
  south             | 0            | 1
  west              | -1           | 0
}

// The direction in which the lanes of a wave are counted, at right angles to its travel.
pub table Direction.across(self) -> Direction {
  :north or :south => :east
  :east or :west   => :south
}

// Both numbers count from 0, at the sea's north-west corner. A square may lie outside the sea.
pub data Square { column: Int, row: Int }

pub fn Square.step(self, direction: Direction, count: Int = 1) -> Square {
  Square { column: @column + direction.east_by * count, row: @row + direction.south_by * count }
}

pub fn Square.neighbors(self) -> [Square; 4] {
  [@step(:north), @step(:east), @step(:south), @step(:west)]
}

// The claims' own words for `step` and `distance`, so that a slip in those can't be in them too.
pub spec fn lies_ahead(to: Square, from: Square, direction: Direction, count: Int) -> Bool {
  match direction {
    :north => to.column == from.column and to.row == from.row - count
    :east => to.row == from.row and to.column == from.column + count
    :south => to.column == from.column and to.row == from.row + count
    :west => to.row == from.row and to.column == from.column - count
  }
}

// This is none unless that square is at sea.
pub spec fn square_ahead(from: Square, direction: Direction, count: Int) -> Square? {
  claim if result is some(to) { lies_ahead(to, from, direction, count) }

  column = from.column + direction.east_by * count
  row = from.row + direction.south_by * count
  if 0 <= column < sea_columns and 0 <= row < sea_rows { Square { column, row } } else { none }
}

pub spec fn steps_between(one: Square, other: Square) -> Int {
  max(one.column - other.column, other.column - one.column)
    + max(one.row - other.row, other.row - one.row)
}

// Counts steps north, east, south and west. Nothing moves diagonally.
pub fn Square.distance(self, other: Square) -> Int {
  (@column - other.column).abs() + (@row - other.row).abs()
}

// Includes this square, and any that are outside the sea.
pub fn Square.squares_within(self, steps: Int) -> List<Square> {
  claim every square: Square {
    if steps_between(self, square) <= steps { result.has(square) }
  }

  var squares = List<Square>()
  for east in -steps..=steps {
    left = steps - east.abs()
    for south in -left..=left {
      invariant every square: Square {
        if steps_between(self, square) <= steps
            and (square.column, square.row) < (@column + east, @row + south) {
          squares.has(square)
        }
      }

      squares.push(@step(:east, east).step(:south, south))
    }
  }

  squares
}

// How far the square lies in a direction, from the sea's north-west corner.
pub fn Square.along(self, direction: Direction) -> Int {
  @column * direction.east_by + @row * direction.south_by
}

pub fn Square.is_at_sea(self) -> Bool { 0 <= @column < sea_columns and 0 <= @row < sea_rows }

pub fn Square.is_ashore(self) -> Bool { @column >= sea_columns and 0 <= @row < sea_rows }

pub fn row_name(row: Int) -> Char { Char(u8(Int('a') + row)) }

// Players see a row's letter and a column's number, which counts from 1, as in g12.
pub fn Square.name(self) -> Text { "{row_name(@row)}{@column + 1}" }

// Returns none unless the word names a square of the sea.
pub fn parse_square(word: Str) -> Square? {
  letter = try word.get(0)
  number = try word.bytes[1..].parse_digits(10)
  if number > sea_columns { return none }
  square = Square { column: Int(number) - 1, row: Int(letter) - Int('a') }
  if square.is_at_sea() { square } else { none }
}

expect parse_square("a1") == Square { column: 0, row: 0 }
expect parse_square("m40") == Square { column: 39, row: 12 }

expect parse_square(each("", "a", "a0", "a41", "n1", "1a", "a-1", "é1", "a99999999999999999999"))
  is none

test "every square's name reads back" {
  square = Square { column: each(0..sea_columns), row: each(0..sea_rows) }
  expect parse_square(square.name()) == square
}
