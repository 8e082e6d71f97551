// The grid that a mural's design was scaled up with. Its columns are lettered from the left and its
// rows are numbered from the top, so A1 is the top left square.

const letters = "ABCDEFGHIJKLMNOPQRSTUVWXYZ"

// A row or a column, counted from 0.
pub type Line = Int where 0 <= it < 26
pub type LineCount = Int where 1 <= it <= 26

// Squares sort in reading order.
pub data Square { row: Line, column: Line }

pub Square is Ordered

pub fn column_label(column: Line) -> Text { "{Char(letters[column])}" }

pub fn Square.label(self) -> Text { "{column_label(@column)}{@row + 1}" }

pub fn labels(squares: [Square]) -> Text { squares.map(square => square.label()).join(", ") }

// The squares in reading order, with no repeats.
pub fn each_once(squares: [Square]) -> List<Square> {
  claim every square: Square { result.has(square) == squares.has(square) }
  claim every square: Square { result.count(it => it == square) <= 1 }

  var found = List<Square>()
  for square in squares {
    if not found.has(square) { found.push(square) }
  }

  found.sort()
  found
}

pub data Grid { columns: LineCount, rows: LineCount }

pub fn Grid.has(self, square: Square) -> Bool { square.column < @columns and square.row < @rows }

expect labels([Square { row: 0, column: 0 }, Square { row: 9, column: 2 }]) == "A1, C10"
