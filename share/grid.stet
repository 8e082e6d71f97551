// The grid that a mural's design was scaled up with. Its columns are lettered from the left and its
// rows are numbered from the top, so A1 is the top left square.

const letters = "ABCDEFGHIJKLMNOPQRSTUVWXYZ"

// A row or a column, counted from 0.
pub type Line = Int where 0 <= it < 26
pub type LineCount = Int where 1 <= it <= 26

// Squares sort in reading order.
pub data Square { row: Line, column: Line }

pub Square is Ordered

pub fn column_label(column: Line) -> Text { "{Char(letters[column])}" }

pub fn Square.label(self) -> Text { "{column_label(@column)}{@row + 1}" }

pub fn labels(squares: [Square]) -> Text { squares.map(square => square.label()).join(", ") }

pub data Grid { columns: LineCount, rows: LineCount }

pub fn Grid.has(self, square: Square) -> Bool { square.column < @columns and square.row < @rows }

// Whether these are one or more of its squares, with none repeated.
pub fn Grid.has_each_once(self, squares: [Square]) -> Bool {
  not squares.is_empty()
    and squares.all(square => @has(square) and squares.count(it => it == square) == 1)
}

// All of its squares, in reading order.
pub fn Grid.squares(self) -> List<Square> {
  claim every square: Square {
    result.count(it => it == square) == if @has(square) { 1 } else { 0 }
  }

  var all = List<Square>()
  for row in 0..@rows {
    for column in 0..@columns {
      invariant every square: Square {
        all.count(it => it == square)
          == if (square.row < row and square.column < @columns)
              or (square.row == row and square.column < column) {
                1
              } else {
                0
              }
      }

      all.push(Square { row, column })
    }
  }

  all
}

// Those of its squares that are among `chosen`, in reading order, however often each is there.
pub fn Grid.each_once(self, chosen: [Square]) -> List<Square> {
  claim every square: Square {
    result.count(it => it == square) == if @has(square) and chosen.has(square) { 1 } else { 0 }
  }

  @squares().filter(square => chosen.has(square))
}

expect labels([Square { row: 0, column: 0 }, Square { row: 9, column: 2 }]) == "A1, C10"
