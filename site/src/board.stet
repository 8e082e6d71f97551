// A mural with its grid over it.
import page
import extra/data_table/cells { Cell }
import ../../share/drawing { Wall }
import ../../share/grid { Square, column_label }
import ./picture { Picture }

// `tile` draws one element with the class "square" for each square.
pub view Board(wall: Wall, tile: view(Square), ...div) {
  live size = wall.drawing.grid

  <div class="board" style.--columns={@size.columns} style.--rows={@size.rows} ...>
    <div class="board-letters" aria-hidden="true">
      for column in 0..@size.columns { <span>{column_label(column)}</span> }
    </div>
    <div class="board-numbers" aria-hidden="true">
      for row in 0..@size.rows { <span>"{row + 1}"</span> }
    </div>
    <Picture wall={wall}/>
    <div class="board-squares">
      for row in 0..@size.rows {
        for column in 0..@size.columns { tile(Square { row, column }) }
      }
    </div>
  </div>
}

pub data Pick { square: Square, is_picked: Bool }

// A board whose squares are picked by a tap, by the arrow keys and Space, or by sweeping a mouse
// over them. A finger doesn't sweep, so that it can still scroll the page.
pub view PickBoard(
  wall: Wall,
  picked: [Square],
  label: fn(Square) -> Text,
  contents: view(Square),
  on.pick: Pick,
) {
  var id = page.uuid()
  var cursor = Square { row: 0, column: 0 }
  var pressed: Pick? = none
  var has_swept = false

  fn sweep_to(square: Square) {
    last = @pressed else return
    if not @has_swept { on.pick(last) }
    @has_swept = true
    @pressed = Pick { ..last, square }
    for passed in wall.drawing.grid.squares() {
      if passed == square or is_between(passed, last.square, square) {
        on.pick(Pick { ..last, square: passed })
      }
    }
  }

  fn move_cursor(move: cells.Move) {
    last = Cell { line: wall.drawing.grid.rows - 1, column: wall.drawing.grid.columns - 1 }
    next = Cell { line: @cursor.row, column: @cursor.column }.after(move, last, last.line)
    @cursor = Square { row: next.line, column: next.column }
    Window.focus("square-{@id}-{next.line}-{next.column}")
  }

  <Board
    wall={wall}
    role="group"
    aria-label="The squares of {wall.name}"
    on.pointerup={@pressed = none}
    on.pointerleave={@pressed = none}
    on.keydown={
      move_cursor(cells.move_for(event.key, event.ctrl or event.meta, false) else return)
      event.prevent_default()
    }
  >
    view tile(square) {
      toggle = Pick { square, is_picked: not picked.has(square) }
      <button
        type="button"
        class="square plain"
        id="square-{@id}-{square.row}-{square.column}"
        aria-label={label(square)}
        aria-pressed={picked.has(square)}
        tabindex={if square == @cursor { 0 } else { -1 }}
        on.focus={@cursor = square}
        on.pointerdown={
          @has_swept = false
          if event.button == 0 and not event.touch { @pressed = toggle }
        }
        on.pointerenter={sweep_to(square)}
        // A sweep that ends where it began also makes a click, which mustn't undo it.
        on.click={if not @has_swept or event.click_count == 0 { on.pick(toggle) }}
      >
        contents(square)
      </button>
    }
  </Board>
}

// Along a row or a column, where a quick mouse has crossed it without being reported there.
fn is_between(square: Square, from: Square, to: Square) -> Bool {
  is_in_line = from.row == square.row == to.row or from.column == square.column == to.column
  is_in_line and (from < square < to or to < square < from)
}

// A ticked box for each square, which a form reads as the list `ticked`.
pub view SquareTicks(squares: [Square]) {
  <div class="row">
    for square in squares key square {
      <label>
        <input type="checkbox" name="ticked" value={square.label()} checked/>{square.label()}
      </label>
    }
  </div>
}

pub fn ticked_among(squares: [Square], ticked: [Text]) -> List<Square> {
  squares.filter(square => ticked.has(square.label()))
}
