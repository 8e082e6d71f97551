import ../share/grid { Grid, labels }
import ./helpers { squares }

fn patches_of(damaged: Str) -> List<Text> { patches(squares(damaged)).map(patch => labels(patch)) }

expect patches_of("") == []
expect patches_of("A1 C1 A3") == ["A1", "C1", "A3"]
expect patches_of("L1 A2") == ["L1", "A2"]

// The last square joins two patches that were apart until then.
expect patches_of("A1 C1 F1 F2 B2") == ["A1, C1, B2", "F1, F2"]

type Near = Int where 0 <= it < 7

test "patches match a flood from each square" (damaged: List<(Near, Near)>) {
  all = Grid { columns: 7, rows: 7 }.each_once(damaged.map(((row, column)) => Square {
    row,
    column,
  }))

  var expected = List<List<Square>>()
  for first in all {
    if expected.any(patch => patch.has(first)) { continue }
    var flooded: List<Square> = [first]
    for _ in all {
      flooded = all.filter(
        a => flooded.any(b => max((a.row - b.row).abs(), (a.column - b.column).abs()) < 2)
      )
    }

    expected.push(flooded)
  }

  expect patches(all) == expected
}
