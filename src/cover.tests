import ./helpers { square, squares }
import ./murals/sketch { mix }
import ./murals/town
import ./murals/train

fn on_train(labels: Str) -> List<Text> {
  design = train.mural().design
  var found = List<Text>()
  for i, count in cells_by_paint(design, squares(labels)) {
    if count > 0 { found.push("{design.paints[i].name} {count}") }
  }

  found
}

expect on_train("") == []
expect on_train("A1 B1") == ["Morning blue 20000"]

// D3 is the side of a carriage, with one window of 40 by 40 and a quarter of the next. The sky, the
// peak and the coupling are all hidden behind it.
expect on_train("D3") == ["Steam white 2000", "Carriage mustard 8000"]

// A2 has 40 by 10 of a carriage, and 45 by 12 of its roof.
expect on_train("A2") == ["Morning blue 9060", "Soot 540", "Carriage pine 400"]

test "every paint of every mural shows somewhere on its wall" {
  for (_, it) in town.murals() {
    expect cells_by_paint(it.design, it.grid.squares()).all(count => count > 0)
  }
}

// The slow way: a cell is in a shape if an odd number of its edges are to the cell's left.
fn is_inside(outline: [Point], x: Int, y: Int) -> Bool {
  var edges = 0
  for i, a in outline {
    b = outline[(i + 1) % outline.size]
    side = (2 * x + 1 - 2 * a.x) * (b.y - a.y) - (2 * y + 1 - 2 * a.y) * (b.x - a.x)
    if (a.y <= y < b.y and side >= 0) or (b.y <= y < a.y and side <= 0) { edges += 1 }
  }

  edges % 2 == 1
}

type NearB2 = Int where 50 <= it <= 250
type Corners = List<(NearB2, NearB2)> where 3 <= it.size <= 7

test "two overlapping shapes measure the same as they do cell by cell" (
  under: Corners,
  over: Corners,
) {
  set_time_limit(2m)
  (lower, upper) = (
    sketch.polygon(under.map(it => (Int(it.0), Int(it.1)))),
    sketch.polygon(over.map(it => (Int(it.0), Int(it.1)))),
  )
  var expected: List<Size> = [0, 0, 0]
  for y in 100..200 {
    for x in 100..200 {
      paint = if is_inside(upper, x, y) { 2 } else if is_inside(lower, x, y) { 1 } else { 0 }
      expected[paint] += 1
    }
  }

  design = Design {
    paints: List.filled(3, mix("Any", 0, [(:white, 1)], 8)),
    shapes: [Shape { paint: 1, outline: lower }, Shape { paint: 2, outline: upper }],
  }

  expect cells_by_paint(design, [square("B2")]) == expected
}
