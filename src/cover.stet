// Measuring how much of a square each paint covers. The square is cut into 100 by 100 cells, and
// each cell counts toward the paint that shows at its middle.
import ../share/drawing { Point, square_units }
import ../share/grid { Square }
import ./mural { Design, Shape }

pub const cells_in_square = square_units * square_units

// The number of cells that each of the design's paints has, over all of these squares.
pub fn cells_by_paint(design: Design, squares: [Square]) -> List<Size> {
  var counts = List<Size>.filled(design.paints.size, 0)
  for square in squares {
    (left, top) = (square.column * square_units, square.row * square_units)
    nearby = design.shapes.filter(shape => may_reach(shape.outline, left, top))
    for y in top..top + square_units {
      for paint in paints_along(nearby, left, y) { counts[paint] += 1 }
    }
  }

  counts
}

// Whether the box around an outline overlaps the square that has this corner.
fn may_reach(outline: [Point], left: Int, top: Int) -> Bool {
  outline.any(it => it.x > left)
    and outline.any(it => it.x < left + square_units)
    and outline.any(it => it.y > top)
    and outline.any(it => it.y < top + square_units)
}

// The paint that shows in each cell of one line of a square.
fn paints_along(shapes: [Shape], left: Int, y: Int) -> List<Size> {
  var line = List<Size>.filled(square_units, 0)
  for shape in shapes {
    // The line goes into the shape at one crossing, and out of it at the next.
    for span in crossings(shape.outline, y).chunks(2) {
      for x in max(span[0] - left, 0)..min(span[1] - left, square_units) { line[x] = shape.paint }
    }
  }

  line
}

// For each edge that crosses the middle of line `y`, the first cell whose middle is at or past it.
fn crossings(outline: [Point], y: Int) -> List<Int> {
  var found = List<Int>()
  for i, corner in outline {
    next = outline[(i + 1) % outline.size]
    (upper, lower) = if corner.y < next.y { (corner, next) } else { (next, corner) }
    if y < upper.y or y >= lower.y { continue }

    // Everything is doubled, so that the middles of cells are whole numbers.
    (across, down) = (lower.x - upper.x, lower.y - upper.y)
    offset = (2 * (y - upper.y) + 1) * across - down
    found.push(upper.x + offset.ceil_div(2 * down))
  }

  found.sorted()
}
