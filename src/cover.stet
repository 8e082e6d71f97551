// Measuring how much of a square each paint covers. The square is cut into 100 by 100 cells, and
// each cell counts toward the paint that shows at its middle.
part proofs/cover

import ../share/drawing { Coordinate, Point, square_units }
import ../share/grid { Square }
import ./mural { Design, Shape }

pub const cells_in_square = square_units * square_units

// ## What's measured

pub spec fn cells_of(design: Design, paint: Int, square: Square) -> Int {
  (left, top) = (square.column * 100, square.row * 100)
  range_list(top, top + 100).sum(y => cells_along(design.shapes, paint, left, y))
}

spec fn cells_along(shapes: [Shape], paint: Int, left: Int, y: Int) -> Int {
  range_list(left, left + 100).map(x => paint_at(shapes, x, y)).count(it => it == paint)
}

// The paint of the last shape that encloses the cell's middle, or else the ground's.
spec fn paint_at(shapes: [Shape], x: Int, y: Int) -> Int {
  last = shapes.last() else return 0
  if encloses(last.outline, x, y) { last.paint } else { paint_at(shapes[..shapes.size - 1], x, y) }
}

spec fn encloses(outline: [Point], x: Int, y: Int) -> Bool {
  edges_to_the_left(outline, outline.size, x, y) % 2 == 1
}

// How many of an outline's first `count` edges pass to the left of the cell's middle.
spec fn edges_to_the_left(outline: [Point], count: Int, x: Int, y: Int) -> Int {
  if count <= 0 or count > outline.size { return 0 }
  edges_to_the_left(outline, count - 1, x, y)
    + Int(passes_left(outline[count - 1], outline[count % outline.size], x, y))
}

spec fn passes_left(a: Point, b: Point, x: Int, y: Int) -> Bool {
  side = (2 * x + 1 - 2 * a.x) * (b.y - a.y) - (2 * y + 1 - 2 * a.y) * (b.x - a.x)
  (a.y <= y < b.y and side >= 0) or (b.y <= y < a.y and side <= 0)
}

// ## Measuring it, a line at a time

// The number of cells that each of the design's paints has, over all of these squares.
pub fn cells_by_paint(design: Design, squares: [Square]) -> List<Size> {
  claim result.size == design.paints.size
  claim every paint, cells in result { cells == squares.sum(it => cells_of(design, paint, it)) }
  claim result.sum() == squares.size * 10_000

  var counts = List<Size>.filled(design.paints.size, 0)
  for square in squares { count_square(edit counts, design, square) }

  counts
}

fn count_square(edit counts: List<Size>, design: Design, square: Square) {
  claim counts.size == (old counts).size and counts.sum() == (old counts).sum() + 10_000
  claim every paint, cells in counts {
    cells == (old counts)[paint] + cells_of(design, paint, square)
  }

  (left, top) = (square.column * square_units, square.row * square_units)
  nearby = design.shapes.filter(shape => may_reach(shape.outline, left, top))
  for y in top..top + square_units {
    invariant counts.size == (old counts).size
      and counts.sum() == (old counts).sum() + (y - top) * 100

    line = paints_along(nearby, left, y)
    prove every x in left..left + 100 {
      paint_at(nearby, x, y) == paint_at(design.shapes, x, y)
    } by {
      only_nearby_shapes_show(design.shapes, left, top, x, y)
    }

    prove every paint in 0..counts.size {
      line.count(it => it == paint) == cells_along(design.shapes, paint, left, y)
    }

    count_line(edit counts, line)
  }
}

fn count_line(edit counts: List<Size>, line: [Size]) {
  claim counts.size == (old counts).size and counts.sum() == (old counts).sum() + line.size
  claim every paint, cells in counts {
    cells == (old counts)[paint] + line.count(it => it == paint)
  }

  for shown in line { counts[shown] += 1 }
}

// Whether the box around an outline overlaps the square that has this corner.
fn may_reach(outline: [Point], left: Int, top: Int) -> Bool {
  outline.any(it => it.x > left)
    and outline.any(it => it.x < left + square_units)
    and outline.any(it => it.y > top)
    and outline.any(it => it.y < top + square_units)
}

// The paint that shows in each cell of one line of a square.
fn paints_along(shapes: [Shape], left: Coordinate, y: Int) -> List<Size> {
  claim result.size == 100
  claim every x, paint in result { paint == paint_at(shapes, left + x, y) }

  var line = List<Size>.filled(square_units, 0)
  for shape in shapes {
    paint_spans(edit line, left, crossings(shape.outline, y), shape.paint)
  }

  line
}

// The line goes into a shape at one crossing, and out of it at the next.
fn paint_spans(edit line: List<Size>, left: Int, ends: [Int], paint: Size) {
  proved require line.size == 100 and ends.size % 2 == 0
  proved require every i in 0..ends.size {
    every j in 0..i { ends[j] <= ends[i] }
  }

  claim line.size == 100
  claim every x, shown in line {
    shown == if ends.count(it => it <= left + x) % 2 == 1 { paint } else { (old line)[x] }
  }

  for span in 0..ends.size / 2 {
    invariant every x, shown in line {
      passed = ends.count(it => it <= left + x)
      shown == if passed % 2 == 1 and passed < 2 * span { paint } else { (old line)[x] }
    }

    (start, end) = (max(ends[2 * span] - left, 0), min(ends[2 * span + 1] - left, square_units))
    prove every x in 0..100 {
      (start <= x < end) == (ends.count(it => it <= left + x) == 2 * span + 1)
    } by {
      sorted_count(ends, 2 * span, left + x)
    }

    for x in start..end { line[x] = paint }
  }
}

// For each edge that crosses the middle of line `y`, the first cell whose middle is at or past it.
fn crossings(outline: [Point], y: Int) -> List<Int> {
  claim result.size % 2 == 0
  claim every i in 0..result.size {
    every j in 0..i { result[j] <= result[i] }
  }

  claim every x: Int {
    result.count(it => it <= x) == edges_to_the_left(outline, outline.size, x, y)
  }

  var found = List<Int>()
  for i, corner in outline {
    invariant outline.is_empty()
      or found.size % 2 == Int((outline[0].y <= y) != (outline[i % outline.size].y <= y))

    if crossing(corner, outline[(i + 1) % outline.size], y) is some(at) { found.push(at) }
  }

  found.sorted()
}

fn crossing(corner: Point, next: Point, y: Int) -> Int? {
  claim (result is none) == ((corner.y <= y) == (next.y <= y))
  claim every x: Int {
    passes_left(corner, next, x, y) == (result is some(at) and at <= x)
  }

  (upper, lower) = if corner.y < next.y { (corner, next) } else { (next, corner) }
  if y < upper.y or y >= lower.y { return none }

  // Everything is doubled, so that the middles of cells are whole numbers.
  (across, down) = (lower.x - upper.x, lower.y - upper.y)
  offset = (2 * (y - upper.y) + 1) * across - down
  upper.x + offset.ceil_div(2 * down)
}
