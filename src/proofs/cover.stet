// Lemmas for cover.stet.
part of cover

proof fn sorted_count(ends: [Int], at: Int, x: Int) {
  require 0 <= at < ends.size and every i in 0..ends.size {
    every j in 0..i { ends[j] <= ends[i] }
  }

  claim (ends[at] <= x) == (ends.count(it => it <= x) > at)
}

proof fn only_nearby_shapes_show(
  shapes: [Shape],
  left: Coordinate,
  top: Coordinate,
  x: Int,
  y: Int,
) {
  require left <= x < left + 100 and top <= y < top + 100
  claim paint_at(shapes.filter(shape => may_reach(shape.outline, left, top)), x, y)
    == paint_at(shapes, x, y)

  if shapes.last() is some(last) {
    only_nearby_shapes_show(shapes[..shapes.size - 1], left, top, x, y)
    no_edges_pass(last.outline, last.outline.size, x, y)
    edges_pass_in_pairs(last.outline, last.outline.size, x, y)
  }
}

// This is for an outline that's wholly above the cell, below it, or to its right.
proof fn no_edges_pass(outline: [Point], count: Int, x: Int, y: Int) {
  require 0 <= count <= outline.size
  claim if outline.all(it => it.y <= y)
      or outline.all(it => it.y > y)
      or outline.all(it => it.x > x) {
    edges_to_the_left(outline, count, x, y) == 0
  }

  if count > 0 { no_edges_pass(outline, count - 1, x, y) }
}

// An outline that's wholly to the cell's left passes it each time that it goes up or down past its
// line, and ends where it began.
proof fn edges_pass_in_pairs(outline: [Point], count: Int, x: Int, y: Int) {
  require 0 <= count <= outline.size
  claim if outline.size > 0 and outline.all(it => it.x <= x) {
    edges_to_the_left(outline, count, x, y) >= 0
      and edges_to_the_left(outline, count, x, y) % 2
        == Int((outline[0].y <= y) != (outline[count % outline.size].y <= y))
  }

  if count > 0 { edges_pass_in_pairs(outline, count - 1, x, y) }
}
