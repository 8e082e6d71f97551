// Tools for drawing a mural. Every shape ends up as a polygon, so the outline that a page shows is
// the very one that paint is measured from.
import ../../share/drawing { Color, Point }
import ../../share/paint { Coats, Coverage, Ingredient, Paint, Parts, Stock }
import ../mural { Design, Shape }

pub fn mix(
  name: Str,
  rgb: u32,
  recipe: [(Stock, Parts)],
  coverage: Coverage,
  coats: Coats = 2,
) -> Paint {
  Paint {
    name,
    color: Color { red: u8.wrap(rgb >> 16), green: u8.wrap(rgb >> 8), blue: u8.wrap(rgb) },
    recipe: recipe.map(((stock, parts)) => Ingredient { stock, parts }),
    coverage,
    coats,
  }
}

pub type Sketch { paints: List<Paint>, shapes: List<Shape> = [] }

pub fn Sketch.new(ground: Paint) -> Sketch { Sketch { paints: [ground] } }

pub fn Sketch.fill(edit self, paint: Paint, outlines: [List<Point>]) {
  position = @paints.find(paint) else @paints.size
  if position == @paints.size { @paints.push(paint) }
  for outline in outlines { @shapes.push(Shape { paint: position, outline }) }
}

pub fn Sketch.design(self) -> Design { Design { paints: @paints, shapes: @shapes } }

pub fn polygon(corners: [(Int, Int)]) -> List<Point> { corners.map(((x, y)) => Point { x, y }) }

pub fn rectangle(x: Int, y: Int, width: Int, height: Int) -> List<Point> {
  polygon([(x, y), (x + width, y), (x + width, y + height), (x, y + height)])
}

// `across` and `down` are its radii, and it's turned clockwise by `tilt` degrees.
pub fn oval(x: Int, y: Int, across: Int, down: Int, tilt: Int = 0) -> List<Point> {
  corners = (max(across, down) / 2).clamp(14, 56)
  turn = F64(tilt).to_radians()
  List.filled_by(corners, corner => {
    angle = (360.0 * F64(corner) / F64(corners)).to_radians()
    (u, v) = (F64(across) * angle.cos(), F64(down) * angle.sin())
    nearest(F64(x) + u * turn.cos() - v * turn.sin(), F64(y) + u * turn.sin() + v * turn.cos())
  })
}

pub fn circle(x: Int, y: Int, radius: Int) -> List<Point> { oval(x, y, radius, radius) }

// All that's below a wavy line across a wall of this size, for hills and water.
pub fn waves(wall: (Int, Int), y: Int, swell: Int, length: Int, shift: Int = 0) -> List<Point> {
  (width, height) = wall
  steps = 60
  crest = List.filled_by(steps + 1, step => {
    x = width * step / steps
    angle = (360.0 * F64(x + shift) / F64(length)).to_radians()
    nearest(F64(x), F64(y) + F64(swell) * angle.sin())
  })

  crest + polygon([(width, height), (0, height)])
}

// A brush stroke that curves along `path`.
pub fn stroke(path: [(Int, Int)], width: Int) -> List<Point> {
  var spine = path.map(((x, y)) => (F64(x), F64(y)))
  if path.size > 2 { spine = rounded(rounded(rounded(spine))) }
  edge(spine, F64(width) / 2.0) + edge(spine.reversed(), F64(width) / 2.0)
}

// Cuts each corner off a path, and leaves its ends where they are.
fn rounded(path: [(F64, F64)]) -> List<(F64, F64)> {
  var cut: List<(F64, F64)> = [path[0]]
  for i in 1..path.size {
    (a, b) = (path[i - 1], path[i])
    for share in [0.25, 0.75] {
      cut.push((a.0 + (b.0 - a.0) * share, a.1 + (b.1 - a.1) * share))
    }
  }

  cut.push(path[path.size - 1])
  cut
}

// The line that runs beside a path, at this distance from it.
fn edge(path: [(F64, F64)], distance: F64) -> List<Point> {
  List.filled_by(path.size, i => {
    (behind, ahead) = (path[max(i - 1, 0)], path[min(i + 1, path.size - 1)])
    heading = (ahead.1 - behind.1).atan2(ahead.0 - behind.0)
    nearest(path[i].0 + distance * heading.sin(), path[i].1 - distance * heading.cos())
  })
}

fn nearest(x: F64, y: F64) -> Point {
  Point { x: x.round().to_int_clamped(), y: y.round().to_int_clamped() }
}
