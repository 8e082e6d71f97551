// A mural as it's saved: its design, its paints, and where it sits on its wall.
import ../share/drawing { ColoredShape, Drawing, Point, Wall }
import ../share/grid { Grid }
import ../share/paint { Paint }

// `paint` is a position in the design's paints.
pub data Shape { paint: Size, outline: List<Point> }

// Each shape is painted over those before it. The first paint is the ground, which covers the wall.
pub data Design { paints: List<Paint>, shapes: List<Shape> }
  where not paints.is_empty() and shapes.all(shape => shape.paint < paints.size)

// What a ladder would have to stand on.
pub type Footing = level | sloping

pub type SquareCm = Int where 10 <= it <= 200
pub type HeightCm = Int where 0 <= it <= 3_000

pub data Mural {
  name: Text,
  place: Text,
  grid: Grid,
  square_cm: SquareCm,  // the length of a square's side on the wall
  base_cm: HeightCm,    // from the ground to the mural's bottom edge
  footing: Footing,
  design: Design,
}

// All that a resident may see of a mural.
pub fn Mural.as_wall(self, id: Str) -> Wall {
  paints = @design.paints
  shapes =
    @design.shapes.map(it => ColoredShape { color: paints[it.paint].color, outline: it.outline })
  Wall {
    id,
    name: @name,
    place: @place,
    drawing: Drawing { grid: @grid, ground: paints[0].color, shapes },
  }
}
