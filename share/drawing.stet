// A mural's design as anyone may see it: flat shapes, with no recipes.
import ./grid { Grid }

// A square of the grid is this many of the design's units across, whatever its size on the wall.
pub const square_units = 100

// A shape may run past the edge of its wall.
pub type Coordinate = Int where -5_000 <= it <= 5_000

pub data Point { x: Coordinate, y: Coordinate }
pub data Color { red: u8, green: u8, blue: u8 }
pub data ColoredShape { color: Color, outline: List<Point> }

// The ground covers the wall, and each shape is painted over those before it.
pub data Drawing { grid: Grid, ground: Color, shapes: List<ColoredShape> }

pub data Wall { key id: Text, name: Text, place: Text, drawing: Drawing }
