// Drawing a mural.
import ../../share/drawing { Color, Drawing, Point, Wall, square_units }

pub view Picture(wall: Wall) {
  live width = wall.drawing.grid.columns * square_units
  live height = wall.drawing.grid.rows * square_units
  live ground = wall.drawing.ground

  <svg
    class="picture"
    viewBox="0 0 {@width} {@height}"
    role="img"
    aria-label="The design of {wall.name}"
  >
    // The inner svg cuts off the shapes that run past the wall's edge.
    <svg width={@width} height={@height}>
      <rect
        width={@width}
        height={@height}
        fill="rgb({@ground.red} {@ground.green} {@ground.blue})"
      />
      for i, shape in wall.drawing.shapes key i {
        color = shape.color
        <polygon points={points(shape.outline)} fill="rgb({color.red} {color.green} {color.blue})"/>
      }
    </svg>
  </svg>
}

fn points(outline: [Point]) -> Text { outline.map(point => "{point.x},{point.y}").join(" ") }

// A wall to choose. `children` goes under its name.
pub view WallCard(wall: Wall, children: view(), ...a) {
  <li>
    <a class="wall-card" ...>
      <Picture wall={wall}/>
      <div>
        <h2>{wall.name}</h2>
        <p class="muted">{wall.place}</p>
        children()
      </div>
    </a>
  </li>
}
