import ../../share/grid { Grid }
import ../../share/paint { Paint }
import ../mural { Mural }
import ./sketch { Sketch, circle, mix, oval, polygon, rectangle }

const sky = mix("Morning blue", 0xb5d9e8, [(:white, 9), (:blue, 1)], 8)
const peak = mix("Far peak", 0x8799c4, [(:white, 14), (:blue, 5), (:red, 1)], 8)
const grass = mix("Bank green", 0x5c9a5a, [(:yellow, 5), (:green, 3), (:white, 2)], 8)
const steam = mix("Steam white", 0xfbfaf5, [(:white, 10)], 6, coats: 3)
const livery = mix("Engine red", 0xbf352c, [(:red, 8), (:oxide, 2)], 6, coats: 3)
const mustard = mix("Carriage mustard", 0xe5ab2f, [(:yellow, 6), (:ochre, 4)], 5, coats: 3)
const pine = mix("Carriage pine", 0x1f6157, [(:green, 9), (:white, 1)], 9)
const soot = mix("Soot", 0x2b2a2e, [(:black, 9), (:blue, 1)], 10)

pub fn mural() -> Mural {
  var wall = Sketch(sky)
  wall.fill(peak, [polygon([(100, 350), (300, 50), (430, 200), (530, 100), (760, 350)])])
  wall.fill(steam, [polygon([(300, 50), (350, 108), (315, 98), (292, 120), (262, 107)])])
  wall.fill(mustard, [circle(1140, 62, 38)])
  wall.fill(grass, [rectangle(0, 350, 1200, 50)])
  wall.fill(soot, [rectangle(0, 340, 1200, 10), rectangle(100, 282, 700, 8)])
  draw_carriage(edit wall, 60, pine)
  draw_carriage(edit wall, 300, mustard)
  draw_carriage(edit wall, 540, pine)
  draw_engine(edit wall)
  Mural {
    name: "The 7:15 to Town",
    place: "Underpass, Station Road",
    grid: Grid { columns: 12, rows: 4 },
    square_cm: 50,
    base_cm: 50,
    footing: :level,
    design: wall.design(),
  }
}

fn draw_carriage(edit wall: Sketch, x: Int, paint: Paint) {
  wall.fill(paint, [rectangle(x, 190, 220, 110)])
  wall.fill(steam, [20, 90, 160].map(offset => rectangle(x + offset, 210, 40, 40)))
  wall.fill(soot, [
    rectangle(x - 5, 178, 230, 12),
    circle(x + 45, 320, 20),
    circle(x + 175, 320, 20),
  ])
}

fn draw_engine(edit wall: Sketch) {
  wall.fill(steam, [
    circle(1010, 112, 22), oval(950, 78, 44, 30), oval(840, 58, 72, 36), oval(700, 48, 58, 22),
  ])
  wall.fill(soot, [
    polygon([(1000, 145), (1050, 145), (1040, 215), (1010, 215)]),
    oval(1070, 255, 22, 45),
  ])
  wall.fill(mustard, [circle(940, 210, 22)])
  wall.fill(livery, [rectangle(780, 160, 100, 140), rectangle(880, 210, 190, 90)])
  wall.fill(steam, [rectangle(805, 182, 50, 48)])
  wall.fill(soot, [rectangle(770, 148, 120, 12), polygon([(1060, 295), (1125, 335), (1060, 335)])])
  for (x, radius) in [(835, 42), (935, 30), (1012, 30)] {
    wall.fill(soot, [circle(x, 340 - radius, radius)])
    wall.fill(mustard, [circle(x, 340 - radius, 10)])
  }
}
