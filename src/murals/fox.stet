import ../../share/grid { Grid }
import ../mural { Mural }
import ./sketch { Sketch, circle, mix, oval, polygon, rectangle, waves }

const butter = mix("Butter sky", 0xf7e8b5, [(:white, 17), (:yellow, 2), (:ochre, 1)], 6)
const wheat = mix("Wheat", 0xe3b95a, [(:ochre, 5), (:white, 3), (:yellow, 2)], 6)
const meadow = mix("Meadow green", 0x8bab4c, [(:yellow, 6), (:green, 2), (:white, 2)], 6)
const leaf = mix("Apple leaf", 0x35704a, [(:green, 6), (:yellow, 3), (:oxide, 1)], 7)
const apple = mix("Pippin red", 0xd4382c, [(:red, 9), (:yellow, 1)], 5, coats: 3)
const fur = mix("Fox orange", 0xdd6f2a, [(:yellow, 5), (:red, 3), (:oxide, 2)], 5, coats: 3)
const cream = mix("Bib cream", 0xfffaf0, [(:white, 19), (:yellow, 1)], 5, coats: 3)
const bark = mix("Bark brown", 0x47302a, [(:oxide, 6), (:black, 4)], 8)

pub fn mural() -> Mural {
  var wall = Sketch(butter)
  wall.fill(cream, [circle(520, 130, 75)])
  wall.fill(wheat, [waves((1200, 600), 340, 40, 900, shift: 500)])
  wall.fill(meadow, [waves((1200, 600), 450, 22, 1100)])
  draw_tree(edit wall, 170, 200)
  draw_tree(edit wall, 1040, 180)
  draw_fox(edit wall)
  Mural {
    name: "Fox in the Orchard",
    place: "Playground wall, School Hill",
    grid: Grid { columns: 12, rows: 6 },
    square_cm: 50,
    base_cm: 50,
    footing: :sloping,
    design: wall.design(),
  }
}

fn draw_tree(edit wall: Sketch, x: Int, y: Int) {
  wall.fill(bark, [polygon([(x - 14, y), (x + 14, y), (x + 26, 500), (x - 26, 500)])])
  wall.fill(leaf, [circle(x, y - 50, 100), circle(x - 65, y + 30, 80), circle(x + 65, y + 30, 80)])
  apples = [(-30, -95), (45, -60), (-85, 25), (-10, 0), (80, 45), (-45, 70)]
  wall.fill(apple, apples.map(((across, down)) => circle(x + across, y + down, 16)))
  wall.fill(apple, [circle(x - 90, 535, 17)])
}

fn draw_fox(edit wall: Sketch) {
  wall.fill(bark, [530, 570, 675, 715].map(x => rectangle(x, 440, 20, 105)))
  wall.fill(fur, [oval(425, 370, 115, 46, tilt: 24), oval(630, 415, 135, 60)])
  wall.fill(cream, [
    polygon([(290, 305), (370, 304), (360, 330), (378, 345), (350, 350), (345, 375), (318, 345)]),
    oval(742, 400, 34, 56, tilt: 20),
  ])
  wall.fill(bark, [
    polygon([(695, 290), (700, 205), (755, 268)]),
    polygon([(835, 290), (830, 205), (775, 268)]),
  ])
  wall.fill(fur, [
    polygon([(700, 270), (765, 255), (830, 270), (858, 335), (765, 400), (672, 335)]),
  ])
  wall.fill(cream, [
    polygon([(672, 335), (738, 340), (765, 400)]),
    polygon([(858, 335), (792, 340), (765, 400)]),
  ])
  wall.fill(bark, [circle(732, 318, 8), circle(798, 318, 8), circle(765, 394, 11)])
}
