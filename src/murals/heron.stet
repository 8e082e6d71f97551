import ../../share/grid { Grid }
import ../mural { Mural }
import ./sketch { Sketch, circle, mix, oval, polygon, rectangle, stroke, waves }

const apricot = mix("Dawn apricot", 0xf6c9a0, [(:white, 16), (:ochre, 3), (:red, 1)], 8)
const coral = mix("Cloud coral", 0xee9b7f, [(:white, 6), (:red, 2), (:yellow, 2)], 8)
const gold = mix("Sun gold", 0xf4b02e, [(:yellow, 8), (:ochre, 1), (:red, 1)], 7, coats: 3)
const sage = mix("Hill sage", 0x8fae8b, [(:white, 6), (:ochre, 2), (:green, 2)], 8)
const teal = mix("Millpond teal", 0x2f8189, [(:green, 4), (:white, 4), (:blue, 2)], 8)
const reed = mix("Reed green", 0x1f4d3d, [(:green, 6), (:ochre, 3), (:black, 1)], 9)
const chalk = mix("Feather white", 0xf7f3e8, [(:white, 19), (:ochre, 1)], 6, coats: 3)
const slate = mix("Wing slate", 0x66799c, [(:white, 6), (:blue, 3), (:black, 1)], 8)
const ink = mix("Crest ink", 0x232a3d, [(:black, 6), (:blue, 4)], 10)
const rust = mix("Bulrush rust", 0x9c4a2c, [(:oxide, 8), (:ochre, 2)], 9)

pub fn mural() -> Mural {
  var wall = Sketch(apricot)
  draw_pond(edit wall)
  draw_heron(edit wall)
  draw_reeds(edit wall)
  Mural {
    name: "Heron at Dawn",
    place: "Pump house, Mill Lane",
    grid: Grid { columns: 12, rows: 8 },
    square_cm: 60,
    base_cm: 20,
    footing: :level,
    design: wall.design(),
  }
}

fn draw_pond(edit wall: Sketch) {
  wall.fill(coral, [circle(850, 340, 235), oval(150, 130, 190, 26), oval(260, 185, 120, 18)])
  wall.fill(gold, [circle(850, 340, 160)])
  wall.fill(chalk, [oval(1080, 130, 150, 22), oval(1000, 172, 90, 14)])
  wall.fill(sage, [waves((1200, 800), 440, 45, 820, shift: 150)])
  wall.fill(teal, [rectangle(0, 550, 1200, 250)])
  wall.fill(gold, [oval(850, 585, 150, 10), oval(850, 625, 105, 9), oval(850, 662, 60, 8)])
  wall.fill(sage, [oval(660, 745, 62, 17), oval(750, 715, 40, 11), oval(290, 755, 48, 13)])
  wall.fill(coral, [
    polygon([(632, 712), (650, 722), (660, 698), (670, 722), (688, 712), (676, 744), (644, 744)]),
  ])
}

fn draw_heron(edit wall: Sketch) {
  wall.fill(chalk, [oval(455, 712, 85, 9)])
  wall.fill(ink, [
    stroke([(435, 470), (430, 712)], 10),
    stroke([(470, 460), (505, 590)], 10),
    stroke([(505, 585), (478, 712)], 10),
  ])
  wall.fill(gold, [polygon([(585, 128), (725, 168), (582, 162)])])
  wall.fill(chalk, [
    oval(440, 410, 135, 76, tilt: -25),
    stroke([(510, 395), (595, 320), (490, 220), (535, 140)], 44),
    oval(555, 140, 46, 29, tilt: 10),
  ])
  wall.fill(slate, [
    oval(410, 405, 125, 58, tilt: -27),
    polygon([(325, 415), (225, 540), (400, 465)]),
  ])
  wall.fill(ink, [
    polygon([(290, 475), (225, 540), (370, 470)]),
    stroke([(570, 118), (510, 105), (440, 140)], 11),
    circle(570, 138, 6),
  ])
}

fn draw_reeds(edit wall: Sketch) {
  for (x, top) in [(45, 400), (105, 330), (160, 450), (1040, 470), (1100, 370), (1155, 430)] {
    wall.fill(reed, [stroke([(x, 800), (x, top - 60)], 8), oval(x + 26, 710, 13, 140, tilt: 12)])
    wall.fill(rust, [oval(x, top, 14, 44)])
  }
}
