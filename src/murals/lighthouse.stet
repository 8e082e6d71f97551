import ../../share/grid { Grid }
import ../mural { Mural }
import ./sketch { Sketch, circle, mix, oval, polygon, rectangle, waves }

const night = mix("Harbor night", 0x1e2f5c, [(:blue, 7), (:black, 2), (:white, 1)], 7)
const dusk = mix("Dusk blue", 0x3a5594, [(:blue, 7), (:white, 3)], 7)
const beam = mix("Lamp yellow", 0xfbdd72, [(:yellow, 6), (:white, 4)], 6, coats: 3)
const foam = mix("Foam white", 0xf1f4f4, [(:white, 19), (:blue, 1)], 5, coats: 3)
const signal = mix("Signal red", 0xcf3f33, [(:red, 9), (:oxide, 1)], 6, coats: 3)
const swell = mix("Swell green", 0x2b8f93, [(:green, 5), (:white, 4), (:blue, 1)], 7)
const basalt = mix("Basalt", 0x2a2730, [(:black, 8), (:oxide, 1), (:white, 1)], 8)

pub fn mural() -> Mural {
  var wall = Sketch(night)
  draw_sky(edit wall)
  draw_tower(edit wall)
  draw_sea(edit wall)
  Mural {
    name: "The Harbor Light",
    place: "Gable of the ferry office, Quay Street",
    grid: Grid { columns: 9, rows: 9 },
    square_cm: 80,
    base_cm: 100,
    footing: :level,
    design: wall.design(),
  }
}

fn draw_sky(edit wall: Sketch) {
  wall.fill(dusk, [waves((900, 900), 480, 30, 700)])
  wall.fill(foam, [circle(110, 370, 52)])
  wall.fill(night, [circle(134, 356, 46)])
  stars = [(70, 50), (190, 85), (470, 50), (560, 380), (690, 425), (830, 400), (640, 30)]
  wall.fill(foam, stars.map(((x, y)) => circle(x, y, 6)))
  wall.fill(beam, [
    polygon([(330, 200), (900, 60), (900, 330)]),
    polygon([(330, 200), (0, 130), (0, 265)]),
  ])
}

fn draw_tower(edit wall: Sketch) {
  for band in 0..5 {
    (top, half) = (260 + band * 90, 55 + band * 9)
    corners = [(330 - half, top), (330 + half, top), (339 + half, top + 90), (321 - half, top + 90)]
    wall.fill(if band % 2 == 0 { foam } else { signal }, [polygon(corners)])
  }

  wall.fill(basalt, [rectangle(285, 155, 90, 90), rectangle(255, 240, 150, 22)])
  wall.fill(beam, [rectangle(296, 165, 68, 70)])
  wall.fill(signal, [polygon([(265, 157), (330, 90), (395, 157)]), circle(330, 85, 10)])
  wall.fill(basalt, [oval(330, 305, 12, 22), oval(330, 485, 12, 22), oval(330, 700, 24, 52)])
}

fn draw_sea(edit wall: Sketch) {
  wall.fill(foam, [polygon([(700, 520), (700, 680), (600, 680)])])
  wall.fill(beam, [polygon([(712, 555), (712, 680), (785, 680)])])
  wall.fill(signal, [polygon([(590, 692), (805, 692), (765, 750), (625, 750)])])
  wall.fill(swell, [waves((900, 900), 735, 10, 180)])
  wall.fill(basalt, [
    polygon([(110, 830), (180, 735), (220, 705), (440, 705), (490, 760), (560, 830)]),
  ])
  wall.fill(foam, [waves((900, 900), 800, 18, 225, shift: 60)])
  wall.fill(dusk, [waves((900, 900), 820, 18, 225, shift: 45)])
}
