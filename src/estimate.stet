// Working out the paint and the equipment that it takes to repaint some squares of a mural.
import ../share/grid { Square }
import ../share/paint { Paint }
import ../share/supplies { Batch, Equipment, Estimate }
import ./cover { cells_in_square }
import ./mural { Footing, Mural }

pub fn for_squares(mural: Mural, reported: [Square]) -> Estimate {
  // She's never sent to paint above 2 m with nothing to stand on, or above 4.5 m without a lift.
  claim every square in reported {
    if mural.grid.has(square) {
      top = mural.base_cm + (mural.grid.rows - square.row) * mural.square_cm
      (top <= 200 or result.equipment is not :ground) and (top <= 450 or result.equipment is :lift)
    }
  }

  claim if result.equipment is :ladder { mural.footing is :level }

  for_distinct(mural, mural.grid.each_once(reported))
}

// Only which squares were reported matters, and not how often or in what order.
pub proof fn a_square_counts_once(mural: Mural, few: [Square], many: [Square]) {
  require every square: Square { few.has(square) == many.has(square) }
  claim if for_squares(mural, few) returns once { for_squares(mural, many) == once }

  prove mural.grid.each_once(few) == mural.grid.each_once(many)
}

fn for_distinct(mural: Mural, squares: [Square]) -> Estimate {
  top_cm = squares.map(square => top_of(mural, square)).max() else 0
  Estimate {
    squares,
    area_cm2: squares.size * mural.square_cm * mural.square_cm,
    batches: batches(mural, squares),
    top_cm,
    equipment: equipment(top_cm, mural.footing),
  }
}

fn top_of(mural: Mural, square: Square) -> Int {
  mural.base_cm + (mural.grid.rows - square.row) * mural.square_cm
}

fn equipment(top_cm: Int, footing: Footing) -> Equipment {
  claim (result is :ground) == (top_cm <= 200)
  claim (result is :ladder) == (200 < top_cm <= 450 and footing is :level)

  if top_cm <= supplies.ground_reach_cm { return :ground }
  if top_cm <= supplies.ladder_reach_cm and footing is :level { :ladder } else { :lift }
}

// One for each paint that shows in the squares, with the widest area first.
fn batches(mural: Mural, squares: [Square]) -> List<Batch> {
  var found = List<Batch>()
  for i, cells in cover.cells_by_paint(mural.design, squares) {
    area_cm2 = (cells * mural.square_cm * mural.square_cm).ceil_div(cells_in_square)
    if area_cm2 > 0 { found.push(batch(mural.design.paints[i], area_cm2)) }
  }

  found.sorted_by(it => -it.area_cm2)
}

fn batch(paint: Paint, area_cm2: Size) -> Batch {
  // A milliliter covers 10 cm² for each square meter that a liter does. The pot has enough for
  // every coat and a tenth more, and the next smaller pot wouldn't.
  spec needed = area_cm2 * paint.coats * 11
  claim result.ml() * paint.coverage * 100 >= needed
  claim result.ml_per_part == 2 or (result.ml() - paint.parts()) * paint.coverage * 100 < needed

  percent_to_cover = area_cm2 * paint.coats * (100 + supplies.spare_percent)
  cm2_per_ml = paint.coverage * 10
  ml_per_part = percent_to_cover.ceil_div(100 * cm2_per_ml * paint.parts())
  Batch { paint, area_cm2, ml_per_part: max(ml_per_part, supplies.smallest_part_ml) }
}
