// Working out the paint and the equipment that it takes to repair some squares of a mural.
import ../share/grid { Square }
import ../share/paint { Paint }
import ../share/supplies { Batch, Equipment, Estimate }
import ./cover { cells_in_square }
import ./mural { Footing, Mural }

// A square in `clean_only` takes no paint, but she still has to reach it.
pub fn for_squares(mural: Mural, chosen: [Square], clean_only: [Square] = []) -> Estimate {
  claim every square: Square {
    result.squares.count(it => it == square) == Int(mural.grid.has(square) and chosen.has(square))
      and result.repainted.count(it => it == square)
        == Int(mural.grid.has(square) and chosen.has(square) and not clean_only.has(square))
  }

  claim has_right_paint(result, mural) and has_right_equipment(result, mural)

  // The pots are for the repainted squares' whole area, and over it only by rounding each up to a
  // cm².
  claim 0
    <= result.batches.sum(it => it.area_cm2)
      - result.repainted.size * mural.square_cm * mural.square_cm
    <= result.batches.size

  // She's never sent to work above 2 m with nothing to stand on, or above 4.5 m without a lift.
  claim every square in chosen {
    if mural.grid.has(square) {
      top = mural.base_cm + (mural.grid.rows - square.row) * mural.square_cm
      (top <= 200 or result.equipment is not :ground) and (top <= 450 or result.equipment is :lift)
    }
  }

  claim if result.equipment is :ladder { mural.footing is :level }

  squares = mural.grid.each_once(chosen)
  for_distinct(mural, squares, squares.filter(square => not clean_only.has(square)))
}

// There's one pot for each paint that shows in its repainted squares, sized for the area that
// shows.
pub spec fn has_right_paint(found: Estimate, mural: Mural) -> Bool {
  found.area_cm2 == found.squares.size * mural.square_cm * mural.square_cm
    and are_pots_for(found.batches, mural, found.repainted, mural.design.paints.size)
}

// The same, for the design's first `count` paints.
spec fn are_pots_for(pots: [Batch], mural: Mural, squares: [Square], count: Int) -> Bool {
  pots.size == range_list(0, count).count(i => area_of(mural, i, squares) > 0)
    and (every i in 0..count {
      if area_of(mural, i, squares) > 0 {
        any pot in pots { is_pot_for(pot, mural, i, squares) }
      }
    })
    and every pot in pots {
      any i in 0..count { is_pot_for(pot, mural, i, squares) }
    }
}

spec fn is_pot_for(pot: Batch, mural: Mural, paint: Int, squares: [Square]) -> Bool {
  0 <= paint < mural.design.paints.size
    and identical(pot.paint, mural.design.paints[paint])
    and pot.area_cm2 == area_of(mural, paint, squares)
    and is_right_size(pot)
}

// In cm², rounded up.
spec fn area_of(mural: Mural, paint: Int, squares: [Square]) -> Int {
  cells = squares.sum(it => cover.cells_of(mural.design, paint, it))
  (cells * mural.square_cm * mural.square_cm).ceil_div(10_000)
}

// A milliliter covers 10 cm² for each square meter that a liter does. The pot has enough for every
// coat and a tenth more, and the next smaller pot wouldn't, or couldn't be measured.
spec fn is_right_size(pot: Batch) -> Bool {
  needed = pot.area_cm2 * pot.paint.coats * 11
  parts = pot.paint.recipe.sum(it => Int(it.parts))
  pot.ml_per_part >= 2
    and pot.ml_per_part * parts * pot.paint.coverage * 100 >= needed
    and (pot.ml_per_part == 2 or (pot.ml_per_part - 1) * parts * pot.paint.coverage * 100 < needed)
}

// The top edge of its highest square decides what she stands on.
pub spec fn has_right_equipment(found: Estimate, mural: Mural) -> Bool {
  (every square in found.squares { top_of(mural, square) <= found.top_cm })
    and (if found.squares.is_empty() {
      found.top_cm == 0
    } else {
      any square in found.squares { top_of(mural, square) == found.top_cm }
    })
    and (found.equipment is :ground) == (found.top_cm <= 200)
    and (found.equipment is :ladder) == (200 < found.top_cm <= 450 and mural.footing is :level)
}

// Only which squares are chosen matters, and not how often or in what order.
pub proof fn a_square_counts_once(
  mural: Mural,
  few: [Square],
  many: [Square],
  clean_only: [Square],
) {
  require every square: Square { few.has(square) == many.has(square) }
  claim if for_squares(mural, few, clean_only) returns once {
    for_squares(mural, many, clean_only) == once
  }

  prove mural.grid.each_once(few) == mural.grid.each_once(many)
}

fn for_distinct(mural: Mural, squares: [Square], repainted: [Square]) -> Estimate {
  claim has_right_equipment(result, mural)

  top_cm = squares.map(square => top_of(mural, square)).max() else 0
  Estimate {
    squares,
    area_cm2: squares.size * mural.square_cm * mural.square_cm,
    repainted,
    batches: batches(mural, repainted),
    top_cm,
    equipment: equipment(top_cm, mural.footing),
  }
}

fn top_of(mural: Mural, square: Square) -> Int {
  // The top row ends at the mural's top edge, and each row is one square below the one before.
  claim result + square.row * mural.square_cm == mural.base_cm + mural.grid.rows * mural.square_cm

  mural.base_cm + (mural.grid.rows - square.row) * mural.square_cm
}

fn equipment(top_cm: Int, footing: Footing) -> Equipment {
  claim (result is :ground) == (top_cm <= 200)
  claim (result is :ladder) == (200 < top_cm <= 450 and footing is :level)

  if top_cm <= supplies.ground_reach_cm { return :ground }
  if top_cm <= supplies.ladder_reach_cm and footing is :level { :ladder } else { :lift }
}

// One for each paint that shows in the squares, with the widest area first.
fn batches(mural: Mural, squares: [Square]) -> List<Batch> {
  spec whole_cm2 = squares.size * mural.square_cm * mural.square_cm
  claim are_pots_for(result, mural, squares, mural.design.paints.size)
  claim whole_cm2 <= result.sum(it => it.area_cm2) <= whole_cm2 + result.size

  var found = List<Batch>()
  counts = cover.cells_by_paint(mural.design, squares)
  for i, cells in counts {
    invariant are_pots_for(found, mural, squares, i)
    invariant 0
      <= found.sum(it => it.area_cm2) * 10_000
        - counts[..i].sum() * mural.square_cm * mural.square_cm
      <= found.size * 10_000

    area_cm2 = (cells * mural.square_cm * mural.square_cm).ceil_div(cells_in_square)
    if area_cm2 > 0 { found.push(batch(mural.design.paints[i], area_cm2)) }
  }

  found.sorted_by(it => -it.area_cm2)
}

fn batch(paint: Paint, area_cm2: Size) -> Batch {
  claim identical(result.paint, paint) and result.area_cm2 == area_cm2 and is_right_size(result)

  // The same goes for the total that the page prints.
  spec needed = area_cm2 * paint.coats * 11
  claim result.ml() * paint.coverage * 100 >= needed
  claim result.ml_per_part == 2 or (result.ml() - paint.parts()) * paint.coverage * 100 < needed

  percent_to_cover = area_cm2 * paint.coats * (100 + supplies.spare_percent)
  cm2_per_ml = paint.coverage * 10
  ml_per_part = percent_to_cover.ceil_div(100 * cm2_per_ml * paint.parts())
  Batch { paint, area_cm2, ml_per_part: max(ml_per_part, supplies.smallest_part_ml) }
}
