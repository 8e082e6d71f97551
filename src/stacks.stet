// Laying a wall's open reports over one another.
import ../share/damage { Damage }
import ../share/grid { Square }
import ./report { Mark, Report }

// A taller stack wouldn't fit in its square.
const most_layers = 4

pub data Tally { damage: Damage, count: Int }

// What the reports that are waiting on a square say of it. `tallies` counts them all, by kind, and
// `layers` has the last few.
pub data Stack { key square: Square, tallies: List<Tally>, layers: List<Damage> }

// One for each square that a report is waiting on, in reading order.
pub fn of_reports(reports: [Report]) -> List<Stack> {
  claim every square: Square {
    (any stack in result { stack.square == square })
      == any it in reports { waits_on(it.marks, square) }
  }

  var by_square = Map<Square, List<Damage>>()
  for done, report in reports {
    invariant every square: Square {
      by_square.has(square) == any it in reports[..done] { waits_on(it.marks, square) }
    }

    spec earlier = by_square
    for at, mark in report.marks {
      invariant every square: Square {
        by_square.has(square) == (earlier.has(square) or waits_on(report.marks[..at], square))
      }

      if mark.outcome is :waiting { by_square.get_or_insert(mark.square, []).push(mark.damage) }
    }
  }

  by_square.map((square, damages) => stack_of(square, damages)).sorted_by(stack => stack.square)
}

fn stack_of(square: Square, damages: [Damage]) -> Stack {
  all = Damage.all.map(damage => Tally { damage, count: damages.count(it => it == damage) })
  Stack {
    square,
    tallies: all.filter(it => it.count > 0),
    layers: damages[max(damages.size - most_layers, 0)..],
  }
}

pub spec fn waits_on(marks: [Mark], square: Square) -> Bool {
  any mark in marks { mark.square == square and mark.outcome is :waiting }
}

// The kinds of damage that are waiting on any of these squares.
pub fn damages_on(stacks: [Stack], squares: [Square]) -> List<Damage> {
  tallies = stacks.filter(it => squares.has(it.square)).flat_map(it => it.tallies)
  Damage.all.filter(damage => tallies.any(it => it.damage == damage))
}

// Splits squares into groups that touch, even at a corner. Each is a likely repair.
pub fn patches(squares: [Square]) -> List<List<Square>> {
  var found = List<List<Square>>()
  for square in squares {
    var merged: List<Square> = [square]
    for patch in found {
      if touches(patch, square) { merged.extend(patch) }
    }

    found.retain(patch => not touches(patch, square))
    found.push(merged.sorted())
  }

  found.sorted()
}

fn touches(patch: [Square], square: Square) -> Bool {
  patch.any(it => (it.row - square.row).abs() <= 1 and (it.column - square.column).abs() <= 1)
}
