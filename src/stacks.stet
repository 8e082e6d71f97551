// Laying a wall's open reports over one another.
import ../share/damage { Damage }
import ../share/grid { Square }
import ./report { Mark, Report }

// `damages` has what each report that's waiting on the square says of it.
pub data Stack { key square: Square, damages: List<Damage> }

// One for each square that a report is waiting on, in reading order.
pub fn of_reports(reports: [Report]) -> List<Stack> {
  claim every square: Square {
    (any stack in result { stack.square == square })
      == any it in reports { waits_on(it.marks, square) }
  }

  var by_square = Map<Square, List<Damage>>()
  for done, report in reports {
    invariant every square: Square {
      by_square.has(square) == any it in reports[..done] { waits_on(it.marks, square) }
    }

    spec earlier = by_square
    for at, mark in report.marks {
      invariant every square: Square {
        by_square.has(square) == (earlier.has(square) or waits_on(report.marks[..at], square))
      }

      if mark.outcome is :waiting { by_square.get_or_insert(mark.square, []).push(mark.damage) }
    }
  }

  by_square.map((square, damages) => Stack { square, damages }).sorted_by(stack => stack.square)
}

pub spec fn waits_on(marks: [Mark], square: Square) -> Bool {
  any mark in marks { mark.square == square and mark.outcome is :waiting }
}

// The kinds of damage that are waiting on any of these squares.
pub fn damages_on(stacks: [Stack], squares: [Square]) -> List<Damage> {
  Damage.all.filter(damage => stacks.any(it => squares.has(it.square) and it.damages.has(damage)))
}

// Splits squares into groups that touch, even at a corner. Each is a likely repair.
pub fn patches(squares: [Square]) -> List<List<Square>> {
  var found = List<List<Square>>()
  for square in squares {
    var merged: List<Square> = [square]
    for patch in found {
      if touches(patch, square) { merged.extend(patch) }
    }

    found.retain(patch => not touches(patch, square))
    found.push(merged.sorted())
  }

  found.sorted()
}

fn touches(patch: [Square], square: Square) -> Bool {
  patch.any(it => (it.row - square.row).abs() <= 1 and (it.column - square.column).abs() <= 1)
}
