// Getting a day's squares on one wall ready.
import ../share/damage { Damage }
import ../share/grid { Square }
import ../share/treatment { Treatment }
import ./access { Filed }
import ./report { Report }

// Each kind of damage that's waiting on each square, once, however many people reported it.
pub type Waiting = Set<(Square, Damage)>

pub fn waiting_in(reports: [Filed]) -> Waiting {
  claim every square: Square {
    every damage: Damage {
      result.has((square, damage)) == any it in reports { waits_with(it.report, square, damage) }
    }
  }

  var found = Waiting()
  for filed in reports {
    for mark in filed.report.marks {
      if mark.outcome is :waiting { found.add((mark.square, mark.damage)) }
    }
  }

  found
}

pub spec fn waits_with(report: Report, square: Square, damage: Damage) -> Bool {
  any mark in report.marks {
    mark.square == square and mark.damage == damage and mark.outcome is :waiting
  }
}

// The squares of one repair that have the same treatment, and the same damage waiting.
pub data Step { treatment: Treatment, damage: Damage, squares: List<Square> }

pub fn steps(squares: [Square], clean_only: [Square], waiting: Waiting) -> List<Step> {
  claim every step in result {
    not step.squares.is_empty() and every square in step.squares {
      squares.has(square)
        and waiting.has((square, step.damage))
        and (step.treatment is :clean) == clean_only.has(square)
    }
  }

  claim every square in squares {
    every damage: Damage {
      if waiting.has((square, damage)) {
        any step in result { step.damage == damage and step.squares.has(square) }
      }
    }
  }

  all = Treatment.all.flat_map(given => Damage.all.map(damage => Step {
    treatment: given,
    damage,
    squares: given.among(squares, clean_only).filter(square => waiting.has((square, damage))),
  }))

  all.filter(step => not step.squares.is_empty())
}
