// What it takes to prepare a day's squares on one wall: the steps, and the supplies.
import ../share/damage { Damage }
import ../share/grid { Square }
import ../share/supplies { Need, Supply }
import ../share/treatment { Treatment }
import ./access { Filed }
import ./report { Mark }

// Each kind of damage that's waiting on each square, once, however many people reported it.
pub type Waiting = Set<(Square, Damage)>

pub fn waiting_in(reports: [Filed]) -> Waiting {
  claim every square: Square {
    every damage: Damage {
      result.has((square, damage))
        == any it in reports { waits_with(it.report.marks, square, damage) }
    }
  }

  var found = Waiting()
  for filed in reports {
    spec earlier = found
    for at, mark in filed.report.marks {
      invariant every square: Square {
        every damage: Damage {
          found.has((square, damage))
            == (earlier.has((square, damage))
              or waits_with(filed.report.marks[..at], square, damage))
        }
      }

      if mark.outcome is :waiting { found.add((mark.square, mark.damage)) }
    }
  }

  found
}

pub spec fn waits_with(marks: [Mark], square: Square, damage: Damage) -> Bool {
  any mark in marks {
    mark.square == square and mark.damage == damage and mark.outcome is :waiting
  }
}

// ## Steps

// The squares of one repair that have the same treatment, and the same damage waiting.
pub data Step { treatment: Treatment, damage: Damage, squares: List<Square> }

pub fn steps(squares: [Square], clean_only: [Square], waiting: Waiting) -> List<Step> {
  claim every step in result {
    not step.squares.is_empty() and every square in step.squares {
      squares.has(square)
        and waiting.has((square, step.damage))
        and (step.treatment is :clean) == clean_only.has(square)
    }
  }

  claim every square in squares {
    every damage: Damage {
      if waiting.has((square, damage)) {
        any step in result { step.damage == damage and step.squares.has(square) }
      }
    }
  }

  all = Treatment.all.flat_map(given => Damage.all.map(damage => Step {
    treatment: given,
    damage,
    squares: given.among(squares, clean_only).filter(square => waiting.has((square, damage))),
  }))

  all.filter(step => not step.squares.is_empty())
}

// ## Supplies

// What's known of one wall's squares for the day.
pub data Survey {
  square_cm: Size,
  squares: List<Square>,
  clean_only: List<Square>,
  waiting: Waiting,
  found_damp: List<Square>,
}

fn Survey.calls_for(self, supply: Supply, square: Square) -> Bool {
  is_clean_only = @clean_only.has(square)
  match supply {
    :wash => true
    :mold_treatment => @waiting.has((square, :damp)) or @found_damp.has(square)
    :remover => @waiting.has((square, :graffiti)) or is_clean_only
    :sealer => @waiting.has((square, :graffiti)) and not is_clean_only
    :primer => @waiting.has((square, :peeling)) and not is_clean_only
  }
}

// How many square meters a liter covers.
table coverage(supply: Supply) -> Int {
  :wash           => 20
  :mold_treatment => 5
  :remover        => 4
  :sealer         => 8
  :primer         => 6
}

const measure_ml = 10

pub fn Survey.needs(self) -> List<Need> {
  claim are_well_measured(result, @square_cm)
  claim every supply: Supply {
    every square: Square {
      times_listed(result, supply, square)
        == if @calls_for(supply, square) { @squares.count(it => it == square) } else { 0 }
    }
  }

  all = Supply.all.map(supply => {
    squares = @squares.filter(square => @calls_for(supply, square))
    Need { supply, squares, ml: ml_for(supply, squares.size * @square_cm * @square_cm) }
  })

  all.filter(need => not need.squares.is_empty())
}

fn ml_for(supply: Supply, area_cm2: Size) -> Int {
  claim is_right_amount(result, supply, area_cm2)

  percent_to_cover = area_cm2 * (100 + supplies.spare_percent)
  cm2_per_ml = coverage(supply) * 10
  percent_to_cover.ceil_div(100 * cm2_per_ml * measure_ml) * measure_ml
}

pub spec fn times_listed(needs: [Need], supply: Supply, square: Square) -> Int {
  needs.sum(need => if need.supply == supply { need.squares.count(it => it == square) } else { 0 })
}

// They're in the table's order, and each is for one or more squares and has the right amount.
pub spec fn are_well_measured(needs: [Need], square_cm: Int) -> Bool {
  (every i in 0..needs.size {
    every j in 0..i { Int(needs[j].supply) < Int(needs[i].supply) }
  })
    and every need in needs {
      not need.squares.is_empty()
        and is_right_amount(need.ml, need.supply, need.squares.size * square_cm * square_cm)
    }
}

// It's a multiple of 10 ml that has enough for one coat and a tenth more, and 10 ml less wouldn't.
spec fn is_right_amount(ml: Int, supply: Supply, area_cm2: Int) -> Bool {
  cm2_per_ml = match supply {
    :wash => 200
    :mold_treatment => 50
    :remover => 40
    :sealer => 80
    :primer => 60
  }

  ml % 10 == 0 and (ml - 10) * cm2_per_ml * 10 < area_cm2 * 11 <= ml * cm2_per_ml * 10
}
