// Lemmas for visits.stet.
part of visits

// ## A stop

proof fn squares_follow_the_plans(db: State, wall_id: Str, day: time.Date, all: [(Text, Plan)]) {
  require access.are_plans_on(db, wall_id, all)

  spec due = all.filter(((_, plan)) => plan.day == day)
  claim every square: Square {
    due.flat_map(((_, plan)) => plan.squares).has(square) == is_planned(db, wall_id, day, square)
  }

  claim every square: Square {
    due.flat_map(((_, plan)) => plan.clean_only).has(square)
      == is_clean_only(db, wall_id, day, square)
  }

  prove every square: Square {
    (any (_, plan) in due { plan.squares.has(square) }) == is_planned(db, wall_id, day, square)
  }

  prove every square: Square {
    (any (_, plan) in due { plan.clean_only.has(square) })
      == is_clean_only(db, wall_id, day, square)
  }
}

proof fn jobs_follow_the_rows(
  db: State,
  staff: Staff,
  wall_id: Str,
  day: time.Date,
  book: Logbook,
  waiting: Waiting,
  jobs: [Job],
) {
  spec due = book.plans.filter(((_, plan)) => plan.day == day)

  require access.are_plans_on(db, wall_id, book.plans)
  require has_all_waiting(waiting, db, staff, wall_id)
  require jobs.size == due.size and every i, (id, plan) in due {
    identical(jobs[i], job(book, waiting, plans.shown(id, plan)))
  }

  claim every id: Text {
    (any it in jobs { it.repair.id == id })
      == (db.plans.row(id) is some(plan) and plan.wall_id == wall_id and plan.day == day)
  }

  claim every it in jobs { it.is_right(db, staff, wall_id) }
}

proof fn needs_follow_the_rows(
  db: State,
  staff: Staff,
  wall_id: Str,
  day: time.Date,
  grid: Grid,
  survey: Survey,
) {
  require has_all_waiting(survey.waiting, db, staff, wall_id)
  require every square: Square {
    is_due = is_planned(db, wall_id, day, square)
    survey.squares.count(it => it == square) == Int(grid.has(square) and is_due)
      and survey.clean_only.has(square) == is_clean_only(db, wall_id, day, square)
      and survey.found_damp.has(square) == (is_due and flagging.is_damp(db, wall_id, square))
  }

  claim if survey.needs() returns needs {
    every supply: Supply {
      every square: Square {
        preparation.times_listed(needs, supply, square) == Int(
          grid.has(square)
            and is_planned(db, wall_id, day, square)
            and is_needed(db, staff, wall_id, day, supply, square)
        )
      }
    }
  }
}

// It has each damage that's waiting on a square of that wall, and no other.
spec fn has_all_waiting(waiting: Waiting, db: State, staff: Staff, wall_id: Str) -> Bool {
  every square: Square {
    every damage: Damage {
      waiting.has((square, damage)) == is_waiting(db, staff, wall_id, square, damage)
    }
  }
}

// ## The tins

proof fn shares_add_up(pots: [Batch]) {
  claim Stock.all.sum(stock => pots.sum(pot => share_of(pot, stock)))
    == pots.sum(pot => pot.paint.recipe.sum(it => Int(it.parts)) * pot.ml_per_part)

  prove every pot in pots {
    Stock.all.sum(stock => share_of(pot, stock))
      == pot.paint.recipe.sum(it => Int(it.parts)) * pot.ml_per_part
  } by {
    ingredients_add_up(pot.paint.recipe, pot.ml_per_part)
  }

  sum_by_rows_or_columns(
    pots,
    Stock.all,
    (pot, stock) => share_of(pot, stock),
    pot => pot.paint.recipe.sum(it => Int(it.parts)) * pot.ml_per_part,
    stock => pots.sum(pot => share_of(pot, stock)),
  )
}

proof fn ingredients_add_up(recipe: [Ingredient], ml_per_part: Int) {
  claim Stock.all.sum(
    stock => recipe.filter(it => it.stock == stock).sum(it => it.parts * ml_per_part)
  ) == recipe.sum(it => Int(it.parts)) * ml_per_part

  if recipe.size > 0 { ingredients_add_up(recipe[..recipe.size - 1], ml_per_part) }
}
