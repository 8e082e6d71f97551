// The proof that flagging.stet finds each square that's still damp, or has peeled again.
part of flagging

pub proof fn flags_follow_the_rows(db: State, staff: Staff, wall_id: Str, book: Logbook) {
  require book.is_of(db, staff, wall_id)
  claim if flagged(book) returns found {
    every square: Square {
      found.damp.has(square) == is_damp(db, wall_id, square)
        and found.peeled.has(square) == has_peeled(db, staff, wall_id, square)
    }
  }

  prove are_in_order(book.checks)
  prove every square: Square {
    (book.grid.has(square) and any (id, it) in book.checks { stands(book.checks, id, it, square) })
      == is_damp(db, wall_id, square)
  }

  // Taking the two causes apart, and then each report by itself, keeps the search short.
  prove if peeled_squares(book) returns found {
    every square: Square {
      found.has(square)
        == (book.grid.has(square)
          and any filed in book.reports { peeled_again(db, filed.report, wall_id, square) })
    }
  }
}

spec fn are_in_order(checks: [(Text, MoistureCheck)]) -> Bool {
  every i in 0..checks.size {
    every j in 0..i { checks[j].0 < checks[i].0 }
  }
}

spec fn is_last_damp(latest: Moment?, checks: [(Text, MoistureCheck)], square: Square) -> Bool {
  (every (id, it) in checks {
    if stands(checks, id, it, square) { latest is some(at) and it.at <= at }
  })
    and if latest is some(at) {
      any (id, it) in checks { stands(checks, id, it, square) and it.at == at }
    }
}

// Whether `damp` found the square damp, and none of these checks has cleared that.
spec fn stands(
  checks: [(Text, MoistureCheck)],
  id: Str,
  damp: MoistureCheck,
  square: Square,
) -> Bool {
  damp.found(:damp, square) and not any (later_id, it) in checks {
    it.found(:dry, square) and later_id > id and it.at >= damp.at
  }
}

spec fn is_last_peeling(latest: Moment?, reports: [Filed], square: Square) -> Bool {
  (every it in reports {
    if has_peeling(it.report.marks, square) { latest is some(at) and it.report.sent_at <= at }
  })
    and if latest is some(at) {
      any it in reports {
        has_peeling(it.report.marks, square) and it.report.sent_at == at
      }
    }
}

spec fn has_peeling(marks: [Mark], square: Square) -> Bool {
  any mark in marks { mark.square == square and mark.damage is :peeling }
}
