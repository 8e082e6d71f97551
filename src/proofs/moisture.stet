// Terms for the proof that moisture.stet finds each square that's still damp, or has peeled again.
part of moisture

spec fn are_in_order(checks: [(Text, MoistureCheck)]) -> Bool {
  every i in 0..checks.size {
    every j in 0..i { checks[j].0 < checks[i].0 }
  }
}

spec fn is_last_damp(latest: Moment?, checks: [(Text, MoistureCheck)], square: Square) -> Bool {
  (every (id, it) in checks {
    if stands(checks, id, it, square) { latest is some(at) and it.at <= at }
  })
    and if latest is some(at) {
      any (id, it) in checks { stands(checks, id, it, square) and it.at == at }
    }
}

// Whether `damp` found the square damp, and none of these checks has cleared that.
spec fn stands(
  checks: [(Text, MoistureCheck)],
  id: Str,
  damp: MoistureCheck,
  square: Square,
) -> Bool {
  damp.found(:damp, square) and not any (later_id, it) in checks {
    it.found(:dry, square) and later_id > id and it.at >= damp.at
  }
}

spec fn is_last_peeling(latest: Moment?, reports: [Filed], square: Square) -> Bool {
  (every it in reports {
    if has_peeling(it.report.marks, square) { latest is some(at) and it.report.sent_at <= at }
  })
    and if latest is some(at) {
      any it in reports {
        has_peeling(it.report.marks, square) and it.report.sent_at == at
      }
    }
}

spec fn has_peeling(marks: [Mark], square: Square) -> Bool {
  any mark in marks { mark.square == square and mark.damage is :peeling }
}
