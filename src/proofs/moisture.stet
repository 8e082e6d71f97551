// Terms for the proof that moisture.stet finds each square that's still damp.
part of moisture

spec fn are_in_order(checks: [(Text, MoistureCheck)]) -> Bool {
  every i in 0..checks.size {
    every j in 0..i { checks[j].0 < checks[i].0 }
  }
}

spec fn is_last_damp(latest: Moment?, checks: [(Text, MoistureCheck)], square: Square) -> Bool {
  (every (id, it) in checks {
    if stands(checks, id, it, square) { latest is some(at) and it.at <= at }
  })
    and if latest is some(at) {
      any (id, it) in checks { stands(checks, id, it, square) and it.at == at }
    }
}

// Whether `damp` found the square damp, and none of these checks has cleared that.
spec fn stands(
  checks: [(Text, MoistureCheck)],
  id: Str,
  damp: MoistureCheck,
  square: Square,
) -> Bool {
  damp.found(:damp, square) and not any (later_id, it) in checks {
    it.found(:dry, square) and later_id > id and it.at >= damp.at
  }
}
