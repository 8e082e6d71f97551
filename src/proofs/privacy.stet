// Lemmas for privacy.stet.
part of privacy

proof fn same_walls(here: State, there: State, user_id: Str) {
  spec (ours, theirs) = (here.murals.entries(), there.murals.entries())
  claim if look_alike(here, there, user_id) {
    ours.size == theirs.size and every i, it in ours {
      it.0 == theirs[i].0 and identical(it.1.as_wall(it.0), theirs[i].1.as_wall(it.0))
    }
  }

  if look_alike(here, there, user_id) {
    same_members_sorted(ours.map(it => it.0), theirs.map(it => it.0), (a, b) => a < b)
  }
}

proof fn same_own_keys(here: State, there: State, user_id: Text) {
  claim if look_alike(here, there, user_id) {
    identical(here.reports.keys_in(:under(user_id)), there.reports.keys_in(:under(user_id)))
  }

  if look_alike(here, there, user_id) {
    same_members_sorted(
      here.reports.keys_in(:under(user_id)),
      there.reports.keys_in(:under(user_id)),
      (a, b) => a < b,
    )
  }
}

proof fn same_open_count(here: State, there: State, user_id: Text) {
  spec ours = here.reports.rows_with(it => it.open_by_sender, user_id)
  spec theirs = there.reports.rows_with(it => it.open_by_sender, user_id)
  claim if look_alike(here, there, user_id) { ours.size() == theirs.size() }

  if look_alike(here, there, user_id) {
    prove every key: ReportKey { identical(ours.get(key), theirs.get(key)) }
  }
}
