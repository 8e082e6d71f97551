// What each of `State.rules` tests, in the same order.
part of state

// ## Who may change what

fn renames_nobody_else(before: State, after: State, user_id: Str) -> Bool {
  after.names.all_changes(before.names, (member_id, _, _) => member_id == user_id)
}

fn leaves_murals_alone(before: State, after: State) -> Bool {
  after.murals.all_changes(before.murals, (_, _, _) => false)
}

fn only_sends_reports(before: State, after: State) -> Bool {
  after.reports.all_old_rows(before.reports, _ => false)
    and leaves_murals_alone(before, after)
    and after.repairs.all_changes(before.repairs, (_, _, _) => false)
    and after.checks.all_changes(before.checks, (_, _, _) => false)
    and after.plans.all_changes(before.plans, (_, _, _) => false)
}

// ## Reports

fn new_reports_are_from(before: State, after: State, user_id: Str) -> Bool {
  after.reports.all_changes(before.reports, (key, earlier, later) => {
    added = later else return true
    earlier is not none or (added.owner == user_id and key.0 == user_id)
  })
}

// This would be an invariant, but those may not look inside a report.
fn new_reports_fit(before: State, after: State) -> Bool {
  after.reports.all_changes(before.reports, (_, earlier, later) => {
    report = opened(later else return true)
    earlier is not none or after.has_each_once(report.wall_id, report.marks.map(it => it.square))
  })
}

// Whether there's such a wall, and these are one or more of its squares, with none repeated.
fn State.has_each_once(self, wall_id: Str, squares: [Square]) -> Bool {
  @murals.get(wall_id) is some(mural) and mural.grid.has_each_once(squares)
}

fn reports_only_gain_answers(before: State, after: State) -> Bool {
  after.reports.all_changes(before.reports, (_, earlier, later) => {
    was = earlier else return true
    later is some(now) and now.owner == was.owner and opened(now).follows(opened(was))
  })
}

fn opened(stored: Private<Report>) -> Report {
  stored.read(private_rows.read_as(stored.owner)) else never
}

// ## Their answers

fn answers_are_true(before: State, after: State) -> Bool {
  after.reports.all_changes(before.reports, (_, earlier, later) => {
    report = opened(later else return true)
    was = earlier else return report.marks.all(mark => mark.outcome is :waiting)
    after.bears_out_changes(opened(was), report)
  })
}

// Whether each answer that's new in `later` has the record that it needs.
fn State.bears_out_changes(self, earlier: Report, later: Report) -> Bool {
  every i, mark in later.marks {
    earlier.marks.get(i)?.outcome == mark.outcome or @bears_out(later, mark)
  }
}

// If the mark says that it was repainted or cleaned, whether there's a record of just that.
fn State.bears_out(self, report: Report, mark: Mark) -> Bool {
  (at, repair_id, was_cleaned) = match mark.outcome {
    :repaired(when, id) => (when, id, false)
    :cleaned(when, id) => (when, id, true)
    :waiting | :declined(_, _) => return true
  }

  @repairs.get(repair_id) is some(repair)
    and repair.wall_id == report.wall_id
    and repair.squares.has(mark.square)
    and repair.cleaned.has(mark.square) == was_cleaned
    and repair.finished_at == at
    and report.sent_at <= at
}

fn paint_stays_open(before: State, after: State) -> Bool {
  after.reports.all_changes(before.reports, (_, earlier, later) => {
    cleans_no_worn_paint(opened(earlier else return true), opened(later else return true))
  })
}

// Whether no peeling or fading is newly answered by a cleaning in `later`.
fn cleans_no_worn_paint(earlier: Report, later: Report) -> Bool {
  every i, mark in later.marks {
    earlier.marks.get(i)?.outcome == mark.outcome
      or not (mark.outcome is :cleaned(_, _) and mark.damage is :peeling | :fading)
  }
}

// This isn't an invariant, since a reason that's already saved may break it.
fn reasons_are_readable(before: State, after: State) -> Bool {
  after.reports.all_changes(before.reports, (_, earlier, later) => {
    adds_readable_reasons(opened(earlier else return true), opened(later else return true))
  })
}

// Whether each square that's newly declined in `later` has a reason that can be read.
fn adds_readable_reasons(earlier: Report, later: Report) -> Bool {
  every i, mark in later.marks {
    earlier.marks.get(i)?.outcome == mark.outcome or has_readable_reason(mark)
  }
}

fn has_readable_reason(mark: Mark) -> Bool {
  :declined(_, reason) = mark.outcome else return true
  is_readable(reason)
}

// ## Murals, plans, repairs and checks

fn murals_are_fixed(before: State, after: State) -> Bool {
  after.murals.all_old_rows(before.murals, _ => false)
}

// This isn't an invariant, since a name that's already saved may break it.
fn titles_are_readable(before: State, after: State) -> Bool {
  after.plans.all_new_values(before.plans, plan => plan.title, it => is_readable(it))
}

fn records_are_fixed(before: State, after: State) -> Bool {
  after.repairs.all_old_rows(before.repairs, _ => false)
    and after.checks.all_old_rows(before.checks, _ => false)
}

// ## Dates

// Otherwise a repair could answer reports that are yet to come, and a check could hide them.
fn nothing_is_ahead(before: State, after: State, now: Moment) -> Bool {
  after.reports.all_changes(before.reports, (_, earlier, later) => {
    earlier is not none or opened(later else return true).sent_at <= now
  })
    and after.repairs.all_changes(before.repairs, (_, _, later) => {
      (later else return true).finished_at <= now
    })
    and after.checks.all_changes(before.checks, (_, _, later) => (later else return true).at <= now)
}
