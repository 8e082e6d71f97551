// What the server saves, and the rules that it follows. Rows are held in memory, and each change is
// synced to a log on disk before the reply is sent.
import server/members
import server/private_rows { Private }
import server/saved_state
import server/store
import ../share/damage { is_readable }
import ../share/grid { Square }
import ./mural { Mural }
import ./report { Mark, Report }
import ./roles { Role }
import ./work { MoistureCheck, Plan, Repair }

// A form shows the message that follows each `where`.
pub type UserName = Text
  where not it.is_blank() and it.char_count() <= 100, "Enter a name of up to 100 characters."

// Its sender's id, and its number among their reports.
pub type ReportKey = (Text, Int)

pub data ReportIndexes { wall: store.Index<Text>, open_by_sender: store.Index<Text> }

pub ReportIndexes is store.Indexes<ReportKey, Private<Report>> {
  fn add_keys(edit self, _key: ReportKey, stored: Private<Report>) {
    report = stored.read_for_index(@wall)
    @wall.add(report.wall_id)
    if not report.is_closed() { @open_by_sender.add(stored.owner) }
  }
}

pub type Reports = store.Table<ReportKey, Private<Report>, store.InMemory, ReportIndexes>

pub data PlanIndexes { wall: store.Index<Text>, square: store.Index<(Text, Square)> }

pub PlanIndexes is store.Indexes<Text, Plan> {
  fn add_keys(edit self, _id: Text, plan: Plan) {
    claim every id: Text { @wall.has(id) == ((old @wall).has(id) or id == plan.wall_id) }

    @wall.add(plan.wall_id)

    // The store itself refuses a change that would put a square in two planned repairs.
    for square in plan.squares { @square.add_unique((plan.wall_id, square)) }
  }
}

// access.stet says who may see which of these rows.
pub type State {
  // By user id. Show these to others, and not email addresses.
  pub names: store.Table<Text, UserName> = store.Table(),
  pub murals: store.Table<Text, Mural> = store.Table(),  // by id
  pub reports: Reports = store.Table(),
  pub plans: store.Table<Text, Plan, store.InMemory, PlanIndexes> = store.Table(),
  pub repairs: store.Table<Text, Repair> = store.Table(),  // by the id that their plans had
  pub checks: store.Table<Text, MoistureCheck> = store.Table(),
}

pub State is store.Tables

pub const database = saved_state.Database<State>.new()

// Users sign in with an email address that they've shown is theirs. Their session is in a cookie.
pub const store_options: saved_state.Options = saved_state.Options {
  members: members.Options {
    token_transport: :cookie,
    names: :confirmed_emails,
    // So that an admin who leaves can be removed by another. Any admin can then demote or disable
    // the rest, so say that in your README.
    top_role: Role.admin.rank(),
  },
}

pub State is saved_state.Stored {
  keeps_members = true
  keeps_jobs = true
  staff_role = Role.painter.rank()  // The lowest rank for an export that takes `Staff`.

  // This runs after every change, whichever mutation, job or sign-up made it. If a rule is broken,
  // nothing is saved. Each `proved require` is also proved of every mutation.
  fn rules(before: State, after: State, edit tx: saved_state.Tx) {
    // A new table won't compile until it's listed here, so that it isn't left without a rule.
    State { names: _, murals: _, reports: _, plans: _, repairs: _, checks: _ } = after

    role_rules(before, after, edit tx)
    report_rules(before, after, edit tx)
    answer_rules(before, after, edit tx)
    work_rules(before, after, edit tx)
    date_rule(before, after, edit tx)
  }

  // These are proved in the same way. A new release also tests them on all the rows that it finds,
  // and doesn't start if one is broken.
  fn invariants(before: State, after: State, edit tests: saved_state.Checks) {
    State { names: _, murals, reports: _, plans, repairs, checks } = after

    // Otherwise a square could be left off its wall with no change to its own row.
    grids_stay = murals.all_changes(before.murals, (_, earlier, later) => {
      earlier is none or later?.grid == earlier?.grid
    })

    kept_grids_stay = tests.keeps_rule("a wall keeps its grid", grids_stay)
    proved require kept_grids_stay

    plans_fit = plans.all_new_values(
      before.plans,
      plan => (plan.wall_id, plan.squares),
      ((wall_id, squares)) => after.has_each_once(wall_id, squares),
    )

    kept_plans_fit = tests.keeps_rule("a plan's squares are on its wall, once", plans_fit)
    proved require kept_plans_fit

    clean_only_fit = plans.all_new_values(
      before.plans,
      plan => (plan.squares, plan.clean_only),
      ((squares, clean_only)) => clean_only.all(square => squares.has(square)),
    )

    kept_clean_only_fit = tests.keeps_rule("a plan's squares to clean are its own", clean_only_fit)
    proved require kept_clean_only_fit

    repairs_fit = repairs.all_changes(before.repairs, (_, _, later) => {
      repair = later else return true
      after.has_each_once(repair.wall_id, repair.squares)
    })

    kept_repairs_fit = tests.keeps_rule("a repair's squares are on its wall, once", repairs_fit)
    proved require kept_repairs_fit

    cleaned_fit = repairs.all_changes(before.repairs, (_, _, later) => {
      repair = later else return true
      repair.cleaned.all(square => repair.squares.has(square))
    })

    kept_cleaned_fit = tests.keeps_rule("a repair's cleaned squares are its own", cleaned_fit)
    proved require kept_cleaned_fit

    checks_fit = checks.all_changes(before.checks, (_, _, later) => {
      made = later else return true
      after.has_each_once(made.wall_id, made.squares)
    })

    kept_checks_fit = tests.keeps_rule("a check's squares are on its wall, once", checks_fit)
    proved require kept_checks_fit
  }
}

// ## The rules, by subject

// Who may change what.
fn role_rules(before: State, after: State, edit tx: saved_state.Tx) {
  is_painter = tx.role >= Role.painter.rank()
  renames_nobody_else = after.names.all_changes(before.names, (id, _, _) => id == tx.user_id)
  tx.guard_rule("only a painter can set someone else's name", renames_nobody_else or is_painter)

  admin_loads = after.murals.all_changes(before.murals, (_, _, _) => tx.role >= Role.admin.rank())
  kept_admin_loads = tx.keeps_rule("only an admin adds a mural", admin_loads)
  proved require kept_admin_loads

  only_sends_reports = after.reports.all_old_rows(before.reports, _ => false)
    and after.murals.all_changes(before.murals, (_, _, _) => false)
    and after.repairs.all_changes(before.repairs, (_, _, _) => false)
    and after.checks.all_changes(before.checks, (_, _, _) => false)
    and after.plans.all_changes(before.plans, (_, _, _) => false)
  kept_roles =
    tx.keeps_rule("only a painter does more than send a report", only_sends_reports or is_painter)
  proved require kept_roles
}

// How a report begins, and that it then stays as it was sent.
fn report_rules(before: State, after: State, edit tx: saved_state.Tx) {
  sender_owns_it = after.reports.all_changes(before.reports, (key, earlier, later) => {
    added = later else return true
    earlier is not none or (added.owner == tx.user_id and key.0 == tx.user_id)
  })

  kept_sender_owns_it =
    tx.keeps_rule("nobody sends a report in someone else's name", sender_owns_it)
  proved require kept_sender_owns_it

  // This would be an invariant, but those may not look inside a report.
  reports_fit = after.reports.all_changes(before.reports, (_, earlier, later) => {
    report = opened(later else return true)
    earlier is not none or after.has_each_once(report.wall_id, report.marks.map(it => it.square))
  })

  kept_reports_fit = tx.keeps_rule("a report's squares are on its wall, once", reports_fit)
  proved require kept_reports_fit

  only_answered = after.reports.all_changes(before.reports, (_, earlier, later) => {
    was = earlier else return true
    later is some(now) and now.owner == was.owner and opened(now).follows(opened(was))
  })

  kept_only_answered =
    tx.keeps_rule("a report and its answers are never changed or removed", only_answered)
  proved require kept_only_answered
}

// Which answers a report may be given.
fn answer_rules(before: State, after: State, edit tx: saved_state.Tx) {
  answers_are_true = after.reports.all_changes(before.reports, (_, earlier, later) => {
    report = opened(later else return true)
    was = earlier else return report.marks.all(mark => mark.outcome is :waiting)
    after.bears_out_changes(opened(was), report)
  })

  kept_answers_are_true = tx.keeps_rule(
    "a square is only repaired by a repair that came after its report",
    answers_are_true,
  )
  proved require kept_answers_are_true

  paint_stays_open = after.reports.all_changes(before.reports, (_, earlier, later) => {
    cleans_no_worn_paint(opened(earlier else return true), opened(later else return true))
  })

  kept_paint_stays_open = tx.keeps_rule("cleaning never closes peeling or fading", paint_stays_open)
  proved require kept_paint_stays_open

  // This isn't an invariant, since a reason that's already saved may break it.
  reasons_are_readable = after.reports.all_changes(before.reports, (_, earlier, later) => {
    adds_readable_reasons(opened(earlier else return true), opened(later else return true))
  })

  kept_reasons_are_readable = tx.keeps_rule("a new reason can be read", reasons_are_readable)
  proved require kept_reasons_are_readable
}

// The murals, and the painter's plans, repairs and checks.
fn work_rules(before: State, after: State, edit tx: saved_state.Tx) {
  murals_are_fixed = after.murals.all_old_rows(before.murals, _ => false)
  kept_murals_are_fixed =
    tx.keeps_rule("a mural's design and recipes never change", murals_are_fixed)
  proved require kept_murals_are_fixed

  // This isn't an invariant, since a name that's already saved may break it.
  titles_are_readable =
    after.plans.all_new_values(before.plans, plan => plan.title, it => is_readable(it))
  kept_titles_are_readable = tx.keeps_rule("a plan's new name can be read", titles_are_readable)
  proved require kept_titles_are_readable

  records_are_fixed = after.repairs.all_old_rows(before.repairs, _ => false)
    and after.checks.all_old_rows(before.checks, _ => false)
  kept_records_are_fixed =
    tx.keeps_rule("a recorded repair or check is never changed or removed", records_are_fixed)
  proved require kept_records_are_fixed
}

// Otherwise a repair could answer reports that are yet to come, and a check could hide them.
fn date_rule(before: State, after: State, edit tx: saved_state.Tx) {
  nothing_is_ahead = after.reports.all_changes(before.reports, (_, earlier, later) => {
    earlier is not none or opened(later else return true).sent_at <= tx.now
  })
    and after.repairs.all_changes(before.repairs, (_, _, later) => {
      (later else return true).finished_at <= tx.now
    })
    and after.checks.all_changes(before.checks, (_, _, later) => {
      (later else return true).at <= tx.now
    })

  kept_nothing_is_ahead =
    tx.keeps_rule("no report, repair or check is dated in the future", nothing_is_ahead)
  proved require kept_nothing_is_ahead
}

// ## What the rules ask of a row

// Whether there's such a wall, and these are one or more of its squares, with none repeated.
fn State.has_each_once(self, wall_id: Str, squares: [Square]) -> Bool {
  @murals.get(wall_id) is some(mural) and mural.grid.has_each_once(squares)
}

// Whether each answer that's new in `later` has the record that it needs.
fn State.bears_out_changes(self, earlier: Report, later: Report) -> Bool {
  every i, mark in later.marks {
    earlier.marks.get(i)?.outcome == mark.outcome or @bears_out(later, mark)
  }
}

// If the mark says that it was repainted or cleaned, whether there's a record of just that.
fn State.bears_out(self, report: Report, mark: Mark) -> Bool {
  (at, repair_id, was_cleaned) = match mark.outcome {
    :repaired(when, id) => (when, id, false)
    :cleaned(when, id) => (when, id, true)
    :waiting | :declined(_, _) => return true
  }

  @repairs.get(repair_id) is some(repair)
    and repair.wall_id == report.wall_id
    and repair.squares.has(mark.square)
    and repair.cleaned.has(mark.square) == was_cleaned
    and repair.finished_at == at
    and report.sent_at <= at
}

// Whether no peeling or fading is newly answered by a cleaning in `later`.
fn cleans_no_worn_paint(earlier: Report, later: Report) -> Bool {
  every i, mark in later.marks {
    earlier.marks.get(i)?.outcome == mark.outcome
      or not (mark.outcome is :cleaned(_, _) and mark.damage is :peeling | :fading)
  }
}

// Whether each square that's newly declined in `later` has a reason that can be read.
fn adds_readable_reasons(earlier: Report, later: Report) -> Bool {
  every i, mark in later.marks {
    earlier.marks.get(i)?.outcome == mark.outcome or has_readable_reason(mark)
  }
}

fn has_readable_reason(mark: Mark) -> Bool {
  :declined(_, reason) = mark.outcome else return true
  is_readable(reason)
}

fn opened(stored: Private<Report>) -> Report {
  stored.read(private_rows.read_as(stored.owner)) else never
}
