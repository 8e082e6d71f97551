// What the server saves, and the rules that it follows. Rows are held in memory, and each change is
// synced to a log on disk before the reply is sent.
part state_rules

import server/members
import server/private_rows { Private }
import server/saved_state
import server/store
import ../share/damage { is_readable }
import ../share/grid { Square }
import ./mural { Mural }
import ./report { Mark, Report }
import ./roles { Role }
import ./work { MoistureCheck, Plan, Repair }

// A form shows the message that follows each `where`.
pub type UserName = Text
  where not it.is_blank() and it.char_count() <= 100, "Enter a name of up to 100 characters."

// Its sender's id, and its number among their reports.
pub type ReportKey = (Text, Int)

pub data ReportIndexes { wall: store.Index<Text>, open_by_sender: store.Index<Text> }

pub ReportIndexes is store.Indexes<ReportKey, Private<Report>> {
  fn add_keys(edit self, _key: ReportKey, stored: Private<Report>) {
    report = stored.read_for_index(@wall)
    @wall.add(report.wall_id)
    if not report.is_closed() { @open_by_sender.add(stored.owner) }
  }
}

pub type Reports = store.Table<ReportKey, Private<Report>, store.InMemory, ReportIndexes>

pub data PlanIndexes { wall: store.Index<Text>, square: store.Index<(Text, Square)> }

pub PlanIndexes is store.Indexes<Text, Plan> {
  fn add_keys(edit self, _id: Text, plan: Plan) {
    claim every id: Text { @wall.has(id) == ((old @wall).has(id) or id == plan.wall_id) }

    @wall.add(plan.wall_id)

    // The store itself refuses a change that would put a square in two planned repairs.
    for square in plan.squares { @square.add_unique((plan.wall_id, square)) }
  }
}

// access.stet says who may see which of these rows.
pub type State {
  // By user id. Show these to others, and not email addresses.
  pub names: store.Table<Text, UserName> = store.Table(),
  pub murals: store.Table<Text, Mural> = store.Table(),  // by id
  pub reports: Reports = store.Table(),
  pub plans: store.Table<Text, Plan, store.InMemory, PlanIndexes> = store.Table(),
  pub repairs: store.Table<Text, Repair> = store.Table(),  // by the id that their plans had
  pub checks: store.Table<Text, MoistureCheck> = store.Table(),
}

pub State is store.Tables

pub const database = saved_state.Database<State>.new()

// Users sign in with an email address that they've shown is theirs. Their session is in a cookie.
pub const store_options: saved_state.Options = saved_state.Options {
  members: members.Options {
    token_transport: :cookie,
    names: :confirmed_emails,
    // So that an admin who leaves can be removed by another. Any admin can then demote or disable
    // the rest, so say that in your README.
    top_role: Role.admin.rank(),
  },
}

pub State is saved_state.Stored {
  keeps_members = true
  keeps_jobs = true
  staff_role = Role.painter.rank()  // The lowest rank for an export that takes `Staff`.

  // This runs after every change, whichever mutation, job or sign-up made it. If a rule is broken,
  // nothing is saved. Each `proved require` is also proved of every mutation, and has to stand here
  // for that. state_rules.stet has what each rule tests.
  fn rules(before: State, after: State, edit tx: saved_state.Tx) {
    // A new table won't compile until it's listed here, so that it isn't left without a rule.
    State { names: _, murals: _, reports: _, plans: _, repairs: _, checks: _ } = after

    // Who may change what.
    (is_painter, is_admin) = (tx.role >= Role.painter.rank(), tx.role >= Role.admin.rank())
    may_rename = is_painter or renames_nobody_else(before, after, tx.user_id)
    tx.guard_rule("only a painter can set someone else's name", may_rename)
    kept_admin_loads =
      tx.keeps_rule("only an admin adds a mural", is_admin or leaves_murals_alone(before, after))
    proved require kept_admin_loads
    kept_roles = tx.keeps_rule(
      "only a painter does more than send a report",
      is_painter or only_sends_reports(before, after),
    )
    proved require kept_roles

    // Reports.
    kept_sender = tx.keeps_rule(
      "nobody sends a report in someone else's name",
      new_reports_are_from(before, after, tx.user_id),
    )
    proved require kept_sender
    kept_reports_fit =
      tx.keeps_rule("a report's squares are on its wall, once", new_reports_fit(before, after))
    proved require kept_reports_fit
    kept_only_answered = tx.keeps_rule(
      "a report and its answers are never changed or removed",
      reports_only_gain_answers(before, after),
    )
    proved require kept_only_answered

    // Their answers.
    kept_answers_are_true = tx.keeps_rule(
      "a square is only repaired by a repair that came after its report",
      answers_are_true(before, after),
    )
    proved require kept_answers_are_true
    kept_paint_stays_open =
      tx.keeps_rule("cleaning never closes peeling or fading", paint_stays_open(before, after))
    proved require kept_paint_stays_open
    kept_reasons_are_readable =
      tx.keeps_rule("a new reason can be read", reasons_are_readable(before, after))
    proved require kept_reasons_are_readable

    // Murals, plans, repairs and checks.
    kept_murals_are_fixed =
      tx.keeps_rule("a mural's design and recipes never change", murals_are_fixed(before, after))
    proved require kept_murals_are_fixed
    kept_titles_are_readable =
      tx.keeps_rule("a plan's new name can be read", titles_are_readable(before, after))
    proved require kept_titles_are_readable
    kept_records_are_fixed = tx.keeps_rule(
      "a recorded repair or check is never changed or removed",
      records_are_fixed(before, after),
    )
    proved require kept_records_are_fixed

    // Dates.
    kept_nothing_is_ahead = tx.keeps_rule(
      "no report, repair or check is dated in the future",
      nothing_is_ahead(before, after, tx.now),
    )
    proved require kept_nothing_is_ahead
  }

  // These are proved in the same way. A new release also tests them on all the rows that it finds,
  // and doesn't start if one is broken.
  fn invariants(before: State, after: State, edit tests: saved_state.Checks) {
    State { names: _, murals, reports: _, plans, repairs, checks } = after

    // Otherwise a square could be left off its wall with no change to its own row.
    grids_stay = murals.all_changes(before.murals, (_, earlier, later) => {
      earlier is none or later?.grid == earlier?.grid
    })

    kept_grids_stay = tests.keeps_rule("a wall keeps its grid", grids_stay)
    proved require kept_grids_stay

    plans_fit = plans.all_new_values(
      before.plans,
      plan => (plan.wall_id, plan.squares),
      ((wall_id, squares)) => after.has_each_once(wall_id, squares),
    )

    kept_plans_fit = tests.keeps_rule("a plan's squares are on its wall, once", plans_fit)
    proved require kept_plans_fit

    clean_only_fit = plans.all_new_values(
      before.plans,
      plan => (plan.squares, plan.clean_only),
      ((squares, clean_only)) => clean_only.all(square => squares.has(square)),
    )

    kept_clean_only_fit = tests.keeps_rule("a plan's squares to clean are its own", clean_only_fit)
    proved require kept_clean_only_fit

    repairs_fit = repairs.all_changes(before.repairs, (_, _, later) => {
      repair = later else return true
      after.has_each_once(repair.wall_id, repair.squares)
    })

    kept_repairs_fit = tests.keeps_rule("a repair's squares are on its wall, once", repairs_fit)
    proved require kept_repairs_fit

    cleaned_fit = repairs.all_changes(before.repairs, (_, _, later) => {
      repair = later else return true
      repair.cleaned.all(square => repair.squares.has(square))
    })

    kept_cleaned_fit = tests.keeps_rule("a repair's cleaned squares are its own", cleaned_fit)
    proved require kept_cleaned_fit

    checks_fit = checks.all_changes(before.checks, (_, _, later) => {
      made = later else return true
      after.has_each_once(made.wall_id, made.squares)
    })

    kept_checks_fit = tests.keeps_rule("a check's squares are on its wall, once", checks_fit)
    proved require kept_checks_fit
  }
}
