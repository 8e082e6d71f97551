// Who may see what. Queries and mutations get their rows from these functions, and don't test the
// user themselves. An export that takes `Staff` is only for painters and admins.
import calls
import server/backend { Staff, User }
import server/private_rows { Private }
import ../share/drawing { Wall }
import ../share/grid { Grid }
import ./mural { Mural }
import ./report { Report }
import ./state { ReportKey, State }
import ./work { MoistureCheck, Plan, Repair }

// Anyone who is signed in may see the walls, but not their recipes.
pub fn walls(db: State, _: User) -> List<Wall> {
  db.murals.all().to_list().map(((id, saved)) => saved.as_wall(id))
}

pub fn wall(db: State, _: User, id: Str) -> Wall { saved_mural(db, id).as_wall(id) }

pub fn mural(db: State, _: Staff, id: Str) -> Mural { saved_mural(db, id) }

fn saved_mural(db: State, id: Str) -> Mural {
  db.murals.get(id) else fail calls.not_found("There's no such wall.")
}

// Returns none if the report is someone else's.
pub fn read_own(user: User, stored: Private<Report>) -> Report? {
  claim (result is not none) == (stored.owner == user.id)

  stored.read(private_rows.read_as(user.id))
}

pub fn own_report(db: State, user: User, number: Int) -> Report {
  if db.reports.get((user.id, number)) is some(stored) and read_own(user, stored) is some(report) {
    return report
  }

  fail calls.not_found("You have no report with that number.")
}

// A painter may read anyone's report.
pub fn read_any(_: Staff, stored: Private<Report>) -> Report {
  stored.read(private_rows.read_as(stored.owner)) else never
}

pub fn report(db: State, staff: Staff, key: ReportKey) -> Report {
  read_any(staff, db.reports.get(key) else fail calls.not_found("There's no such report."))
}

pub data Filed { key: ReportKey, report: Report }

// All that has happened to one wall. The reports are in the order that they were sent, and the
// checks in the order that they were saved. Plans, repairs and checks have their ids.
pub data Logbook {
  grid: Grid,
  reports: List<Filed>,
  plans: List<(Text, Plan)>,
  repairs: List<(Text, Repair)>,
  checks: List<(Text, MoistureCheck)>,
}

pub fn logbook(db: State, staff: Staff, wall_id: Str) -> Logbook {
  claim succeeds == (db.murals.row(wall_id) is not none)
  claim if succeeds { result.is_of(db, staff, wall_id) }

  Logbook {
    grid: saved_mural(db, wall_id).grid,
    reports: reports_on(db, staff, wall_id),
    plans: plans_on(db, staff, wall_id),
    repairs: db.repairs.all().to_list().filter(((_, it)) => it.wall_id == wall_id),
    checks: db.checks.all().to_list().filter(((_, it)) => it.wall_id == wall_id),
  }
}

// Whether it has all of that wall's rows, each once, and none of another's.
pub spec fn Logbook.is_of(self, db: State, staff: Staff, wall_id: Str) -> Bool {
  db.murals.row(wall_id)?.grid == @grid
    and are_reports_on(db, staff, wall_id, @reports)
    and are_plans_on(db, wall_id, @plans)
    and identical(@repairs, db.repairs.entries().filter(((_, it)) => it.wall_id == wall_id))
    and identical(@checks, db.checks.entries().filter(((_, it)) => it.wall_id == wall_id))
}

fn reports_on(db: State, staff: Staff, wall_id: Str) -> List<Filed> {
  claim are_reports_on(db, staff, wall_id, result)

  rows = db.reports.all_with_key(it => it.wall, wall_id).to_list()
  filed = rows.map(((key, stored)) => Filed { key, report: read_any(staff, stored) })
  prove every i, row in rows {
    filed[i].key == row.0 and identical(filed[i].report, read_any(staff, row.1))
  }

  prove every (_, stored) in rows { read_any(staff, stored).wall_id == wall_id }
  prove every key: ReportKey {
    if db.reports.row(key) is some(stored) and read_any(staff, stored).wall_id == wall_id {
      any row in rows { row.0 == key }
    }
  }

  filed.sorted_by(it => it.report.sent_at)
}

// Whether `found` has each of the wall's saved reports once, and nothing else.
pub spec fn are_reports_on(db: State, staff: Staff, wall_id: Str, found: [Filed]) -> Bool {
  (every filed in found {
    db.reports.row(filed.key) is some(stored)
      and identical(filed.report, read_any(staff, stored))
      and filed.report.wall_id == wall_id
  })
    and (every key: ReportKey {
      if db.reports.row(key) is some(stored) and read_any(staff, stored).wall_id == wall_id {
        any filed in found { filed.key == key }
      }
    })
    and every i in 0..found.size {
      every j in 0..i { found[i].key != found[j].key }
    }
}

// The soonest comes first, and each has its id.
pub fn plans_on(db: State, _: Staff, wall_id: Str) -> List<(Text, Plan)> {
  claim are_plans_on(db, wall_id, result)

  db.plans.all_with_key(it => it.wall, wall_id).to_list().sorted_by(it => it.1.day)
}

// Whether `found` has each of the wall's saved plans once, and nothing else.
pub spec fn are_plans_on(db: State, wall_id: Str, found: [(Text, Plan)]) -> Bool {
  (every (id, plan) in found {
    identical(db.plans.row(id), some(plan)) and plan.wall_id == wall_id
  })
    and (every id: Text {
      if db.plans.row(id) is some(plan) and plan.wall_id == wall_id {
        any it in found { it.0 == id }
      }
    })
    and every i in 0..found.size {
      every j in 0..i { found[i].0 != found[j].0 }
    }
}

pub fn plans(db: State, _: Staff) -> List<Plan> { db.plans.all().values() }

pub fn plan(db: State, _: Staff, id: Str) -> Plan {
  db.plans.get(id) else fail calls.not_found("That repair has already been recorded or canceled.")
}
