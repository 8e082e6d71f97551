// Who may see what. Queries and mutations get their rows from these functions, and don't test the
// user themselves. An export that takes `Staff` is only for painters and admins.
import calls
import server/backend { Staff, User }
import server/private_rows { Private }
import ../share/drawing { Wall }
import ../share/grid { Grid }
import ./mural { Mural }
import ./report { Report }
import ./state { ReportKey, State }
import ./work { MoistureCheck, Plan, Repair }

// Anyone who is signed in may see the walls, but not their recipes.
pub fn walls(db: State, _: User) -> List<Wall> {
  db.murals.all().map(row => row.value().as_wall(row.key()))
}

pub fn wall(db: State, _: User, id: Str) -> Wall { saved_mural(db, id).as_wall(id) }

pub fn mural(db: State, _: Staff, id: Str) -> Mural { saved_mural(db, id) }

fn saved_mural(db: State, id: Str) -> Mural {
  db.murals.get(id) else fail calls.not_found("There's no such wall.")
}

// Returns none if the report is someone else's.
pub fn read_own(user: User, stored: Private<Report>) -> Report? {
  claim (result is not none) == (stored.owner == user.id)

  stored.read(private_rows.read_as(user.id))
}

pub fn own_report(db: State, user: User, number: Int) -> Report {
  if db.reports.get((user.id, number)) is some(stored) and read_own(user, stored) is some(report) {
    return report
  }

  fail calls.not_found("You have no report with that number.")
}

// A painter may read anyone's report.
pub fn read_any(_: Staff, stored: Private<Report>) -> Report {
  stored.read(private_rows.read_as(stored.owner)) else never
}

pub fn report(db: State, staff: Staff, key: ReportKey) -> Report {
  read_any(staff, db.reports.get(key) else fail calls.not_found("There's no such report."))
}

pub data Filed { key: ReportKey, report: Report }

// All that has happened to one wall. The reports are in the order that they were sent, and plans
// and repairs have their ids.
pub data Logbook {
  grid: Grid,
  reports: List<Filed>,
  plans: List<(Text, Plan)>,
  repairs: List<(Text, Repair)>,
  checks: List<MoistureCheck>,
}

pub fn logbook(db: State, staff: Staff, wall_id: Str) -> Logbook {
  Logbook {
    grid: saved_mural(db, wall_id).grid,
    reports: reports_on(db, staff, wall_id),
    plans: plans_on(db, staff, wall_id),
    repairs: db.repairs.all().to_list().filter(((_, it)) => it.wall_id == wall_id),
    checks: db.checks.all().values().filter(it => it.wall_id == wall_id),
  }
}

fn reports_on(db: State, staff: Staff, wall_id: Str) -> List<Filed> {
  rows = db.reports.all_with_key(it => it.wall, wall_id)
  filed = rows.map(row => Filed { key: row.key(), report: read_any(staff, row.value()) })
  filed.sorted_by(it => it.report.sent_at)
}

// The soonest comes first, and each has its id.
pub fn plans_on(db: State, _: Staff, wall_id: Str) -> List<(Text, Plan)> {
  db.plans.all_with_key(it => it.wall, wall_id).to_list().sorted_by(it => it.1.day)
}

pub fn plans(db: State, _: Staff) -> List<Plan> { db.plans.all().values() }

pub fn plan(db: State, _: Staff, id: Str) -> Plan {
  db.plans.get(id) else fail calls.not_found("That repair has already been recorded or canceled.")
}
