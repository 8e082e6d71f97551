// Who may see what. Queries and mutations get their rows from these functions, and don't test the
// user themselves. An export that takes `Staff` is only for painters and admins.
import calls
import server/backend { User }
import server/private_rows { Private }
import ../share/drawing { Wall }
import ./report { Report }
import ./state { State }

// Anyone who is signed in may see the walls, but not their recipes.
pub fn walls(db: State, _: User) -> List<Wall> {
  db.murals.all().map(row => row.value().as_wall(row.key()))
}

pub fn wall(db: State, _: User, id: Str) -> Wall {
  mural = db.murals.get(id) else fail calls.not_found("There's no such wall.")
  mural.as_wall(id)
}

// Returns none if the report is someone else's.
pub fn read_own(user: User, stored: Private<Report>) -> Report? {
  claim (result is not none) == (stored.owner == user.id)

  stored.read(private_rows.read_as(user.id))
}

pub fn own_report(db: State, user: User, number: Int) -> Report {
  if db.reports.get((user.id, number)) is some(stored) and read_own(user, stored) is some(report) {
    return report
  }

  fail calls.not_found("You have no report with that number.")
}
