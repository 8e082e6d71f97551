// Who may see what. Queries and mutations get their rows from these functions, and don't test the
// user themselves. An export that takes `Staff` is only for painters and admins.
import calls
import server/backend { User }
import ../share/drawing { Wall }
import ./state { State }

// Anyone who is signed in may see the walls, but not their recipes.
pub fn walls(db: State, _: User) -> List<Wall> {
  db.murals.all().map(row => row.value().as_wall(row.key()))
}

pub fn wall(db: State, _: User, id: Str) -> Wall {
  mural = db.murals.get(id) else fail calls.not_found("There's no such wall.")
  mural.as_wall(id)
}
