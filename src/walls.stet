// The walls that people choose from.
import server/backend { Staff, Tx, User }
import ../share/drawing { Wall }
import ./access
import ./murals/town
import ./roles
import ./state { State }

export query list(user: User, db: State) -> List<Wall> {
  claim succeeds
    and result.size == db.murals.entries().size
    and every i, it in db.murals.entries() { identical(result[i], it.1.as_wall(it.0)) }

  access.walls(db, user)
}

export query one(user: User, db: State, id: Text) -> Wall { access.wall(db, user, id) }

// The names of the murals that `load` would add.
export query unloaded(staff: Staff, db: State) -> List<Text> {
  roles.check_at_least(staff.role, :admin)
  town.murals().filter(((id, _)) => not db.murals.has(id)).map(((_, mural)) => mural.name)
}

// Adds those of the town's murals that aren't there yet.
export mutation load(_: Staff, edit db: State, edit tx: Tx) {
  roles.check_at_least(tx.role, :admin)
  for (id, mural) in town.murals() {
    if not db.murals.has(id) { db.murals.insert(id, mural) }
  }
}
