// Checking the squares and the times that a caller has chosen.
import calls
import server/backend { Staff }
import ../share/grid { Grid, Square }
import ./access
import ./state { State }

// A record is permanent, so this catches a mistyped month or year.
const most_days_ago = 60

// Returns each of the squares once, in reading order, and refuses any that aren't on the grid.
pub fn squares_on(grid: Grid, chosen: [Square]) -> List<Square> {
  claim succeeds == (not chosen.is_empty() and every square in chosen { grid.has(square) })
  claim if succeeds { grid.has_each_once(result) }
  claim if succeeds {
    every square: Square { result.has(square) == chosen.has(square) }
  }

  if chosen.is_empty() { fail calls.invalid("Mark at least one square.") }
  if chosen.first_where(square => not grid.has(square)) is some(stray) {
    fail calls.invalid("This wall has no square {stray.label()}.")
  }

  grid.each_once(chosen)
}

// The same, but it also refuses a square that's already in a planned repair.
pub fn unplanned_squares(db: State, staff: Staff, wall_id: Str, chosen: [Square]) -> List<Square> {
  claim succeeds == are_unplanned(db, wall_id, chosen)
  claim if succeeds {
    db.murals.row(wall_id) is some(mural)
      and mural.grid.has_each_once(result)
      and every square: Square { result.has(square) == chosen.has(square) }
  }

  squares = squares_on(access.mural(db, staff, wall_id).grid, chosen)
  for (_, plan) in access.plans_on(db, staff, wall_id) {
    if squares.first_where(square => plan.squares.has(square)) is some(taken) {
      fail calls.invalid("{taken.label()} is already in the planned repair “{plan.title}”.")
    }
  }

  squares
}

// Whether these are one or more squares of that wall, and none is in a planned repair.
pub spec fn are_unplanned(db: State, wall_id: Str, chosen: [Square]) -> Bool {
  db.murals.row(wall_id) is some(mural) and not chosen.is_empty() and every square in chosen {
    mural.grid.has(square) and every id: Text {
      if db.plans.row(id) is some(plan) and plan.wall_id == wall_id { not plan.squares.has(square) }
    }
  }
}

pub fn check_part_of(planned: [Square], chosen: [Square]) {
  if chosen.first_where(square => not planned.has(square)) is some(stray) {
    fail calls.invalid("{stray.label()} isn't part of this repair.")
  }
}

// For the time that she gives to a repair or a moisture check.
pub fn check_recent(at: Moment, now: Moment) {
  if at > now {
    fail calls.invalid("That time hasn't come yet.", field: "earlier")
  }

  if at < now - 24h * most_days_ago {
    fail calls.invalid("Give a time in the last {most_days_ago} days.", field: "earlier")
  }
}
