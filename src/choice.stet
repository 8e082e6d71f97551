// Checking the squares that a caller has chosen.
import calls
import ../share/grid { Grid, Square }

// Returns each of the squares once, in reading order, and refuses any that aren't on the grid.
pub fn squares_on(grid: Grid, chosen: [Square]) -> List<Square> {
  if chosen.is_empty() { fail calls.invalid("Mark at least one square.") }
  if chosen.first_where(square => not grid.has(square)) is some(stray) {
    fail calls.invalid("This wall has no square {stray.label()}.")
  }

  grid.each_once(chosen)
}
