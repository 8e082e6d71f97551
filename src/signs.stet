// Counting signs of moisture, so that "Dry" with "Just now" clears none that she hasn't seen.
import ../share/grid { Square }
import ./access { Logbook }

// How often a square has been reported peeling or found damp. Nothing is ever removed, so if the
// count has changed since she opened her form, there's been one more, whatever its date.
pub data Signs { square: Square, count: Int }

// For each square that has any.
pub fn counted(book: Logbook) -> List<Signs> {
  var counts = Map<Square, Int>()
  for filed in book.reports {
    for mark in filed.report.marks {
      if mark.damage is :peeling { counts.get_or_insert(mark.square, 0) += 1 }
    }
  }

  for (_, it) in book.checks {
    if it.finding is not :damp { continue }
    for square in it.squares { counts.get_or_insert(square, 0) += 1 }
  }

  counts.map((square, count) => Signs { square, count }).sorted_by(it => it.square)
}

pub fn have_changed(current: [Signs], shown: [Signs], square: Square) -> Bool {
  count_on(current, square) != count_on(shown, square)
}

fn count_on(all: [Signs], square: Square) -> Int {
  all.first_where(it => it.square == square)?.count else 0
}
