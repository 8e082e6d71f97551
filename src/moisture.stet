// Flagging the squares that peel again, and recording the checks that clear them. A flag isn't
// saved. It's worked out from the wall's history, so nothing can forget to set one.
import calls
import server/backend { Staff, Tx }
import ../share/damage { Finding, Note }
import ../share/grid { Square }
import ./access
import ./access { Logbook }
import ./choice
import ./state { State }
import ./work { MoistureCheck }

pub fn flagged(book: Logbook) -> List<Square> {
  // A square is flagged if someone saw it peel after a repair, and no check since has found it dry.
  claim every square: Square {
    result.has(square)
      == (book.grid.has(square) and any filed in book.reports {
        seen_at = filed.report.sent_at
        (any mark in filed.report.marks { mark.square == square and mark.damage is :peeling })
          and (any repair in book.repairs {
            repair.1.squares.has(square) and repair.1.finished_at < seen_at
          })
          and not (any it in book.checks {
            it.squares.has(square) and it.finding is :dry and it.at >= seen_at
          })
      })
  }

  book.grid.squares().filter(square => book.reports.any(filed => {
    filed.report.marks.any(mark => mark.square == square and mark.damage is :peeling)
      and was_repaired_before(book, square, filed.report.sent_at)
      and not was_dry_since(book, square, filed.report.sent_at)
  }))
}

fn was_repaired_before(book: Logbook, square: Square, moment: Moment) -> Bool {
  book.repairs.any(((_, repair)) => repair.finished_at < moment and repair.squares.has(square))
}

fn was_dry_since(book: Logbook, square: Square, moment: Moment) -> Bool {
  book.checks.any(it => it.finding is :dry and it.at >= moment and it.squares.has(square))
}

export mutation record(
  staff: Staff,
  edit db: State,
  edit tx: Tx,
  wall_id: Text,
  chosen: List<Square>,
  finding: Finding,
  note: Note,
) {
  book = access.logbook(db, staff, wall_id)
  (squares, due) = (choice.squares_on(book.grid, chosen), flagged(book))
  if squares.first_where(square => not due.has(square)) is some(stray) {
    fail calls.invalid("{stray.label()} isn't flagged for a moisture check.")
  }

  db.checks.insert(tx.new_id(), MoistureCheck {
    wall_id,
    squares,
    finding,
    at: tx.now,
    painter_id: tx.user_id,
    note,
  })
}
