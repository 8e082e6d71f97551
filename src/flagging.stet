// Flagging the squares that were found damp or that peel again. A flag isn't saved. It's worked out
// from the wall's history, so nothing can forget to set one.
part proofs/flagging

import server/backend { Staff }
import ../share/flags { Flags }
import ../share/grid { Square }
import ./access
import ./access { Filed, Logbook }
import ./report { Mark, Report }
import ./state { ReportKey, State }
import ./work { MoistureCheck }

// ## The rules in terms of the saved rows, for the claims on the review and the visit sheet

// It was found damp, and no dry check was both saved after that and made no earlier. Checks' ids
// are in the order that they were saved.
pub spec fn is_damp(db: State, wall_id: Str, square: Square) -> Bool {
  db.murals.row(wall_id) is some(mural)
    and mural.grid.has(square)
    and any (id, damp) in db.checks.entries() {
      damp.wall_id == wall_id
        and damp.squares.has(square)
        and damp.finding is :damp
        and not any (later_id, it) in db.checks.entries() {
          it.wall_id == wall_id
            and it.squares.has(square)
            and it.finding is :dry
            and later_id > id
            and it.at >= damp.at
        }
    }
}

// It was reported peeling after a repainting, and no check made since has found it dry.
pub spec fn has_peeled(db: State, staff: Staff, wall_id: Str, square: Square) -> Bool {
  db.murals.row(wall_id) is some(mural) and mural.grid.has(square) and any key: ReportKey {
    db.reports.row(key) is some(stored)
      and peeled_again(db, access.read_any(staff, stored), wall_id, square)
  }
}

spec fn peeled_again(db: State, report: Report, wall_id: Str, square: Square) -> Bool {
  report.wall_id == wall_id
    and (any mark in report.marks { mark.square == square and mark.damage is :peeling })
    and (any (_, it) in db.repairs.entries() {
      it.wall_id == wall_id
        and it.squares.has(square)
        and not it.cleaned.has(square)
        and it.finished_at < report.sent_at
    })
    and not (any (_, it) in db.checks.entries() {
      it.wall_id == wall_id
        and it.squares.has(square)
        and it.finding is :dry
        and it.at >= report.sent_at
    })
}

// ## Working out the flags

pub fn flagged(book: Logbook) -> Flags {
  Flags { damp: damp_squares(book), peeled: peeled_squares(book) }
}

fn damp_squares(book: Logbook) -> List<Square> {
  claim if are_in_order(book.checks) {
    every square: Square {
      result.has(square)
        == (book.grid.has(square)
          and any (id, it) in book.checks { stands(book.checks, id, it, square) })
    }
  }

  book.grid.squares().filter(square => last_damp(book.checks, square) is not none)
}

// When the square was last found damp, of the findings that still stand. A dry check that clears
// that one clears the rest too.
fn last_damp(checks: [(Text, MoistureCheck)], square: Square) -> Moment? {
  claim if are_in_order(checks) { is_last_damp(result, checks, square) }

  var latest: Moment? = none
  for (_, it) in checks {
    if not it.squares.has(square) or (latest is some(at) and it.at < at) { continue }
    latest = if it.finding is :damp { it.at } else { none }
  }

  latest
}

fn peeled_squares(book: Logbook) -> List<Square> {
  // Someone saw it peel after a repainting, and no check since has found it dry.
  claim every square: Square {
    result.has(square)
      == (book.grid.has(square) and any filed in book.reports {
        seen_at = filed.report.sent_at
        (any mark in filed.report.marks { mark.square == square and mark.damage is :peeling })
          and (any repair in book.repairs {
            repair.1.squares.has(square)
              and not repair.1.cleaned.has(square)
              and repair.1.finished_at < seen_at
          })
          and not (any (_, it) in book.checks { it.found(:dry, square) and it.at >= seen_at })
      })
  }

  // If any report flags a square, its last one does.
  seen = last_peeling(book.reports)
  book.grid.squares().filter(square => {
    seen.get(square) is some(at)
      and was_repainted_before(book, square, at)
      and not was_dry_since(book, square, at)
  })
}

// When each square was last reported peeling.
fn last_peeling(reports: [Filed]) -> Map<Square, Moment> {
  claim every square: Square { is_last_peeling(result.get(square), reports, square) }

  var latest = Map<Square, Moment>()
  for filed in reports {
    sent_at = filed.report.sent_at
    for mark in filed.report.marks {
      if mark.damage is :peeling {
        latest[mark.square] = max(latest.get(mark.square) else sent_at, sent_at)
      }
    }
  }

  latest
}

fn was_repainted_before(book: Logbook, square: Square, moment: Moment) -> Bool {
  book.repairs.any(
    ((_, it)) => it.finished_at < moment and it.treatment_of(square) is some(:repaint)
  )
}

fn was_dry_since(book: Logbook, square: Square, moment: Moment) -> Bool {
  book.checks.any(((_, it)) => it.at >= moment and it.found(:dry, square))
}
