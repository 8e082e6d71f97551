// Recording moisture checks, and flagging the squares that were found damp or that peel again. A
// flag isn't saved. It's worked out from the wall's history, so nothing can forget to set one.
part proofs/moisture

import calls
import server/backend { Staff, Tx }
import ../share/damage { Finding, Note }
import ../share/flags { Flags }
import ../share/grid { Square }
import ./access
import ./access { Filed, Logbook }
import ./choice
import ./report { Mark, Report }
import ./state { ReportKey, State }
import ./work { MoistureCheck }

// ## The rules in terms of the saved rows, for the claims on the review and the visit sheet

// It was found damp, and no dry check was both saved after that and made no earlier. Checks' ids
// are in the order that they were saved.
pub spec fn is_damp(db: State, wall_id: Str, square: Square) -> Bool {
  db.murals.row(wall_id) is some(mural)
    and mural.grid.has(square)
    and any (id, damp) in db.checks.entries() {
      damp.wall_id == wall_id
        and damp.squares.has(square)
        and damp.finding is :damp
        and not any (later_id, it) in db.checks.entries() {
          it.wall_id == wall_id
            and it.squares.has(square)
            and it.finding is :dry
            and later_id > id
            and it.at >= damp.at
        }
    }
}

// It was reported peeling after a repainting, and no check made since has found it dry.
pub spec fn has_peeled(db: State, staff: Staff, wall_id: Str, square: Square) -> Bool {
  db.murals.row(wall_id) is some(mural) and mural.grid.has(square) and any key: ReportKey {
    db.reports.row(key) is some(stored)
      and peeled_again(db, access.read_any(staff, stored), wall_id, square)
  }
}

spec fn peeled_again(db: State, report: Report, wall_id: Str, square: Square) -> Bool {
  report.wall_id == wall_id
    and (any mark in report.marks { mark.square == square and mark.damage is :peeling })
    and (any (_, it) in db.repairs.entries() {
      it.wall_id == wall_id
        and it.squares.has(square)
        and not it.cleaned.has(square)
        and it.finished_at < report.sent_at
    })
    and not (any (_, it) in db.checks.entries() {
      it.wall_id == wall_id
        and it.squares.has(square)
        and it.finding is :dry
        and it.at >= report.sent_at
    })
}

pub proof fn flags_follow_the_rows(db: State, staff: Staff, wall_id: Str, book: Logbook) {
  require book.is_of(db, staff, wall_id)
  claim if flagged(book) returns found {
    every square: Square {
      found.damp.has(square) == is_damp(db, wall_id, square)
        and found.peeled.has(square) == has_peeled(db, staff, wall_id, square)
    }
  }

  prove are_in_order(book.checks)
  prove every square: Square {
    (book.grid.has(square) and any (id, it) in book.checks { stands(book.checks, id, it, square) })
      == is_damp(db, wall_id, square)
  }

  // Taking the two causes apart, and then each report by itself, keeps the search short.
  prove if peeled_squares(book) returns found {
    every square: Square {
      found.has(square)
        == (book.grid.has(square)
          and any filed in book.reports { peeled_again(db, filed.report, wall_id, square) })
    }
  }

  prove if peeled_squares(book) returns found {
    every square: Square { found.has(square) == has_peeled(db, staff, wall_id, square) }
  }
}

// ## Working out the flags

pub fn flagged(book: Logbook) -> Flags {
  Flags { damp: damp_squares(book), peeled: peeled_squares(book) }
}

fn damp_squares(book: Logbook) -> List<Square> {
  claim if are_in_order(book.checks) {
    every square: Square {
      result.has(square)
        == (book.grid.has(square)
          and any (id, it) in book.checks { stands(book.checks, id, it, square) })
    }
  }

  book.grid.squares().filter(square => last_damp(book.checks, square) is not none)
}

// When the square was last found damp, of the findings that still stand. A dry check that clears
// that one clears the rest too.
fn last_damp(checks: [(Text, MoistureCheck)], square: Square) -> Moment? {
  claim if are_in_order(checks) { is_last_damp(result, checks, square) }

  var latest: Moment? = none
  for (_, it) in checks {
    if not it.squares.has(square) or (latest is some(at) and it.at < at) { continue }
    latest = if it.finding is :damp { it.at } else { none }
  }

  latest
}

fn peeled_squares(book: Logbook) -> List<Square> {
  // Someone saw it peel after a repainting, and no check since has found it dry.
  claim every square: Square {
    result.has(square)
      == (book.grid.has(square) and any filed in book.reports {
        seen_at = filed.report.sent_at
        (any mark in filed.report.marks { mark.square == square and mark.damage is :peeling })
          and (any repair in book.repairs {
            repair.1.squares.has(square)
              and not repair.1.cleaned.has(square)
              and repair.1.finished_at < seen_at
          })
          and not (any (_, it) in book.checks { it.found(:dry, square) and it.at >= seen_at })
      })
  }

  // If any report flags a square, its last one does.
  seen = last_peeling(book.reports)
  book.grid.squares().filter(square => {
    seen.get(square) is some(at)
      and was_repainted_before(book, square, at)
      and not was_dry_since(book, square, at)
  })
}

// When each square was last reported peeling.
fn last_peeling(reports: [Filed]) -> Map<Square, Moment> {
  claim every square: Square { is_last_peeling(result.get(square), reports, square) }

  var latest = Map<Square, Moment>()
  for filed in reports {
    sent_at = filed.report.sent_at
    for mark in filed.report.marks {
      if mark.damage is :peeling {
        latest[mark.square] = max(latest.get(mark.square) else sent_at, sent_at)
      }
    }
  }

  latest
}

fn was_repainted_before(book: Logbook, square: Square, moment: Moment) -> Bool {
  book.repairs.any(
    ((_, it)) => it.finished_at < moment and it.treatment_of(square) is some(:repaint)
  )
}

fn was_dry_since(book: Logbook, square: Square, moment: Moment) -> Bool {
  book.checks.any(((_, it)) => it.at >= moment and it.found(:dry, square))
}

// ## Recording a check

// How often a square has been reported peeling or found damp. Nothing is ever removed, so if the
// count has changed since she opened her form, there's been one more, whatever its date.
pub data Signs { square: Square, count: Int }

// For each square that has any.
pub fn signs(book: Logbook) -> List<Signs> {
  var counts = Map<Square, Int>()
  for filed in book.reports {
    for mark in filed.report.marks {
      if mark.damage is :peeling { counts.get_or_insert(mark.square, 0) += 1 }
    }
  }

  for (_, it) in book.checks {
    if it.finding is not :damp { continue }
    for square in it.squares { counts.get_or_insert(square, 0) += 1 }
  }

  counts.map((square, count) => Signs { square, count }).sorted_by(it => it.square)
}

// When she checked. Her form may be saved long after she opened it, so `just_now` comes with the
// signs that there had been by then.
pub type Made = just_now(List<Signs>) | earlier(Moment)

fn has_news(current: [Signs], shown: [Signs], square: Square) -> Bool {
  count_on(current, square) != count_on(shown, square)
}

fn count_on(all: [Signs], square: Square) -> Int {
  all.first_where(it => it.square == square)?.count else 0
}

export mutation record(
  staff: Staff,
  edit db: State,
  edit tx: Tx,
  wall_id: Text,
  chosen: List<Square>,
  finding: Finding,
  made: Made,
  note: Note,
) {
  claim succeeds
    == ((old db).murals.row(wall_id) is some(mural)
      and not chosen.is_empty()
      and (every square in chosen { mural.grid.has(square) })
      and match made {
        :earlier(at) => (old tx).now - 24h * 60 <= at <= (old tx).now
        :just_now(shown) => finding is :damp
          or (access.logbook(old db, staff, wall_id) returns opened
            and not any square in chosen { has_news(signs(opened), shown, square) })
      })

  // She's warned of every square that she finds damp, whatever was saved before.
  claim if succeeds and finding is :damp {
    every square in chosen { is_damp(db, wall_id, square) }
  }

  // One check is saved, as she entered it, so a wall that she found damp is never saved as dry.
  claim if succeeds {
    any id: Text {
      db.checks.differs_only_at(old db.checks, id)
        and db.checks.row(id) is some(saved)
        and saved.wall_id == wall_id
        and saved.finding == finding
        and saved.note == note
        and saved.at == (if made is :earlier(at) { at } else { (old tx).now })
        and every square: Square { saved.squares.has(square) == chosen.has(square) }
    }
  }

  squares = choice.squares_on(access.mural(db, staff, wall_id).grid, chosen)
  at = if made is :earlier(given) { given } else { tx.now }
  choice.check_recent(at, tx.now)
  if finding is :dry and made is :just_now(shown) {
    current = signs(access.logbook(db, staff, wall_id))
    if squares.first_where(square => has_news(current, shown, square)) is some(doubtful) {
      fail calls.invalid(
        "{doubtful.label()} has been reported peeling or found damp since you opened this form. Choose “Earlier”, and say when you checked."
      )
    }
  }

  // The flags rely on the order of ids, which the store promises but a proof doesn't know.
  id = tx.new_id()
  if db.checks.all().keys().any(it => it >= id) { panic("a new id sorts after earlier ones") }
  db.checks.insert(id, MoistureCheck {
    wall_id,
    squares,
    finding,
    at,
    painter_id: tx.user_id,
    note,
  })
}
