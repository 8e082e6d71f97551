// The painter's private view of what people have reported.
import server/backend { Staff }
import ../share/damage { Damage }
import ../share/flags { Flags }
import ../share/grid { Square }
import ../share/parts { part_of, part_size }
import ../share/supplies { Estimate }
import ./access
import ./access { Logbook }
import ./account
import ./estimate
import ./flagging
import ./plans { PlannedRepair }
import ./reports { AnsweredMark }
import ./signs { Signs }
import ./stacks
import ./state { ReportKey, State }

pub type Stack = stacks.Stack

pub data OpenReport {
  key id: ReportKey,
  sender: Text,
  marks: List<AnsweredMark>,
  note: Text,
  sent_at: Moment,
}

// Reported squares that touch, and that she hasn't yet decided about.
pub data Patch { squares: List<Square>, damages: List<Damage>, report_count: Int }

pub type Part = parts.Part<OpenReport>

pub data Review {
  report_count: Int,
  reports: List<OpenReport>?,  // all of them, or none if they don't fit in one part
  stacks: List<Stack>,
  patches: List<Patch>,
  planned: List<PlannedRepair>,
  flags: Flags,
  signs: List<Signs>,
}

pub data Summary {
  key wall_id: Text,
  open_reports: Int,
  to_review: Int,
  planned: Int,
  flagged: Int,
  oldest: Moment?,
}

// The wall that has kept someone waiting longest comes first.
export query overview(staff: Staff, db: State) -> List<Summary> {
  summaries = db.murals.all().keys().map(id => summary(db, id, access.logbook(db, staff, id)))
  summaries.sorted_by(it => (it.oldest is none, it.oldest else Moment.epoch()))
}

export query wall(staff: Staff, db: State, id: Text) -> Review {
  claim succeeds == (db.murals.row(id) is not none)
  claim if succeeds {
    every square: Square {
      result.flags.damp.has(square) == flagging.is_damp(db, id, square)
        and result.flags.peeled.has(square) == flagging.has_peeled(db, staff, id, square)
    }
  }

  // No report is overlooked: a square has a stack exactly when someone is waiting on it.
  claim if succeeds {
    every square: Square {
      (any stack in result.stacks { stack.square == square }) == any key: ReportKey {
        db.reports.row(key) is some(stored)
          and access.read_any(staff, stored).wall_id == id
          and stacks.waits_on(access.read_any(staff, stored).marks, square)
      }
    }
  }

  book = access.logbook(db, staff, id)
  proof flagging.flags_follow_the_rows(db, staff, id, book)
  review_of(db, book)
}

// The reports that are waiting on any of these squares, oldest first.
export query part(staff: Staff, db: State, id: Text, squares: List<Square>, number: Int) -> Part {
  claim succeeds == (db.murals.row(id) is not none)

  // She can reach every one: each has a place of its own, in a part that she's told of.
  claim if succeeds and access.logbook(db, staff, id) returns book {
    due = book.reports.filter(it => any square in squares {
      stacks.waits_on(it.report.marks, square)
    })

    result.total == due.size and every i, filed in due {
      i / 500 < result.count
        and if number == i / 500 + 1 { result.reports.get(i % 500)?.id == filed.key }
    }
  }

  // It lists nothing else, and never more than 500.
  claim if succeeds {
    result.reports.size <= 500 and every it in result.reports {
      db.reports.row(it.id) is some(stored)
        and access.read_any(staff, stored).wall_id == id
        and any square in squares {
          stacks.waits_on(access.read_any(staff, stored).marks, square)
        }
    }
  }

  waiting = access.logbook(db, staff, id).reports.filter(it => it.report.is_waiting_on(squares))
  part_of(waiting, number, it => shown(db, it))
}

// What it would take to repaint these squares.
export query supplies(staff: Staff, db: State, id: Text, squares: List<Square>) -> Estimate {
  claim if succeeds {
    db.murals.row(id) is some(mural)
      and estimate.has_right_paint(result, mural)
      and estimate.has_right_equipment(result, mural)
      and every square: Square {
        result.squares.count(it => it == square)
            == Int(mural.grid.has(square) and squares.has(square))
          and result.repainted.count(it => it == square) == result.squares.count(it => it == square)
      }
  }

  estimate.for_squares(access.mural(db, staff, id), squares)
}

fn summary(db: State, wall_id: Str, book: Logbook) -> Summary {
  review = review_of(db, book)
  Summary {
    wall_id,
    open_reports: review.report_count,
    to_review: review.patches.sum(patch => patch.squares.size),
    planned: review.planned.size,
    flagged: review.flags.squares().size,
    oldest: book.reports.first_where(filed => not filed.report.is_closed())?.report.sent_at,
  }
}

fn review_of(db: State, book: Logbook) -> Review {
  claim every square: Square {
    (any stack in result.stacks { stack.square == square })
      == any filed in book.reports { stacks.waits_on(filed.report.marks, square) }
  }

  open = book.reports.filter(filed => not filed.report.is_closed())
  stacked = stacks.of_reports(open.map(filed => filed.report))
  planned = book.plans.map(((id, plan)) => plans.shown(id, plan))
  undecided = stacked
    .map(stack => stack.square)
    .filter(square => not planned.any(plan => plan.squares.has(square)))
  Review {
    report_count: open.size,
    reports: if open.size <= part_size { open.map(filed => shown(db, filed)) } else { none },
    patches: stacks.patches(undecided).map(squares => Patch {
      squares,
      damages: stacks.damages_on(stacked, squares),
      report_count: open.count(filed => filed.report.is_waiting_on(squares)),
    }),
    stacks: stacked,
    planned,
    flags: flagging.flagged(book),
    signs: signs.counted(book),
  }
}

fn shown(db: State, filed: access.Filed) -> OpenReport {
  OpenReport {
    id: filed.key,
    sender: account.name_of(db, filed.key.0),
    marks: reports.answered_marks(filed.report),
    note: filed.report.note,
    sent_at: filed.report.sent_at,
  }
}
