// Recording a repair that has been done.
import calls { Seen }
import server/backend { Staff, Tx }
import ../share/damage { Note }
import ../share/grid { Square }
import ./access
import ./access { read_any }
import ./answering { answer_reports }
import ./choice
import ./news_mail
import ./plans { PlannedRepair }
import ./report { Report }
import ./state { ReportKey, State }
import ./work { Repair }

// When she finished. Her form may be saved long after she opened it, so `just_now` comes with the
// reports that she had been shown by then.
pub type Finish = just_now(List<ReportKey>) | earlier(Moment)

// Any of the plan's squares that she neither painted nor cleaned go back to being undecided.
export mutation record(
  staff: Staff,
  edit db: State,
  edit tx: Tx,
  seen: Seen<PlannedRepair>,
  painted: List<Square>,
  cleaned: List<Square>,
  finish: Finish,
  note: Note,
) {
  // The plan gives way to a record of just what she painted and cleaned, and when.
  claim if succeeds {
    db.plans.row(seen.value.id) is none
      and db.plans.differs_only_at(old db.plans, seen.value.id)
      and db.repairs.row(seen.value.id) is some(saved)
      and (old db).plans.row(seen.value.id) is some(planned)
      and saved.wall_id == planned.wall_id
      and (every square in saved.squares { planned.squares.has(square) })
      and not saved.squares.is_empty()
      and db.murals.row(saved.wall_id) is some(mural)
      and mural.grid.has_each_once(saved.squares)
      and (every square in saved.cleaned { saved.squares.has(square) })
      and saved.finished_at == (if finish is :earlier(at) { at } else { tx.now })
      and tx.now - 24h * 60 <= saved.finished_at <= tx.now
      and every square: Square {
        (saved.squares.has(square) and not saved.cleaned.has(square)) == painted.has(square)
          and (saved.squares.has(square) and saved.cleaned.has(square)) == cleaned.has(square)
      }
  }

  // Everyone who was waiting on one of those squares when she finished is told which it was, and
  // nobody else. Peeling and fading on a cleaned square stay waiting.
  claim if succeeds and db.repairs.row(seen.value.id) is some(saved) {
    every key: ReportKey {
      if (old db).reports.row(key) is some(was) {
        db.reports.row(key) is some(now)
          and is_told(read_any(staff, was), read_any(staff, now), seen.value.id, saved)
      }
    }
  }

  // A screen that hasn't seen the plan as it now stands can't record it.
  claim if succeeds {
    (old db).plans.row(seen.value.id) is some(was) and seen.value == plans.shown(seen.value.id, was)
  }

  // Unless she gives the time herself, no report that she wasn't shown is answered.
  claim if succeeds and finish is :just_now(shown) {
    every key: ReportKey {
      shown.has(key) or identical(db.reports.row(key), (old db).reports.row(key))
    }
  }

  // Any saved plan can be recorded, whatever its name. A report that she wasn't shown doesn't stop
  // that unless it would be answered.
  claim if (old db).plans.row(seen.value.id) is some(was)
      and seen.value == plans.shown(seen.value.id, was)
      and (old db).murals.row(was.wall_id) is some(mural)
      and painted.size + cleaned.size > 0
      and (every square in painted { was.squares.has(square) and mural.grid.has(square) })
      and (every square in cleaned {
        was.squares.has(square) and mural.grid.has(square) and not painted.has(square)
      })
      and match finish {
        :earlier(at) => tx.now - 24h * 60 <= at <= tx.now
        :just_now(shown) => has_seen_all(old db, staff, shown, was.wall_id, painted, cleaned)
      } {
    succeeds
  }

  // No report is added or changes hands, and no earlier record changes.
  claim if succeeds {
    db.repairs.differs_only_at(old db.repairs, seen.value.id)
      and (old db).repairs.row(seen.value.id) is none
      and every key: ReportKey {
        db.reports.row(key)?.owner == (old db).reports.row(key)?.owner
      }
  }

  // The emails are queued once, for all that this changes in the reports, under the wall's name.
  claim news_mail.queue.calls.size <= 1
  claim if succeeds {
    db.repairs.row(seen.value.id) is some(saved)
      and any news_mail.queue(_, _, earlier, later, _, name) returned _ {
        identical(earlier, old db.reports)
          and identical(later, db.reports)
          and db.murals.row(saved.wall_id)?.name == name
      }
  }

  id = seen.value.id
  plan = access.plan(db, staff, id)
  seen.check_unchanged(plans.shown(id, plan))
  check_done(plan.squares, painted, cleaned)
  wall = access.mural(db, staff, plan.wall_id)
  squares = choice.squares_on(wall.grid, painted + cleaned)
  finished_at = if finish is :earlier(at) { at } else { tx.now }
  choice.check_recent(finished_at, tx.now)
  repair = Repair {
    wall_id: plan.wall_id,
    title: plan.title,
    squares,
    cleaned: squares.filter(square => cleaned.has(square)),
    finished_at,
    painter_id: tx.user_id,
    note,
  }

  answered = answered_by(db, staff, repair)
  if finish is :just_now(shown) and not answered.all(key => shown.has(key)) {
    fail calls.invalid(
      "There's a report of these squares that wasn't on your sheet. Choose “Earlier”, and say when you finished."
    )
  }

  reports_before = copy db.reports
  db.plans.remove(id)
  db.repairs.insert(id, repair)
  answer_reports(edit db.reports, staff, answered, painted, :repaired(finished_at, id))
  if not cleaned.is_empty() {
    answer_reports(edit db.reports, staff, answered, cleaned, :cleaned(finished_at, id))
  }

  news_mail.queue(edit tx, staff, reports_before, db.reports, answered, wall.name)
}

spec fn is_told(was: Report, now: Report, id: Str, repair: Repair) -> Bool {
  now.follows(was) and every i, mark in was.marks {
    is_due = mark.outcome is :waiting
      and was.wall_id == repair.wall_id
      and repair.squares.has(mark.square)
      and was.sent_at <= repair.finished_at
    now.marks[i].outcome
      == if is_due and not repair.cleaned.has(mark.square) {
        :repaired(repair.finished_at, id)
      } else if is_due and mark.damage is :graffiti | :damp {
        :cleaned(repair.finished_at, id)
      } else {
        mark.outcome
      }
  }
}

// Whether she was shown each report that this work would answer.
spec fn has_seen_all(
  db: State,
  staff: Staff,
  shown: [ReportKey],
  wall_id: Str,
  painted: [Square],
  cleaned: [Square],
) -> Bool {
  every key: ReportKey {
    if db.reports.row(key) is some(stored)
        and read_any(staff, stored).wall_id == wall_id
        and not shown.has(key) {
      not any mark in read_any(staff, stored).marks {
        mark.outcome is :waiting
          and (painted.has(mark.square)
            or (cleaned.has(mark.square) and mark.damage is :graffiti | :damp))
      }
    }
  }
}

fn check_done(planned: [Square], painted: [Square], cleaned: [Square]) {
  if painted.is_empty() and cleaned.is_empty() {
    fail calls.invalid("Record at least one square as repainted or cleaned.")
  }

  choice.check_part_of(planned, painted)
  choice.check_part_of(planned, cleaned)
  if painted.first_where(square => cleaned.has(square)) is some(twice) {
    fail calls.invalid("{twice.label()} can't be both repainted and cleaned.")
  }
}

fn answered_by(db: State, staff: Staff, repair: Repair) -> List<ReportKey> {
  claim every key: ReportKey {
    result.has(key)
      == (db.reports.row(key) is some(stored) and repair.answers(read_any(staff, stored)))
  }

  on_wall = db.reports.all_with_key(it => it.wall, repair.wall_id).keys()
  prove every key: ReportKey {
    if db.reports.row(key) is some(stored) and read_any(staff, stored).wall_id == repair.wall_id {
      on_wall.has(key)
    }
  }

  on_wall.filter(
    key => db.reports.get(key) is some(stored) and repair.answers(read_any(staff, stored))
  )
}
