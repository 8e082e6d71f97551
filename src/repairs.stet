// Recording a repair that has been done.
import calls { Seen }
import server/backend { Staff, Tx }
import ../share/damage { Note }
import ../share/grid { Square }
import ./access
import ./access { read_any }
import ./answering { answer_reports }
import ./choice
import ./plans { PlannedRepair }
import ./report { Report }
import ./review { ReportId }
import ./state { ReportKey, State }
import ./work { Repair }

// When she finished. Her form may be saved long after she opened it, so `just_now` comes with the
// reports that she had been shown by then.
pub type Finish = just_now(List<ReportId>) | earlier(Moment)

// Any of the plan's squares that she didn't paint go back to being undecided.
export mutation record(
  staff: Staff,
  edit db: State,
  edit tx: Tx,
  seen: Seen<PlannedRepair>,
  painted: List<Square>,
  finish: Finish,
  note: Note,
) {
  // The plan gives way to a record of just what she painted, and when.
  claim if succeeds {
    db.plans.row(seen.value.id) is none
      and db.plans.differs_only_at(old db.plans, seen.value.id)
      and db.repairs.row(seen.value.id) is some(saved)
      and (old db).plans.row(seen.value.id) is some(planned)
      and saved.wall_id == planned.wall_id
      and (every square in painted { planned.squares.has(square) })
      and saved.finished_at == (if finish is :earlier(at) { at } else { tx.now })
      and tx.now - 24h * 60 <= saved.finished_at <= tx.now
      and every square: Square { saved.squares.has(square) == painted.has(square) }
  }

  // Everyone who was waiting on one of those squares when she finished is told, and nobody else.
  claim if succeeds and db.repairs.row(seen.value.id) is some(saved) {
    every key: ReportKey {
      if (old db).reports.row(key) is some(was) {
        db.reports.row(key) is some(now)
          and is_told(read_any(staff, was), read_any(staff, now), seen.value.id, saved)
      }
    }
  }

  // Unless she gives the time herself, no report that she wasn't shown is answered.
  claim if succeeds and finish is :just_now(shown) {
    every key: ReportKey {
      shown.has(ReportId { sender_id: key.0, number: key.1 })
        or identical(db.reports.row(key), (old db).reports.row(key))
    }
  }

  // Any saved plan can be recorded, whatever its name.
  claim if (old db).plans.row(seen.value.id) is some(was)
      and seen.value == plans.shown(seen.value.id, was)
      and (old db).murals.row(was.wall_id) is some(mural)
      and not painted.is_empty()
      and (every square in painted { was.squares.has(square) and mural.grid.has(square) })
      and finish is :earlier(at)
      and tx.now - 24h * 60 <= at <= tx.now {
    succeeds
  }

  id = seen.value.id
  plan = access.plan(db, staff, id)
  seen.check_unchanged(plans.shown(id, plan))
  check_painted(plan.squares, painted)
  squares = choice.squares_on(access.mural(db, staff, plan.wall_id).grid, painted)
  finished_at = if finish is :earlier(at) { at } else { tx.now }
  choice.check_recent(finished_at, tx.now)
  repair = Repair {
    wall_id: plan.wall_id,
    title: plan.title,
    squares,
    finished_at,
    painter_id: tx.user_id,
    note,
  }

  answered = answered_by(db, staff, repair)
  if finish is :just_now(shown) and not answered.all(key => shown.has(review.id_of(key))) {
    fail calls.invalid(
      "There's a report of these squares that wasn't on your sheet. Choose “Earlier”, and say when you finished."
    )
  }

  db.plans.remove(id)
  db.repairs.insert(id, repair)
  answer_reports(edit db.reports, staff, answered, squares, :repaired(finished_at, id))
}

spec fn is_told(was: Report, now: Report, id: Str, repair: Repair) -> Bool {
  now.follows(was) and every i, mark in was.marks {
    is_due = mark.outcome is :waiting
      and was.wall_id == repair.wall_id
      and repair.squares.has(mark.square)
      and was.sent_at <= repair.finished_at
    now.marks[i].outcome == if is_due { :repaired(repair.finished_at, id) } else { mark.outcome }
  }
}

fn check_painted(planned: [Square], painted: [Square]) {
  if painted.is_empty() {
    fail calls.invalid("Tick at least one square that you painted.")
  }

  if painted.first_where(square => not planned.has(square)) is some(stray) {
    fail calls.invalid("{stray.label()} isn't part of this repair.")
  }
}

fn answered_by(db: State, staff: Staff, repair: Repair) -> List<ReportKey> {
  claim every key: ReportKey {
    result.has(key)
      == (db.reports.row(key) is some(stored) and repair.answers(read_any(staff, stored)))
  }

  on_wall = db.reports.all_with_key(it => it.wall, repair.wall_id).keys()
  prove every key: ReportKey {
    if db.reports.row(key) is some(stored) and read_any(staff, stored).wall_id == repair.wall_id {
      on_wall.has(key)
    }
  }

  on_wall.filter(
    key => db.reports.get(key) is some(stored) and repair.answers(read_any(staff, stored))
  )
}
