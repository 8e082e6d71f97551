// Recording a repair that has been done.
import calls { Seen }
import server/backend { Staff, Tx }
import ../share/damage { Note }
import ../share/grid { Square }
import ./access
import ./answering { answer_reports }
import ./choice
import ./plans { PlannedRepair }
import ./state { ReportKey, State }
import ./work { Repair }

// A record is permanent, so this catches a mistyped month or year.
const most_days_ago = 60

// `earlier` is when she finished, unless that was just now. Any of the plan's squares that she
// didn't paint go back to being undecided.
export mutation record(
  staff: Staff,
  edit db: State,
  edit tx: Tx,
  seen: Seen<PlannedRepair>,
  painted: List<Square>,
  earlier: Moment?,
  note: Note,
) {
  id = seen.value.id
  plan = access.plan(db, staff, id)
  seen.check_unchanged(plans.shown(id, plan))
  check_painted(plan.squares, painted)
  squares = choice.squares_on(access.mural(db, staff, plan.wall_id).grid, painted)
  finished_at = earlier else tx.now
  check_finish_time(finished_at, tx.now)

  db.plans.remove(id)
  repair = Repair {
    wall_id: plan.wall_id,
    title: plan.title,
    squares,
    finished_at,
    painter_id: tx.user_id,
    note,
  }

  db.repairs.insert(id, repair)
  answered = answered_by(db, staff, repair)
  answer_reports(edit db.reports, staff, answered, squares, :repaired(finished_at, id))
}

fn check_painted(planned: [Square], painted: [Square]) {
  if painted.is_empty() {
    fail calls.invalid("Tick at least one square that you painted.")
  }

  if painted.first_where(square => not planned.has(square)) is some(stray) {
    fail calls.invalid("{stray.label()} isn't part of this repair.")
  }
}

fn check_finish_time(finished_at: Moment, now: Moment) {
  if finished_at > now {
    fail calls.invalid("That time hasn't come yet.", field: "earlier")
  }

  if finished_at < now - 24h * most_days_ago {
    fail calls.invalid("Give a time in the last {most_days_ago} days.", field: "earlier")
  }
}

fn answered_by(db: State, staff: Staff, repair: Repair) -> List<ReportKey> {
  claim every key in result {
    db.reports.row(key) is some(stored) and repair.answers(access.read_any(staff, stored))
  }

  on_wall = db.reports.all_with_key(it => it.wall, repair.wall_id).keys()
  on_wall.filter(
    key => db.reports.get(key) is some(stored) and repair.answers(access.read_any(staff, stored))
  )
}
