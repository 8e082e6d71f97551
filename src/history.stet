// All that has been reported and done on a wall, for the painter.
import server/backend { Staff }
import ../share/damage { Damage, Finding }
import ../share/grid { Square }
import ../share/treatment { Treatment }
import ./access
import ./access { Filed }
import ./account { name_of }
import ./state { State }
import ./work { Repair }

pub type Event = reported(Damage) | declined | repaired(Treatment) | checked(Finding)

// `who` is the painter for a repair or a check, and otherwise the report's sender.
pub data Entry { at: Moment, event: Event, squares: List<Square>, who: Text, note: Text }

// The newest comes first.
export query of_wall(staff: Staff, db: State, id: Text) -> List<Entry> {
  book = access.logbook(db, staff, id)
  repairs = book.repairs.flat_map(((_, it)) => treatments(db, it))
  checks = book.checks.map(((_, it)) => Entry {
    at: it.at,
    event: :checked(it.finding),
    squares: it.squares,
    who: name_of(db, it.painter_id),
    note: it.note,
  })

  reports = book.reports.flat_map(filed => sightings(db, filed) + declines(db, filed))
  (reports + repairs + checks).sorted_by(entry => entry.at).reversed()
}

// One for the squares that were repainted, and one for those that were cleaned.
fn treatments(db: State, repair: Repair) -> List<Entry> {
  entries = Treatment.all.map(done => Entry {
    at: repair.finished_at,
    event: :repaired(done),
    squares: done.among(repair.squares, repair.cleaned),
    who: name_of(db, repair.painter_id),
    note: if repair.note.is_blank() { repair.title } else { "{repair.title}: {repair.note}" },
  })

  entries.filter(entry => not entry.squares.is_empty())
}

// One for each kind of damage in the report.
fn sightings(db: State, filed: Filed) -> List<Entry> {
  entries = Damage.all.map(damage => Entry {
    at: filed.report.sent_at,
    event: :reported(damage),
    squares: filed.report.marks.filter(it => it.damage == damage).map(it => it.square),
    who: name_of(db, filed.key.0),
    note: filed.report.note,
  })

  entries.filter(entry => not entry.squares.is_empty())
}

// One for each time that some of the report was declined.
fn declines(db: State, filed: Filed) -> List<Entry> {
  var by_answer = Map<(Moment, Text), List<Square>>()
  for mark in filed.report.marks {
    if mark.outcome is :declined(at, reason) {
      by_answer.get_or_insert((at, reason), []).push(mark.square)
    }
  }

  who = name_of(db, filed.key.0)
  by_answer.map(((at, note), squares) => Entry { at, event: :declined, squares, who, note })
}
