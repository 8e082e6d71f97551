// The one place where a saved report is changed.
import server/backend { Staff }
import server/private_rows { Private }
import ../share/grid { Square }
import ./access { read_any }
import ./report { Outcome }
import ./state { ReportKey, State }

// Gives `outcome` to whichever of the squares are waiting in each of these reports.
pub fn answer_reports(
  edit db: State,
  staff: Staff,
  keys: [ReportKey],
  squares: [Square],
  outcome: Outcome,
) {
  original = copy db.reports
  for key in keys {
    // Each report is either untouched, or is one of these and has been answered once.
    invariant every other: ReportKey {
      identical(db.reports.row(other), original.row(other))
        or (keys.has(other)
          and original.row(other) is some(was)
          and db.reports.row(other) is some(now)
          and now.owner == was.owner
          and read_any(staff, now).is_answer_to(read_any(staff, was), squares, outcome))
    }

    stored = original.get(key) else panic("the caller has just found it")
    answered = read_any(staff, stored).answered(squares, outcome)
    db.reports.put(key, Private(stored.owner, answered))
  }
}
