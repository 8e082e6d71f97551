// The one place where a saved report is changed.
import server/backend { Staff }
import server/private_rows { Private }
import ../share/grid { Square }
import ./access { read_any }
import ./report { Outcome }
import ./state { ReportKey, Reports }

// Gives `outcome` to whichever of the squares are waiting in each of these reports.
pub fn answer_reports(
  edit reports: Reports,
  staff: Staff,
  keys: [ReportKey],
  squares: [Square],
  outcome: Outcome,
) {
  claim are_answered(old reports, reports, staff, keys, squares, outcome)

  original = copy reports
  for done, key in keys {
    invariant are_answered(original, reports, staff, keys[..done], squares, outcome)

    stored = original.get(key) else panic("the caller has just found it")
    reports.put(key, Private(stored.owner, read_any(staff, stored).answered(squares, outcome)))
  }
}

// Each of these reports has been given this answer, and every other is untouched.
pub spec fn are_answered(
  earlier: Reports,
  later: Reports,
  staff: Staff,
  keys: [ReportKey],
  squares: [Square],
  outcome: Outcome,
) -> Bool {
  every key: ReportKey {
    if keys.has(key) {
      earlier.row(key) is some(was)
        and later.row(key) is some(now)
        and now.owner == was.owner
        and read_any(staff, now).is_answer_to(read_any(staff, was), squares, outcome)
    } else {
      identical(later.row(key), earlier.row(key))
    }
  }
}
