// Telling residents that a square won't be repaired, and why.
import calls
import server/backend { Staff, Tx }
import ../share/damage { Reason, is_readable }
import ../share/grid { Square }
import ./access
import ./answering { answer_reports, are_answered }
import ./choice
import ./news_mail
import ./state { ReportKey, State }

// The painter names the reports, so that one which arrives meanwhile isn't declined unread, and a
// mistaken one can be declined without the true ones that it overlaps.
export mutation decline(
  staff: Staff,
  edit db: State,
  edit tx: Tx,
  wall_id: Text,
  chosen: List<Square>,
  report_ids: List<ReportKey>,
  reason: Reason,
) {
  // The reports that she named get her reason on those of the chosen squares that were waiting.
  claim if succeeds {
    are_answered(old db.reports, db.reports, staff, report_ids, chosen, :declined(tx.now, reason))
  }

  claim succeeds
    == (choice.are_unplanned(old db, wall_id, chosen)
      and is_readable(reason)
      and not report_ids.is_empty()
      and every id in report_ids {
        (old db).reports.row(id) is some(stored)
          and access.read_any(staff, stored).wall_id == wall_id
          and any mark in access.read_any(staff, stored).marks {
            mark.outcome is :waiting and chosen.has(mark.square)
          }
      })

  // The emails are queued once, for all that this changes in the reports, under the wall's name.
  claim news_mail.queue.calls.size <= 1
  claim if succeeds {
    any news_mail.queue(_, _, earlier, later, _, name) returned _ {
      identical(earlier, old db.reports)
        and identical(later, db.reports)
        and db.murals.row(wall_id)?.name == name
    }
  }

  if not is_readable(reason) {
    fail calls.invalid("Give a reason with at least one letter or digit.", field: "reason")
  }

  if report_ids.is_empty() { fail calls.invalid("Choose at least one report to decline.") }
  squares = choice.unplanned_squares(db, staff, wall_id, chosen)
  for id in report_ids {
    report = access.report(db, staff, id)
    if report.wall_id != wall_id or not report.is_waiting_on(squares) {
      fail calls.invalid("One of those reports is no longer waiting on these squares.")
    }
  }

  wall = access.mural(db, staff, wall_id)
  reports_before = copy db.reports
  answer_reports(edit db.reports, staff, report_ids, squares, :declined(tx.now, reason))
  news_mail.queue(edit tx, staff, reports_before, db.reports, report_ids, wall.name)
}
