// What a record or a decline has to tell each person whose reports it answered.
import server/backend { Staff }
import ../share/grid { Square }
import ./access { read_any }
import ./report { Mark, Outcome, Report }
import ./state { ReportKey, Reports }

// The squares that have just been given the same answer.
pub data Line { outcome: Outcome, squares: List<Square> }

pub data ReportNews { number: Int, lines: List<Line>, is_closed: Bool }

// `answered` has the keys of the reports that changed, in any order, and may repeat one.
pub fn for_sender(
  earlier: Reports,
  later: Reports,
  staff: Staff,
  answered: Set<ReportKey>,
  sender_id: Str,
) -> List<ReportNews> {
  keys = later.keys_in(:under(sender_id)).filter(key => answered.has(key))
  keys.map(key => of_report(key.1, opened(earlier, staff, key), opened(later, staff, key)))
}

fn opened(reports: Reports, staff: Staff, key: ReportKey) -> Report {
  read_any(staff, reports.get(key) else panic("it has just been answered"))
}

fn of_report(number: Int, was: Report, now: Report) -> ReportNews {
  var lines = List<Line>()
  for i, mark in now.marks {
    if was.marks[i].outcome is not :waiting or mark.outcome is :waiting { continue }
    match lines.find_where(it => it.outcome == mark.outcome) {
      some(position) => lines[position].squares.push(mark.square)
      none => lines.push(Line { outcome: mark.outcome, squares: [mark.square] })
    }
  }

  ReportNews { number, lines, is_closed: now.is_closed() }
}
