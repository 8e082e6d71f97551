// What a record or a decline has to tell each person whose reports it answered.
import server/backend { Staff }
import ../share/grid { Square }
import ./access { read_any }
import ./report { Mark, Outcome, Report }
import ./state { ReportKey, Reports }

// The squares that have just been given the same answer.
pub data Line { outcome: Outcome, squares: List<Square> }

pub data ReportNews { number: Int, lines: List<Line>, is_closed: Bool }

// `answered` has the keys of the reports that changed, in any order, and may repeat one.
pub fn for_sender(
  earlier: Reports,
  later: Reports,
  staff: Staff,
  answered: Set<ReportKey>,
  sender_id: Str,
) -> List<ReportNews> {
  proved require every key: ReportKey {
    answered.has(key) == is_newly_answered(earlier, later, staff, key)
  }

  claim is_news_for(earlier, later, staff, sender_id, result)

  keys = later.keys_in(:under(sender_id)).filter(key => answered.has(key))
  prove every key: ReportKey { keys.has(key) == (key.0 == sender_id and answered.has(key)) }
  prove every i in 1..keys.size { keys[i - 1].1 < keys[i].1 }
  told = keys.map(key => of_report(key.1, opened(earlier, staff, key), opened(later, staff, key)))
  prove every i, key in keys { told[i].number == key.1 }
  told
}

// Whether `told` has each of that sender's newly answered reports once, lowest first, and no other.
pub spec fn is_news_for(
  earlier: Reports,
  later: Reports,
  staff: Staff,
  sender_id: Str,
  told: [ReportNews],
) -> Bool {
  (every number: Int {
    (any it in told { it.number == number })
      == is_newly_answered(earlier, later, staff, (sender_id, number))
  })
    and (every i in 1..told.size { told[i - 1].number < told[i].number })
    and every it in told {
      earlier.row((sender_id, it.number)) is some(was)
        and later.row((sender_id, it.number)) is some(now)
        and it.tells(read_any(staff, was), read_any(staff, now))
    }
}

pub spec fn is_newly_answered(
  earlier: Reports,
  later: Reports,
  staff: Staff,
  key: ReportKey,
) -> Bool {
  earlier.row(key) is some(was)
    and later.row(key) is some(now)
    and any i in 0..read_any(staff, now).marks.size {
      is_new(read_any(staff, was), read_any(staff, now), i)
    }
}

// Whether the square at this position was waiting, and no longer is.
spec fn is_new(was: Report, now: Report, i: Int) -> Bool {
  was.marks.get(i) is some(earlier)
    and earlier.outcome is :waiting
    and now.marks.get(i) is some(later)
    and later.outcome is not :waiting
}

// It has each newly answered square under its answer, has no other, and is right about what's left.
spec fn ReportNews.tells(self, was: Report, now: Report) -> Bool {
  (every i, mark in now.marks {
    if is_new(was, now, i) {
      any line in @lines {
        line.outcome == mark.outcome and line.squares.has(mark.square)
      }
    }
  })
    and (every line in @lines {
      not line.squares.is_empty() and every square in line.squares {
        any i, mark in now.marks {
          is_new(was, now, i) and mark.square == square and mark.outcome == line.outcome
        }
      }
    })
    and @is_closed == every mark in now.marks { mark.outcome is not :waiting }
}

fn opened(reports: Reports, staff: Staff, key: ReportKey) -> Report {
  read_any(staff, reports.get(key) else panic("it has just been answered"))
}

fn of_report(number: Int, was: Report, now: Report) -> ReportNews {
  claim result.number == number and result.tells(was, now)

  var lines = List<Line>()
  for i, mark in now.marks {
    if was.marks[i].outcome is not :waiting or mark.outcome is :waiting { continue }
    match lines.find_where(it => it.outcome == mark.outcome) {
      some(position) => lines[position].squares.push(mark.square)
      none => lines.push(Line { outcome: mark.outcome, squares: [mark.square] })
    }
  }

  ReportNews { number, lines, is_closed: now.is_closed() }
}
