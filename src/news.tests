import ./helpers { squares }

const yesterday = Moment.epoch()
const today = Moment.epoch() + 24h

fn graffiti_on(labels: Str) -> Report {
  marks = squares(labels).map(square => Mark { square, damage: :graffiti })
  Report { wall_id: "heron", marks: Frozen.of(marks), note: Frozen.of(""), sent_at: yesterday }
}

test "squares with the same answer share a line, and earlier answers are left out" {
  was = graffiti_on("A1 B1 C1 D1 E1").answered(squares("A1"), :repaired(yesterday, "first"))
  (repaired, cleaned) = (Outcome.repaired(today, "second"), Outcome.cleaned(today, "second"))
  now = was.answered(squares("A1 B1 D1"), repaired).answered(squares("C1"), cleaned)
  lines: List<Line> = [
    Line { outcome: repaired, squares: squares("B1 D1") },
    Line { outcome: cleaned, squares: squares("C1") },
  ]
  expect of_report(7, was, now) == ReportNews { number: 7, lines, is_closed: false }
}

test "an earlier decline is left out even if it had the same reason and time" {
  outcome = Outcome.declined(today, "No.")
  was = graffiti_on("A1 B1").answered(squares("A1"), outcome)
  expect of_report(1, was, was.answered(squares("A1 B1"), outcome))
    == ReportNews { number: 1, lines: [Line { outcome, squares: squares("B1") }], is_closed: true }
}
