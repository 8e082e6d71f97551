// A resident's own reports. Nothing here depends on anyone else's, or on what the painter plans.
import calls
import server/backend { Tx, User }
import server/private_rows { Private }
import ../share/damage { Damage, Note }
import ../share/grid { Grid, Square }
import ./access
import ./choice
import ./report { Mark, Outcome, Report }
import ./state { State }

// Anyone can join, so this keeps one account from burying the painter's screen.
const most_open_reports = 30

pub data Sighting { square: Square, damage: Damage }

// An outcome as people are shown it.
pub type Answer =
  | waiting
  | repaired(at: Moment)
  | cleaned(at: Moment)
  | declined(at: Moment, reason: Text)

pub data AnsweredMark { key square: Square, damage: Damage, answer: Answer }

pub data OwnReport {
  key number: Int,
  wall_id: Text,
  marks: List<AnsweredMark>,
  note: Text,
  sent_at: Moment,
  is_closed: Bool,
}

// Returns the report's number. Each person's are numbered from 1, since a number that the whole
// town shared would tell them how many reports others had sent.
export mutation send(
  user: User,
  edit db: State,
  edit tx: Tx,
  wall_id: Text,
  sightings: List<Sighting>,
  note: Note,
) -> Int {
  spec open_count = (old db).reports.rows_with(it => it.open_by_sender, (old tx).user_id).size()
  claim succeeds
    == ((old db).murals.row(wall_id) is some(mural)
      and mural.grid.has_each_once(sightings.map(it => it.square))
      and open_count < 30)

  // It's saved just as it was sent, under the number that they're given.
  claim if succeeds {
    db.reports.row(((old tx).user_id, result)) is some(stored)
      and stored.read(private_rows.read_as((old tx).user_id)) is some(saved)
      and saved.wall_id == wall_id
      and saved.note == note
      and saved.sent_at == (old tx).now
      and is_permutation(saved.marks, sightings.map(it => Mark {
        square: it.square,
        damage: it.damage,
        outcome: :waiting,
      }))
  }

  marks = marks_on(access.wall(db, user, wall_id).drawing.grid, sightings)
  if db.reports.count_by(it => it.open_by_sender, tx.user_id) >= most_open_reports {
    fail calls.invalid(
      "You have {most_open_reports} open reports. Wait for the painter to answer one."
    )
  }

  report = Report { wall_id, marks: Frozen.of(marks), note: Frozen.of(note), sent_at: tx.now }
  number = db.reports.count_under(tx.user_id) + 1
  db.reports.insert((tx.user_id, number), Private(tx.user_id, report))
  number
}

// Returns them in reading order.
fn marks_on(grid: Grid, sightings: [Sighting]) -> List<Mark> {
  claim succeeds == grid.has_each_once(sightings.map(it => it.square))
  claim if succeeds { grid.has_each_once(result.map(it => it.square)) }
  claim if succeeds {
    is_permutation(result, sightings.map(it => Mark { square: it.square, damage: it.damage }))
  }

  squares = sightings.map(it => it.square)
  _ = choice.squares_on(grid, squares)
  if not grid.has_each_once(squares) { fail calls.invalid("Mark each square only once.") }

  marks = sightings.map(it => Mark { square: it.square, damage: it.damage })
  prove marks.map(it => it.square) == squares
  in_order = marks.sorted_by(it => it.square)
  prove is_permutation(in_order.map(it => it.square), squares)
  in_order
}

// The newest comes first.
export query mine(user: User, db: State) -> List<OwnReport> {
  claim if succeeds {
    (every it in result { it.is_as_saved(db, user) }) and every number: Int {
      (any it in result { it.number == number }) == (db.reports.row((user.id, number)) is not none)
    }
  }

  keys = db.reports.keys_in(:under(user.id)).reversed()
  keys.map(((_, number)) => shown(number, access.own_report(db, user, number)))
}

export query one(user: User, db: State, number: Int) -> OwnReport {
  claim succeeds == (db.reports.row((user.id, number))?.owner == user.id)
  claim if succeeds { result.number == number and result.is_as_saved(db, user) }

  shown(number, access.own_report(db, user, number))
}

// It says what they reported, and what came of each square.
spec fn OwnReport.is_as_saved(self, db: State, user: User) -> Bool {
  db.reports.row((user.id, @number)) is some(stored)
    and access.read_own(user, stored) is some(saved)
    and @wall_id == saved.wall_id
    and @note == saved.note
    and @sent_at == saved.sent_at
    and @marks.size == saved.marks.size
    and (every i, mark in saved.marks { @marks[i].tells(mark) })
    and @is_closed == every mark in saved.marks { mark.outcome is not :waiting }
}

spec fn AnsweredMark.tells(self, mark: Mark) -> Bool {
  @square == mark.square and @damage == mark.damage and match @answer {
    :waiting => mark.outcome is :waiting
    :repaired(at) => mark.outcome is :repaired(finished_at, _) and finished_at == at
    :cleaned(at) => mark.outcome is :cleaned(finished_at, _) and finished_at == at
    :declined(at, reason) =>
      mark.outcome is :declined(given_at, given) and given_at == at and given == reason
  }
}

fn shown(number: Int, report: Report) -> OwnReport {
  // Nobody is told that their report is closed while it shows a square that's waiting.
  claim result.is_closed == every mark in result.marks { mark.answer is not :waiting }

  OwnReport {
    number,
    wall_id: report.wall_id,
    marks: answered_marks(report),
    note: report.note,
    sent_at: report.sent_at,
    is_closed: report.is_closed(),
  }
}

pub fn answered_marks(report: Report) -> List<AnsweredMark> {
  report.marks.map(it => AnsweredMark {
    square: it.square,
    damage: it.damage,
    answer: answer(it.outcome),
  })
}

fn answer(outcome: Outcome) -> Answer {
  match outcome {
    :waiting => :waiting
    :repaired(at, _) => :repaired(at)
    :cleaned(at, _) => :cleaned(at)
    :declined(at, reason) => :declined(at, reason)
  }
}
