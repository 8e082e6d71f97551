// These tests break each rule in `State.rules` on purpose. The mutations never do, so nothing else
// would notice if a rule were weakened or removed.
import time
import ../share/damage { Damage }
import ./helpers { square, squares }
import ./murals/fox
import ./murals/heron
import ./report { Mark, Outcome }

const painter = Role.painter.rank()

fn day(number: Int) -> Moment { Moment.epoch() + 24h * number }

// Ann's report, whose first square has been declined, and whose second has this outcome.
fn anns_report(outcome: Outcome = :waiting) -> Report {
  marks: List<Mark> = [
    Mark { square: square("A1"), damage: :damp, outcome: :declined(day(3), "It was rain.") },
    Mark { square: square("B1"), damage: :peeling, outcome },
  ]
  Report { wall_id: "heron", marks: Frozen.of(marks), note: Frozen.of(""), sent_at: day(2) }
}

fn repair_of(label: Str, finished_on: Int, wall_id: Str = "heron") -> Repair {
  Repair {
    wall_id,
    title: "Sky",
    squares: [square(label)],
    finished_at: day(finished_on),
    painter_id: "pia",
    note: "",
  }
}

fn plan_for(wall_id: Str, labels: Str) -> Plan {
  Plan { wall_id, title: "Sky", day: time.date(day(5)), squares: squares(labels) }
}

fn dry_check() -> MoistureCheck {
  MoistureCheck {
    wall_id: "heron",
    squares: [square("B1")],
    finding: :dry,
    at: day(1),
    painter_id: "pia",
    note: "",
  }
}

// Returns whether the rules let `user_id` make this edit, starting from a State that has two
// murals, an old plan, repair and check, and Ann's report. It's day 10.
fn is_allowed(user_id: Str, role: Int = 0, make_edit: fn(edit State)) -> Bool {
  var before = State {}
  before.murals.insert("fox", fox.mural())
  before.murals.insert("heron", heron.mural())
  before.reports.insert(("ann", 1), Private("ann", anns_report()))
  before.repairs.insert("old", repair_of("B1", finished_on: 1))
  before.checks.insert("old", dry_check())
  before.plans.insert("old", plan_for("heron", "C1"))
  var after = copy before, tx = saved_state.fake_tx(user_id, day(10), role)
  make_edit(edit after)
  saved_state.run_rules(before, after, edit tx)
  tx.broken_rule is none  // It's an Error, whose text() is the rule's message, or else its name.
}

test "only a painter can set someone else's name" {
  expect is_allowed("ann", current => current.names.put("ann", "Ann"))
  expect not is_allowed("bo", current => current.names.put("ann", "Ann"))
  expect is_allowed("bo", painter, current => current.names.put("ann", "Ann"))
}

test "a mural's design and recipes never change" {
  (admin, resized) = (Role.admin.rank(), Mural { ..heron.mural(), square_cm: 10 })
  expect is_allowed("al", admin, current => current.murals.put("another", resized))
  expect not is_allowed("al", admin, current => current.murals.put("heron", resized))
  expect not is_allowed("al", admin, current => current.murals.remove("heron"))
}

test "only an admin adds a mural" {
  role = each(Role.resident, :painter, :admin)
  expect is_allowed("al", role.rank(), current => current.murals.put("another", heron.mural()))
    == (role is :admin)
}

fn may_replace_report(report: Report, role: Int = painter) -> Bool {
  is_allowed("ann", role, current => current.reports.put(("ann", 1), Private("ann", report)))
}

test "nobody sends a report in someone else's name" {
  report = Report {
    ..anns_report(),
    marks: Frozen.of([Mark { square: square("A1"), damage: :damp }]),
  }

  expect is_allowed("bo", current => current.reports.put(("bo", 1), Private("bo", report)))
  expect not is_allowed("bo", current => current.reports.put(("bo", 1), Private("ann", report)))
  expect not is_allowed("bo", current => current.reports.put(("ann", 2), Private("bo", report)))
}

test "a report and its answers are never changed or removed" {
  expect may_replace_report(anns_report(:declined(day(4), "It's a shadow.")))
  expect not is_allowed("pia", painter, current => current.reports.remove(("ann", 1)))

  var changed = anns_report(), marks = copy changed.marks.value
  match each(0..7) {
    0 => marks[0].outcome = :waiting
    1 => marks[0].outcome = :declined(day(3), "Another reason.")
    2 => marks[1].damage = :fading
    3 => marks[1].square = square("C1")
    4 => marks.truncate(1)
    5 => changed.sent_at = day(1)
    else => changed.note = Frozen.of("Another note.")
  }

  expect not may_replace_report(Report { ..changed, marks: Frozen.of(marks) })
}

test "only a painter does more than send a report" {
  role = each(Role.resident.rank(), painter)
  plan = plan_for("heron", "B1")
  expect is_allowed("ann", role, current => current.repairs.put("1", repair_of("A1", 4)))
    == (role == painter)
  expect is_allowed("ann", role, current => current.checks.put("1", dry_check()))
    == (role == painter)
  expect is_allowed("ann", role, current => current.plans.put("1", plan)) == (role == painter)
  expect may_replace_report(anns_report(:declined(day(4), "Never mind.")), role)
    == (role == painter)
}

test "a recorded repair or check is never changed or removed" {
  expect not is_allowed("pia", painter, current => current.checks.remove("old"))
  expect not is_allowed("pia", painter, current => current.repairs.put("old", repair_of("B1", 4)))
  expect not is_allowed("pia", painter, current => current.repairs.remove("old"))
}

// Whether Ann may be told that B1 was repaired on that day, by this repair.
fn may_credit(repair: Repair?, on_day: Int) -> Bool {
  is_allowed("pia", painter, current => {
    if repair is some(done) { current.repairs.put("new", done) }
    current.reports.put(("ann", 1), Private("ann", anns_report(:repaired(day(on_day), "new"))))
  })
}

test "a square is only repaired by a repair that came after its report" {
  expect may_credit(repair_of("B1", 4), on_day: 4)
  expect not may_credit(none, on_day: 4)
  expect not may_credit(repair_of("C1", 4), on_day: 4)
  expect not may_credit(repair_of("B1", 4, wall_id: "fox"), on_day: 4)
  expect not may_credit(repair_of("B1", 1), on_day: each(1, 4))
}

// Whether Ann's report of this damage on B1 may get this outcome, along with this repair.
fn may_answer(damage: Damage, outcome: Outcome, repair: Repair) -> Bool {
  var before = State {}, report = anns_report()
  report.marks.edit_value(it => { it[1].damage = damage })
  before.murals.insert("heron", heron.mural())
  before.reports.insert(("ann", 1), Private("ann", report))

  var after = copy before, tx = saved_state.fake_tx("pia", day(10), painter)
  report.marks.edit_value(it => { it[1].outcome = outcome })
  after.reports.put(("ann", 1), Private("ann", report))
  after.repairs.insert("new", repair)
  saved_state.run_rules(before, after, edit tx)
  tx.broken_rule is none
}

fn cleaning_of(label: Str, finished_on: Int) -> Repair {
  Repair { ..repair_of(label, finished_on), cleaned: [square(label)] }
}

test "a resident is only told of a cleaning or a repainting that was recorded as one" {
  expect may_answer(:graffiti, :cleaned(day(4), "new"), cleaning_of("B1", 4))
  expect may_answer(:graffiti, :repaired(day(4), "new"), repair_of("B1", 4))
  expect not may_answer(:graffiti, :cleaned(day(4), "new"), repair_of("B1", 4))
  expect not may_answer(:graffiti, :repaired(day(4), "new"), cleaning_of("B1", 4))
  expect not may_answer(:graffiti, :cleaned(day(4), "new"), cleaning_of("C1", 4))
  expect not may_answer(:graffiti, :cleaned(day(1), "new"), cleaning_of("B1", 1))
}

test "cleaning never closes peeling or fading" {
  for damage in Damage.all {
    expect may_answer(damage, :cleaned(day(4), "new"), cleaning_of("B1", 4))
      == (damage is :graffiti | :damp)
  }
}

test "the squares that a plan or a repair only cleans are its own" {
  (label, fits) = each(("A1", true), ("B1", false))
  repair = Repair { ..repair_of("A1", 4), cleaned: [square(label)] }
  expect is_allowed("pia", painter, current => current.repairs.put("new", repair)) == fits

  plan = Plan { ..plan_for("heron", "A1"), clean_only: [square(label)] }
  expect is_allowed("pia", painter, current => current.plans.put("old", plan)) == fits
}

test "no report, repair or check is dated in the future" {
  (at, is_past) = each((day(10), true), (day(10) + 1ms, false))
  marks: List<Mark> = [Mark { square: square("A1"), damage: :damp }]
  report = Private("bo", Report { ..anns_report(), marks: Frozen.of(marks), sent_at: at })
  expect is_allowed("bo", current => current.reports.put(("bo", 1), report)) == is_past

  repair = Repair { ..repair_of("A1", 4), finished_at: at }
  expect is_allowed("pia", painter, current => current.repairs.put("new", repair)) == is_past

  made = MoistureCheck { ..dry_check(), at }
  expect is_allowed("pia", painter, current => current.checks.put("new", made)) == is_past
}

test "a new reason or name can be read" {
  for text in helpers.unreadable + helpers.readable {
    is_fine = helpers.readable.has(text)
    expect may_replace_report(anns_report(:declined(day(4), text))) == is_fine
    for id in ["old", "new"] {
      plan = Plan { ..plan_for("heron", "B1"), title: text }
      expect is_allowed("pia", painter, current => current.plans.put(id, plan)) == is_fine
    }
  }
}

test "an older reason or name that can't be read doesn't stop a change to its row" {
  var before = State {}, report = anns_report()
  report.marks.edit_value(it => { it[0].outcome = :declined(day(3), "\u{0}") })
  plan = Plan { ..plan_for("heron", "C1"), title: "\u{ad}" }
  before.murals.insert("heron", heron.mural())
  before.reports.insert(("ann", 1), Private("ann", report))
  before.plans.insert("old", plan)

  var after = copy before, tx = saved_state.fake_tx("pia", day(10), painter)
  match each(0..3) {
    0 => after.reports.put(
      ("ann", 1),
      Private("ann", report.answered(squares("B1"), :declined(day(4), "No."))),
    )
    1 => after.plans.put("old", Plan { ..plan, squares: squares("C1 D1") })
    else => {
      after.plans.remove("old")
      after.repairs.insert("old", Repair { ..repair_of("C1", 4), title: plan.title })
    }
  }

  saved_state.run_rules(before, after, edit tx)
  expect tx.broken_rule is none
}

test "a report can't arrive already answered" {
  answered = Private("ann", anns_report())
  expect not is_allowed("ann", current => current.reports.put(("ann", 2), answered))
}

test "the store sees a clash if a wall's square is in two planned repairs" {
  var current = State {}
  plan = plan_for("heron", "B1")
  current.plans.insert("1", plan)
  expect current.plans.has_conflict("2", Plan { ..plan, squares: [square("A1"), square("B1")] })
  expect not current.plans.has_conflict("2", Plan { ..plan, wall_id: "fox" })
}

// The heron's last square is L8.
test "saved squares are on their wall, each once" {
  (wall_id, labels, fits) = each(
    ("heron", "A1 L8", true),
    ("heron", "A1 M8", false),
    ("heron", "A1 L9", false),
    ("heron", "A1 L8 A1", false),
    ("fox", "A1 L8", false),
    ("moon", "A1", false),
  )

  marks = squares(labels).map(it => Mark { square: it, damage: :damp })
  report =
    Private("bo", Report { wall_id, marks: Frozen.of(marks), note: Frozen.of(""), sent_at: day(2) })
  expect is_allowed("bo", current => current.reports.put(("bo", 1), report)) == fits

  plan = plan_for(wall_id, labels)
  expect is_allowed("pia", painter, current => current.plans.put("new", plan)) == fits
  expect is_allowed("pia", painter, current => current.plans.put("old", plan)) == fits

  repair = Repair { ..repair_of("A1", 4), wall_id, squares: plan.squares }
  expect is_allowed("pia", painter, current => current.repairs.put("new", repair)) == fits

  made = MoistureCheck { ..dry_check(), wall_id, squares: plan.squares }
  expect is_allowed("pia", painter, current => current.checks.put("new", made)) == fits
}

test "a plan has at least one square" {
  expect not is_allowed("pia", painter, current => current.plans.put("old", plan_for("heron", "")))
}
