// Plays generated runs of calls against the server and a plain model of the brief, and compares
// every screen's data, and the emails, after each one.
import calls { Seen }
import server/scenarios { TestClient, checkpoint, wait }
import ../share/damage { Damage, Finding }
import ../share/grid { Square, labels }
import ./account { joined }
import ./helpers {
  emails_to, fresh_form, history_of, just_now, march, open_reports, paragraph, planned, squares,
  town_painter,
}
import ./main { play }
import ./moisture { Made }
import ./plans { Details, PlannedRepair }
import ./repairs
import ./reports { Sighting }
import ./review
import ./visits
import ./declines

type Wall = train | fox

// Which of A1, B1 and D1. They're so few that reports often overlap.
type Choice = Int where 1 <= it <= 7

fn chosen(choice: Choice) -> List<Square> {
  squares(["A1", "B1", "A1 B1", "D1", "A1 D1", "B1 D1", "A1 B1 D1"][choice - 1])
}

// When she opened a check's form, or else the time that she gives in it.
type StepsAgo = Int where 0 <= it <= 6

type Action =
  | report(Damage)
  | report_peeling
  | plan
  | change_treatments
  | cancel
  | record(is_late: Bool)
  | decline
  | check(finding: Finding, steps_ago: StepsAgo)
  | check_earlier(finding: Finding, steps_ago: StepsAgo)

// Whether each of A1, B1 and D1 is only cleaned, if the step plans or records it.
data Step { wall: Wall, choice: Choice, cleans: (Bool, Bool, Bool), action: Action }

fn Step.to_clean(self, among: [Square]) -> List<Square> {
  among.filter(it => [@cleans.0, @cleans.1, false, @cleans.2][it.column])
}

type Steps = List<Step> where 15 <= it.size <= 40

type Fate = waiting | repaired | cleaned | declined

// One square of one report. Reports and repairs are timed by the step that they happened in.
data Sore { wall: Wall, square: Square, damage: Damage, step: Int, fate: Fate = :waiting }
data Event { wall: Wall, square: Square, step: Int }

data Plan {
  wall: Wall,
  squares: List<Square>,
  clean_only: List<Square>,
  step: Int,
  made_at: Moment,
}

// How things stood just before a step: the time, and "Just now" in a form for each wall.
data Pause { at: Moment, forms: List<Made> }

// A check is timed by the first step that came after it.
type Model {
  pauses: List<Pause> = [],
  sores: List<Sore> = [],
  plans: List<Plan> = [],
  painted: List<Event> = [],
  found_dry: List<Event> = [],
  still_damp: List<Event> = [],
  saved_damp: List<Event> = [],  // timed by the step that saved it
  entries: List<Wall> = [],      // one for each line of a wall's history
}

fn Model.waiting(self, wall: Wall, among: [Square]) -> List<Sore> {
  @sores.filter(it => it.wall == wall and it.fate is :waiting and among.has(it.square))
}

fn Model.is_planned(self, wall: Wall, square: Square) -> Bool {
  @plans.any(it => it.wall == wall and it.squares.has(square))
}

fn Model.is_clean_only(self, wall: Wall, square: Square) -> Bool {
  @plans.any(it => it.wall == wall and it.clean_only.has(square))
}

fn Model.has_waiting(self, wall: Wall, square: Square, damage: Damage) -> Bool {
  @waiting(wall, [square]).any(it => it.damage == damage)
}

// Each supply's name, squares and milliliters. A square of either wall is a quarter of a m².
fn Model.supplies(self, wall: Wall) -> List<(Text, List<Square>, Int)> {
  due = chosen(7).filter(it => @is_planned(wall, it))
  repainted = due.filter(it => not @is_clean_only(wall, it))
  rows: List<(Text, Int, List<Square>)> = [
    ("Wash", 20, due),
    ("Mold treatment", 5, due.filter(it => @has_waiting(wall, it, :damp) or @is_damp(wall, it))),
    ("Remover", 4, due.filter(it => @has_waiting(wall, it, :graffiti) or @is_clean_only(wall, it))),
    ("Sealer", 8, repainted.filter(it => @has_waiting(wall, it, :graffiti))),
    ("Primer", 6, repainted.filter(it => @has_waiting(wall, it, :peeling))),
  ]
  rows.filter(it => not it.2.is_empty()).map(((name, per_liter, covered)) => {
    var ml = 0
    while ml * per_liter < covered.size * 275 { ml += 10 }
    (name, covered, ml)
  })
}

fn Model.is_flagged(self, wall: Wall, square: Square) -> Bool {
  @is_damp(wall, square) or @has_peeled(wall, square)
}

fn Model.is_damp(self, wall: Wall, square: Square) -> Bool {
  @still_damp.any(it => (it.wall, it.square) == (wall, square))
}

fn Model.has_peeled(self, wall: Wall, square: Square) -> Bool {
  @sores.any(sore => {
    (sore.wall, sore.square, sore.damage) == (wall, square, Damage.peeling)
      and @painted.any(it => (it.wall, it.square) == (wall, square) and it.step < sore.step)
      and not @found_dry.any(it => (it.wall, it.square) == (wall, square) and it.step > sore.step)
  })
}

fn Model.answer(edit self, wall: Wall, among: [Square], steps: [Int], fate: Fate) {
  for edit it in @sores {
    if fate is :cleaned and it.damage is not :graffiti | :damp { continue }
    if it.wall == wall and it.fate is :waiting and among.has(it.square) and steps.has(it.step) {
      it.fate = fate
    }
  }
}

// Whether peeling was reported or damp was recorded on one of these squares, in that step or later.
fn Model.has_new_signs(self, wall: Wall, among: [Square], step: Int) -> Bool {
  @sores.any(
    it => it.wall == wall and among.has(it.square) and it.damage is :peeling and it.step >= step
  ) or @saved_damp.any(it => it.wall == wall and among.has(it.square) and it.step >= step)
}

fn Model.note_check(edit self, wall: Wall, among: [Square], finding: Finding, step: Int, now: Int) {
  found = among.map(square => Event { wall, square, step })
  if finding is :dry {
    @found_dry.extend(found)
    @still_damp.retain(it => not (it.wall == wall and among.has(it.square) and it.step <= step))
  } else {
    @still_damp.extend(found)
    @saved_damp.extend(among.map(square => Event { wall, square, step: now }))
  }

  @entries.push(wall)
}

fn steps_of(sores: [Sore]) -> List<Int> { Set.of(sores.map(it => it.step)).map(it => it) }

fn on_screen(painter: TestClient, plan: Plan) -> PlannedRepair {
  planned(painter, plan.wall.name).first_where(it => it.details.title == "{plan.step}")
    else panic("the model's plan isn't in the review")
}

fn Model.take_step(edit self, painter: TestClient, ann: TestClient, now: Int, step: Step) {
  (wall, id, picked) = (step.wall, step.wall.name, chosen(step.choice))
  is_free = not picked.any(it => @is_planned(wall, it))
  match step.action {
    :report(_) | :report_peeling => {
      damage = if step.action is :report(kind) { kind } else { Damage.peeling }
      sending = Server.reports.send(id, picked.map(square => Sighting { square, damage }), "{now}")
      has_room = steps_of(@sores.filter(it => it.fate is :waiting)).size < 30
      expect (ann.post_call(sending).status() == 200) == has_room
      if not has_room { return }
      @sores.extend(picked.map(square => Sore { wall, square, damage, step: now }))
      @entries.push(wall)
    }
    :plan => {
      clean_only = step.to_clean(picked)
      planning =
        Server.plans.add(id, picked, clean_only, Details { title: "{now}", day: march(20) })
      expect (painter.post_call(planning).status() == 200) == is_free
      if is_free {
        @plans.push(Plan { wall, squares: picked, clean_only, step: now, made_at: Clock.now() })
      }
    }
    :change_treatments => {
      edit plan = @plans[@plans.find_where(it => it.wall == wall) else return]
      plan.clean_only = step.to_clean(plan.squares)
      painter.send(Server.plans.set_treatments(Seen.of(on_screen(painter, plan)), plan.clean_only))
    }
    :cancel | :record(_) => {
      plan = @plans.remove(@plans.find_where(it => it.wall == wall) else return)
      shown = on_screen(painter, plan)
      :record(is_late) = step.action else return painter.send(Server.plans.cancel(Seen.of(shown)))
      done = plan.squares.filter(it => it == plan.squares[0] or picked.has(it))
      cleaned = step.to_clean(done)
      painted = done.filter(it => not cleaned.has(it))
      finish = if is_late { repairs.Finish.earlier(plan.made_at) } else { just_now(painter, shown) }
      painter.send(Server.repairs.record(Seen.of(shown), painted, cleaned, finish, ""))
      finished = if is_late { plan.step } else { now }
      @answer(wall, painted, List.filled_by(finished, i => i), :repaired)
      @answer(wall, cleaned, List.filled_by(finished, i => i), :cleaned)
      @painted.extend(painted.map(square => Event { wall, square, step: finished }))
      if not painted.is_empty() { @entries.push(wall) }
      if not cleaned.is_empty() { @entries.push(wall) }
    }
    :decline => {
      oldest = copy (@waiting(wall, picked).first() else return)
      report = open_reports(painter, id).filter(it => it.note == "{oldest.step}")
      declining = Server.declines.decline(id, picked, report.map(it => it.id), "No.")
      expect (painter.post_call(declining).status() == 200) == is_free
      if not is_free { return }
      @answer(wall, picked, [oldest.step], :declined)
      @entries.push(wall)
    }
    :check(finding, steps_ago) => {
      opened = max(now - steps_ago, 0)
      saving = Server.moisture.record(id, picked, finding, @pauses[opened].forms[Int(wall)], "")
      is_accepted = finding is :damp or not @has_new_signs(wall, picked, opened)
      expect (painter.post_call(saving).status() == 200) == is_accepted
      if is_accepted { @note_check(wall, picked, finding, now + 1, now) }
    }
    :check_earlier(finding, steps_ago) => {
      made = max(now - steps_ago, 0)
      painter.send(Server.moisture.record(id, picked, finding, :earlier(@pauses[made].at), ""))
      @note_check(wall, picked, finding, made, now)
    }
  }
}

fn Model.compare(self, painter: TestClient, ann: TestClient, wall: Wall) {
  (all, id) = (chosen(7), wall.name)
  reported = all.filter(it => not @waiting(wall, [it]).is_empty())
  (undecided, flagged) =
    (reported.filter(it => not @is_planned(wall, it)), all.filter(it => @is_flagged(wall, it)))
  (open, due) = (steps_of(@waiting(wall, all)), @plans.filter(it => it.wall == wall))

  shown = painter.send(Server.review.wall(id))
  expect open_reports(painter, id).map(it => it.note) == open.map(it => "{it}")
  expect shown.report_count == open.size
  expect painter.send(Server.review.part(id, chosen(3), 1)).reports.map(it => it.note)
    == steps_of(@waiting(wall, chosen(3))).map(it => "{it}")
  expect shown.flags.damp == all.filter(it => @is_damp(wall, it))
  expect shown.flags.peeled == all.filter(it => @has_peeled(wall, it))
  expect shown.stacks.map(it => it.square) == reported
  for stack in shown.stacks {
    said = @waiting(wall, [stack.square]).map(sore => sore.damage)
    expect stack.layers == said[max(said.size - 4, 0)..]
    expect stack.tallies.map(it => (it.damage, it.count))
      == Damage.all
        .filter(kind => said.has(kind))
        .map(kind => (kind, Int(said.count(it => it == kind))))
  }

  expect shown.patches.flat_map(it => it.squares) == undecided
  for patch in shown.patches {
    sores = @waiting(wall, patch.squares)
    expect patch.report_count == steps_of(sores).size
    expect patch.damages == Damage.all.filter(kind => sores.any(it => it.damage == kind))
  }

  summaries = painter.send(Server.review.overview()).filter(it => it.wall_id == id)
  expect summaries.map(it => (it.open_reports, it.to_review, it.planned, it.flagged))
    == [(open.size, undecided.size, due.size, flagged.size)]
  expect history_of(painter, id).size == @entries.count(it => it == wall)

  stops = painter.send(Server.visits.sheet(march(20))).stops.filter(it => it.wall_id == id)
  jobs = stops.flat_map(it => it.jobs)
  expect jobs.map(it => (it.repair.squares, it.repair.clean_only))
    == due.map(it => (it.squares, it.clean_only))
  expect stops.flat_map(it => it.estimate.repainted)
    == all.filter(it => @is_planned(wall, it) and not @is_clean_only(wall, it))
  expect stops.flat_map(it => it.needs).map(it => (Text(it.supply.label), it.squares, it.ml))
    == @supplies(wall)
  for job in jobs {
    sores = @waiting(wall, job.repair.squares)
    expect job.notes == steps_of(sores).map(it => "{it}") and job.report_ids.size == job.notes.size
    told = job.steps.flat_map(
      step => step.squares.map(it => (it, Int(step.damage), step.treatment is :clean))
    )
    waiting = Set.of(sores.map(it => (it.square, Int(it.damage), @is_clean_only(wall, it.square))))
    expect told.sorted() == waiting.map(it => it).sorted()
  }

  marks = ann.send(Server.reports.mine()).reversed().flat_map(it => it.marks)
  expect marks.map(it => match it.answer {
    :waiting => Fate.waiting
    :repaired(_) => Fate.repaired
    :cleaned(_) => Fate.cleaned
    :declined(_, _) => Fate.declined
  }) == @sores.map(it => it.fate)
}

// The email that's due for a step on this wall, if any, given how the sores stood before it.
fn Model.emails_since(self, earlier: [Sore], wall: Wall) -> List<Text> {
  answered = @sores.filter(it => it.fate is not :waiting and not earlier.has(it))
  if answered.is_empty() { return [] }
  name = if wall is :train { "The 7:15 to Town" } else { "Fox in the Orchard" }
  var text = "Thank you for reporting damage to {name}.\n"
  for position, step in steps_of(@sores) {
    own = answered.filter(it => it.step == step)
    if own.is_empty() { continue }
    lines = Set.of(own.map(it => it.fate)).map(fate => {
      words = match fate {
        :repaired => "Repaired on March 1, 2027"
        :cleaned => "Repaired by cleaning on March 1, 2027"
        else => "Declined on March 1, 2027\nReason: No."
      }

      "{labels(own.filter(it => it.fate == fate).map(it => it.square))}: {words}"
    })

    is_open = @sores.any(it => it.step == step and it.fate is :waiting)
    text.add(
      paragraph(position + 1, lines.join("\n"), if is_open { "still open" } else { "now closed" })
    )
  }

  [text]
}

test "after each of a run of calls, the screens and emails agree with a plain model" (steps: Steps)
    with scenarios {
  set_time_limit(5m)
  play(() => {
    (painter, ann) = (town_painter(), joined("ann"))
    var model = Model {}
    for now, step in steps {
      forms = Wall.all.map(wall => fresh_form(painter, wall.name))
      model.pauses.push(Pause { at: Clock.now() - 30s, forms })
      (earlier, since) = (copy model.sores, checkpoint())
      model.take_step(painter, ann, now, step)
      model.compare(painter, ann, step.wall)
      wait(30s)
      expect emails_to("ann", since) == model.emails_since(earlier, step.wall)
    }

    for wall in Wall.all { model.compare(painter, ann, wall) }
  })
}
