// Visit sheets. A visit is all the repairs that are planned for one day.
import time
import server/backend { Staff }
import ../share/damage { Damage }
import ../share/grid { Square }
import ../share/paint { Stock }
import ../share/supplies { Batch, Equipment, Estimate }
import ./access
import ./access { Logbook }
import ./estimate
import ./moisture
import ./plans { PlannedRepair }
import ./stacks
import ./state { State }

// A planned repair, with what the reports that are waiting on it say.
pub data Job { repair: PlannedRepair, report_count: Int, damages: List<Damage>, notes: List<Text> }

// The day's work on one wall. Its repairs share a pot of each paint.
pub data Stop {
  key wall_id: Text,
  wall_name: Text,
  square_cm: Int,
  jobs: List<Job>,
  estimate: Estimate,
  flagged: List<Square>,  // those of its squares that need a moisture check
}

pub data Tin { key stock: Stock, ml: Int }

pub data Sheet {
  key day: time.Date,
  stops: List<Stop>,
  square_count: Int,
  tins: List<Tin>,
  equipment: List<Equipment>,  // empty if she can reach it all from the ground
}

// The soonest comes first.
export query list(staff: Staff, db: State) -> List<Sheet> {
  days = Set.of(access.plans(db, staff).map(plan => plan.day))
  days.map(day => sheet_for(db, staff, day)).sorted_by(it => it.day)
}

export query sheet(staff: Staff, db: State, day: time.Date) -> Sheet { sheet_for(db, staff, day) }

fn sheet_for(db: State, staff: Staff, day: time.Date) -> Sheet {
  due = access.plans(db, staff).filter(plan => plan.day == day)
  wall_ids = db.murals.all().keys().filter(id => due.any(plan => plan.wall_id == id))
  stops = wall_ids.map(id => stop_at(db, staff, id, day))
  needed = stops.map(stop => stop.estimate.equipment)
  Sheet {
    day,
    square_count: stops.sum(stop => stop.estimate.squares.size),
    tins: tins_for(stops.flat_map(stop => stop.estimate.batches)),
    equipment: Equipment.all.filter(it => it is not :ground and needed.has(it)),
    stops,
  }
}

fn stop_at(db: State, staff: Staff, wall_id: Str, day: time.Date) -> Stop {
  (mural, book) = (access.mural(db, staff, wall_id), access.logbook(db, staff, wall_id))
  due = book.plans.filter(((_, plan)) => plan.day == day)
  jobs = due.map(((id, plan)) => job(book, plans.shown(id, plan)))
  squares = jobs.flat_map(it => it.repair.squares)
  Stop {
    wall_id,
    wall_name: mural.name,
    square_cm: mural.square_cm,
    estimate: estimate.for_squares(mural, squares),
    flagged: moisture.flagged(book).filter(square => squares.has(square)),
    jobs,
  }
}

fn job(book: Logbook, repair: PlannedRepair) -> Job {
  waiting = book.reports.filter(it => it.report.is_waiting_on(repair.squares)).map(it => it.report)
  Job {
    repair,
    report_count: waiting.size,
    damages: stacks.damages_on(stacks.of_reports(waiting), repair.squares),
    notes: waiting.filter(it => not it.note.is_blank()).map(it => Text(it.note)),
  }
}

// How much of each stock color it takes to mix all of these.
fn tins_for(batches: [Batch]) -> List<Tin> {
  tins = Stock.all.map(stock => Tin { stock, ml: batches.sum(batch => ml_in(batch, stock)) })
  tins.filter(tin => tin.ml > 0)
}

fn ml_in(batch: Batch, stock: Stock) -> Int {
  batch.paint.recipe.filter(it => it.stock == stock).sum(it => batch.ml_of(it))
}
