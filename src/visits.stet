// Visit sheets. A visit is all the repairs that are planned for one day.
part proofs/visits

import time
import server/backend { Staff }
import ../share/damage { Damage }
import ../share/flags { Flags }
import ../share/grid { Grid, Square }
import ../share/paint { Ingredient, Stock }
import ../share/supplies { Batch, Equipment, Estimate, Need, Supply }
import ./access
import ./access { Logbook }
import ./estimate
import ./flagging
import ./plans { PlannedRepair }
import ./preparation { Step, Survey, Waiting }
import ./signs { Signs }
import ./state { ReportKey, State }
import ./work { Plan }

// A flood's notes would make a sheet too large to send.
const most_notes = 500

// A planned repair, with what the reports that are waiting on it say.
pub data Job {
  repair: PlannedRepair,
  report_ids: List<ReportKey>,
  steps: List<Step>,
  notes: List<Text>,  // the oldest, if they're too many to list
  note_count: Int,
}

// The day's work on one wall. Its repairs share a pot of each paint, and their supplies.
pub data Stop {
  key wall_id: Text,
  wall_name: Text,
  square_cm: Int,
  jobs: List<Job>,
  estimate: Estimate,
  needs: List<Need>,
  flags: Flags,  // on its own squares only
  signs: List<Signs>,
}

pub data Tin { key stock: Stock, ml: Int }
pub data Bottle { key supply: Supply, ml: Int }

pub data Sheet {
  key day: time.Date,
  stops: List<Stop>,
  square_count: Int,
  tins: List<Tin>,
  bottles: List<Bottle>,
  equipment: List<Equipment>,  // empty if she can reach it all from the ground
}

// The soonest comes first.
export query list(staff: Staff, db: State) -> List<Sheet> {
  claim succeeds and every it in result { it.is_right(db, staff) }
  claim succeeds and every day: time.Date {
    (any it in result { it.day == day }) == any (_, plan) in db.plans.entries() { plan.day == day }
  }

  days = Set.of(access.plans(db, staff).map(plan => plan.day))
  days.map(day => sheet_for(db, staff, day)).sorted_by(it => it.day)
}

export query sheet(staff: Staff, db: State, day: time.Date) -> Sheet {
  claim succeeds and result.day == day and result.is_right(db, staff)

  sheet_for(db, staff, day)
}

// ## What a sheet has to say

spec fn Sheet.is_right(self, db: State, staff: Staff) -> Bool {
  are_walls_for(@stops.map(stop => stop.wall_id), db, @day)
    and (every stop in @stops { stop.is_right(db, staff, @day) })
    and @square_count == @stops.sum(stop => stop.estimate.squares.size)
    and are_tins_for(@tins, @stops.flat_map(stop => stop.estimate.batches))
    and are_bottles_for(@bottles, @stops.flat_map(stop => stop.needs))
    and every it: Equipment {
      @equipment.has(it)
        == (it is not :ground and any stop in @stops { stop.estimate.equipment == it })
    }
}

// Each wall that has a repair planned for that day is there once, and no other.
spec fn are_walls_for(ids: [Text], db: State, day: time.Date) -> Bool {
  (every id: Text {
    ids.has(id)
      == (db.murals.row(id) is not none
        and any (_, plan) in db.plans.entries() { plan.wall_id == id and plan.day == day })
  })
    and every i in 0..ids.size {
      every j in 0..i { ids[i] != ids[j] }
    }
}

// `State.invariants` says that every planned square is on its wall, so this leaves none out.
spec fn Stop.is_right(self, db: State, staff: Staff, day: time.Date) -> Bool {
  opaque

  db.murals.row(@wall_id) is some(mural)
    and (every square: Square {
      @estimate.squares.count(it => it == square)
        == Int(mural.grid.has(square) and is_planned(db, @wall_id, day, square))
    })
    and (every square: Square {
      @estimate.repainted.count(it => it == square) == Int(
        mural.grid.has(square)
          and is_planned(db, @wall_id, day, square)
          and not is_clean_only(db, @wall_id, day, square)
      )
    })
    and (every id: Text {
      (any it in @jobs { it.repair.id == id })
        == (db.plans.row(id) is some(plan) and plan.wall_id == @wall_id and plan.day == day)
    })
    and (every it in @jobs { it.is_right(db, staff, @wall_id) })
    and estimate.has_right_paint(@estimate, mural)
    and estimate.has_right_equipment(@estimate, mural)
    and preparation.are_well_measured(@needs, mural.square_cm)
    and (every supply: Supply {
      every square: Square {
        preparation.times_listed(@needs, supply, square) == Int(
          mural.grid.has(square)
            and is_planned(db, @wall_id, day, square)
            and is_needed(db, staff, @wall_id, day, supply, square)
        )
      }
    })
    and every square: Square {
      is_due = is_planned(db, @wall_id, day, square)
      @flags.damp.has(square) == (is_due and flagging.is_damp(db, @wall_id, square))
        and @flags.peeled.has(square)
          == (is_due and flagging.has_peeled(db, staff, @wall_id, square))
    }
}

// It shows its plan as that's saved, and its steps have each damage that's waiting on its squares,
// under that square's treatment, and nothing else.
spec fn Job.is_right(self, db: State, staff: Staff, wall_id: Str) -> Bool {
  db.plans.row(@repair.id) is some(plan)
    and identical(@repair.squares, plan.squares)
    and identical(@repair.clean_only, plan.clean_only)
    and (every step in @steps {
      every square in step.squares {
        plan.squares.has(square)
          and is_waiting(db, staff, wall_id, square, step.damage)
          and (step.treatment is :clean) == plan.clean_only.has(square)
      }
    })
    and every square in plan.squares {
      every damage: Damage {
        if is_waiting(db, staff, wall_id, square, damage) {
          any step in @steps { step.damage == damage and step.squares.has(square) }
        }
      }
    }
}

spec fn is_planned(db: State, wall_id: Str, day: time.Date, square: Square) -> Bool {
  any id: Text {
    db.plans.row(id) is some(plan)
      and plan.wall_id == wall_id
      and plan.day == day
      and plan.squares.has(square)
  }
}

spec fn is_clean_only(db: State, wall_id: Str, day: time.Date, square: Square) -> Bool {
  any id: Text {
    db.plans.row(id) is some(plan)
      and plan.wall_id == wall_id
      and plan.day == day
      and plan.clean_only.has(square)
  }
}

// Whether a square that's planned for that day needs the supply.
spec fn is_needed(
  db: State,
  staff: Staff,
  wall_id: Str,
  day: time.Date,
  supply: Supply,
  square: Square,
) -> Bool {
  is_repainted = not is_clean_only(db, wall_id, day, square)
  match supply {
    :wash => true
    :mold_treatment =>
      is_waiting(db, staff, wall_id, square, :damp) or flagging.is_damp(db, wall_id, square)
    :remover => is_waiting(db, staff, wall_id, square, :graffiti) or not is_repainted
    :sealer => is_repainted and is_waiting(db, staff, wall_id, square, :graffiti)
    :primer => is_repainted and is_waiting(db, staff, wall_id, square, :peeling)
  }
}

spec fn is_waiting(db: State, staff: Staff, wall_id: Str, square: Square, damage: Damage) -> Bool {
  any key: ReportKey {
    db.reports.row(key) is some(stored)
      and access.read_any(staff, stored).wall_id == wall_id
      and preparation.waits_with(access.read_any(staff, stored).marks, square, damage)
  }
}

// Each supply that a wall needs is there once, with the sum of the walls' amounts, and no other is.
spec fn are_bottles_for(bottles: [Bottle], needs: [Need]) -> Bool {
  (every supply: Supply {
    bottles.count(it => it.supply == supply) == Int(any need in needs { need.supply == supply })
  })
    and every bottle in bottles {
      bottle.ml == needs.sum(need => if need.supply == bottle.supply { need.ml } else { 0 })
    }
}

// Each stock color's tin has what the recipes take of it, and the tins hold as much as the pots.
spec fn are_tins_for(tins: [Tin], pots: [Batch]) -> Bool {
  (every stock: Stock {
    tins.count(tin => tin.stock == stock) <= 1
      and tins.filter(tin => tin.stock == stock).sum(tin => tin.ml)
        == pots.sum(pot => share_of(pot, stock))
  })
    and tins.sum(tin => tin.ml)
      == pots.sum(pot => pot.paint.recipe.sum(it => Int(it.parts)) * pot.ml_per_part)
}

spec fn share_of(pot: Batch, stock: Stock) -> Int {
  pot.paint.recipe.filter(it => it.stock == stock).sum(it => it.parts * pot.ml_per_part)
}

// ## Making one

fn sheet_for(db: State, staff: Staff, day: time.Date) -> Sheet {
  claim succeeds and result.day == day and result.is_right(db, staff)

  stops = stops_for(db, staff, day)
  needed = stops.map(stop => stop.estimate.equipment)
  Sheet {
    day,
    square_count: stops.sum(stop => stop.estimate.squares.size),
    tins: tins_for(stops.flat_map(stop => stop.estimate.batches)),
    bottles: bottles_for(stops.flat_map(stop => stop.needs)),
    equipment: Equipment.all.filter(it => it is not :ground and needed.has(it)),
    stops,
  }
}

fn stops_for(db: State, staff: Staff, day: time.Date) -> List<Stop> {
  claim succeeds and are_walls_for(result.map(stop => stop.wall_id), db, day)
  claim succeeds and every stop in result { stop.is_right(db, staff, day) }
  claim succeeds and every stop in result {
    every pot in stop.estimate.batches { pot.ml_per_part >= 0 }
  }

  wall_ids = walls_for(db, staff, day)
  var stops = List<Stop>()
  for done, id in wall_ids {
    invariant stops.map(stop => stop.wall_id) == wall_ids[..done]

    stops.push(stop_at(db, staff, id, day))
  }

  stops
}

fn walls_for(db: State, staff: Staff, day: time.Date) -> List<Text> {
  claim are_walls_for(result, db, day)

  due = access.plans(db, staff).filter(plan => plan.day == day)
  db.murals.all().keys().filter(id => due.any(plan => plan.wall_id == id))
}

fn stop_at(db: State, staff: Staff, wall_id: Str, day: time.Date) -> Stop {
  claim succeeds == (db.murals.row(wall_id) is not none)
  claim if succeeds {
    result.wall_id == wall_id and result.is_right(db, staff, day)
  }

  (mural, book) = (access.mural(db, staff, wall_id), access.logbook(db, staff, wall_id))
  due = book.plans.filter(((_, plan)) => plan.day == day)
  waiting = preparation.waiting_in(book.reports)
  jobs = due.map(((id, plan)) => job(book, waiting, plans.shown(id, plan)))
  squares = due.flat_map(((_, plan)) => plan.squares)
  clean_only = due.flat_map(((_, plan)) => plan.clean_only)
  work = estimate.for_squares(mural, squares, clean_only)
  flags = flagging.flagged(book).among(squares)
  survey = Survey {
    square_cm: mural.square_cm,
    squares: work.squares,
    clean_only,
    waiting,
    found_damp: flags.damp,
  }

  proof flagging.flags_follow_the_rows(db, staff, wall_id, book)
  proof squares_follow_the_plans(db, wall_id, day, book.plans)
  proof jobs_follow_the_rows(db, staff, wall_id, day, book, survey.waiting, jobs)
  proof needs_follow_the_rows(db, staff, wall_id, day, mural.grid, survey)
  Stop {
    wall_id,
    wall_name: mural.name,
    square_cm: mural.square_cm,
    estimate: work,
    needs: survey.needs(),
    flags,
    signs: signs.counted(book),
    jobs,
  }
}

fn job(book: Logbook, waiting: Waiting, repair: PlannedRepair) -> Job {
  claim identical(result.repair, repair)

  filed = book.reports.filter(it => it.report.is_waiting_on(repair.squares))
  noted = filed.filter(it => not it.report.note.is_blank())
  Job {
    repair,
    report_ids: filed.map(it => it.key),
    steps: preparation.steps(repair.squares, repair.clean_only, waiting),
    notes: noted[..min(noted.size, most_notes)].map(it => Text(it.report.note.value)),
    note_count: noted.size,
  }
}

fn bottles_for(needs: [Need]) -> List<Bottle> {
  claim are_bottles_for(result, needs)

  all = Supply.all.map(supply => Bottle {
    supply,
    ml: needs.sum(need => if need.supply == supply { need.ml } else { 0 }),
  })

  prove every supply: Supply { all.count(it => it.supply == supply) == 1 }
  all.filter(bottle => needs.any(need => need.supply == bottle.supply))
}

// How much of each stock color it takes to mix all of these.
fn tins_for(batches: [Batch]) -> List<Tin> {
  proved require every pot in batches { pot.ml_per_part >= 0 }
  claim are_tins_for(result, batches)

  tins = Stock.all.map(stock => Tin { stock, ml: batches.sum(batch => ml_in(batch, stock)) })
  prove every tin in tins {
    tin.ml == batches.sum(pot => share_of(pot, tin.stock)) and tin.ml >= 0
  }

  prove every stock: Stock { tins.count(tin => tin.stock == stock) == 1 }
  proof shares_add_up(batches)
  prove are_tins_for(tins, batches)
  tins.filter(tin => tin.ml > 0)
}

fn ml_in(batch: Batch, stock: Stock) -> Int {
  claim result == share_of(batch, stock)

  batch.paint.recipe.filter(it => it.stock == stock).sum(it => batch.ml_of(it))
}
