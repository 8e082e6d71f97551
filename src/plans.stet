// Grouping squares into repairs that are still to do.
import calls { Edit, Seen }
import time
import server/backend { ServerZone, Staff, Tx }
import ../share/damage { Title, is_readable }
import ../share/grid { Square }
import ./access
import ./choice
import ./state { State }
import ./work { Plan }

pub data Details { title: Title, day: time.Date }

pub data PlannedRepair {
  key id: Text,
  details: Details,
  squares: List<Square>,
  clean_only: List<Square>,
  revision: Int,
}

pub fn shown(id: Str, plan: Plan) -> PlannedRepair {
  // The claims about a screen that's out of date rely on this.
  claim result.squares == plan.squares
    and result.clean_only == plan.clean_only
    and result.revision == plan.revision

  PlannedRepair {
    id,
    details: Details { title: plan.title, day: plan.day },
    squares: plan.squares,
    clean_only: plan.clean_only,
    revision: plan.revision,
  }
}

// The squares needn't have been reported, since she may know that the damage runs further. Those
// that aren't in `clean_only` are to be repainted.
export mutation add(
  staff: Staff,
  zone: ServerZone,
  edit db: State,
  edit tx: Tx,
  wall_id: Text,
  chosen: List<Square>,
  clean_only: List<Square>,
  details: Details,
) {
  claim succeeds
    == (choice.are_unplanned(old db, wall_id, chosen)
      and (every square in clean_only { chosen.has(square) })
      and is_readable(details.title)
      and details.day >= zone.to_local((old tx).now).date)

  // Just the chosen squares are saved for that day, each with its treatment, and no other plan
  // changes.
  claim if succeeds {
    any id: Text {
      (old db).plans.row(id) is none
        and db.plans.differs_only_at(old db.plans, id)
        and db.plans.row(id) is some(saved)
        and saved.wall_id == wall_id
        and saved.title == details.title
        and saved.day == details.day
        and (every square: Square { saved.squares.has(square) == chosen.has(square) })
        and every square: Square { saved.clean_only.has(square) == clean_only.has(square) }
    }
  }

  squares = choice.unplanned_squares(db, staff, wall_id, chosen)
  choice.check_part_of(squares, clean_only)
  check_named(details)
  check_not_past(details.day, today: zone.to_local(tx.now).date)
  db.plans.insert(tx.new_id(), Plan {
    wall_id,
    title: details.title,
    day: details.day,
    squares,
    clean_only: squares.filter(square => clean_only.has(square)),
  })
}

export mutation extend(
  staff: Staff,
  edit db: State,
  id: Text,
  chosen: List<Square>,
  clean_only: List<Square>,
) {
  // The squares that it already had keep their treatments.
  claim if succeeds {
    (old db).plans.row(id) is some(was)
      and choice.are_unplanned(old db, was.wall_id, chosen)
      and (every square in clean_only { chosen.has(square) })
      and db.plans.differs_only_at(old db.plans, id)
      and db.plans.row(id) is some(saved)
      and identical(saved, Plan { ..was, squares: saved.squares, clean_only: saved.clean_only })
      and every it: Square {
        saved.squares.has(it) == (was.squares.has(it) or chosen.has(it))
          and saved.clean_only.has(it)
            == ((was.squares.has(it) and was.clean_only.has(it)) or clean_only.has(it))
      }
  }

  plan = access.plan(db, staff, id)
  added = choice.unplanned_squares(db, staff, plan.wall_id, chosen)
  squares = choice.squares_on(access.mural(db, staff, plan.wall_id).grid, plan.squares + added)
  choice.check_part_of(added, clean_only)
  to_clean =
    squares.filter(it => if added.has(it) { clean_only.has(it) } else { plan.clean_only.has(it) })
  db.plans.put(id, Plan { ..plan, squares, clean_only: to_clean })
}

// Those of the plan's squares that aren't in `clean_only` are to be repainted.
export mutation set_treatments(
  staff: Staff,
  edit db: State,
  seen: Seen<PlannedRepair>,
  clean_only: List<Square>,
) {
  claim succeeds
    == ((old db).plans.row(seen.value.id) is some(was)
      and seen.value == shown(seen.value.id, was)
      and every square in clean_only { was.squares.has(square) })

  // Only that plan's treatments change, and if any does, each older screen is out of date.
  claim if succeeds {
    (old db).plans.row(seen.value.id) is some(was)
      and db.plans.differs_only_at(old db.plans, seen.value.id)
      and identical(db.reports, old db.reports)
      and db.plans.row(seen.value.id) is some(saved)
      and identical(saved, Plan { ..was, clean_only: saved.clean_only, revision: saved.revision })
      and (every square: Square { saved.clean_only.has(square) == clean_only.has(square) })
      and saved.revision == was.revision + Int(saved.clean_only != was.clean_only)
  }

  id = seen.value.id
  plan = access.plan(db, staff, id)
  seen.check_unchanged(shown(id, plan))
  choice.check_part_of(plan.squares, clean_only)
  to_clean = plan.squares.filter(square => clean_only.has(square))
  if to_clean != plan.clean_only {
    db.plans.put(id, Plan { ..plan, clean_only: to_clean, revision: plan.revision + 1 })
  }
}

export mutation change(
  staff: Staff,
  zone: ServerZone,
  edit db: State,
  edit tx: Tx,
  id: Text,
  edited: Edit<Details>,
) -> Details {
  // Only that plan's name and day change, and never to a day that has passed.
  claim if succeeds {
    (old db).plans.row(id) is some(was)
      and db.plans.differs_only_at(old db.plans, id)
      and identical(db.plans.row(id), some(Plan { ..was, title: result.title, day: result.day }))
      and (result.day == was.day or result.day >= zone.to_local((old tx).now).date)
  }

  // Any saved plan can be moved, whatever its name.
  claim if (old db).plans.row(id) is some(was)
      and edited.over(shown(id, was).details) returns typed
      and typed.title == was.title
      and typed.day >= zone.to_local((old tx).now).date {
    succeeds
  }

  plan = access.plan(db, staff, id)
  details = edited.over(shown(id, plan).details)

  // An old name that can't be read doesn't stop a move, and an overdue day doesn't stop a rename.
  if details.title != plan.title { check_named(details) }
  if details.day != plan.day {
    check_not_past(details.day, today: zone.to_local(tx.now).date)
  }

  db.plans.put(id, Plan { ..plan, title: details.title, day: details.day })
  details
}

// Its reported squares go back to being undecided.
export mutation cancel(staff: Staff, edit db: State, seen: Seen<PlannedRepair>) {
  // Only that plan goes, and no report is answered.
  claim if succeeds {
    db.plans.row(seen.value.id) is none
      and db.plans.differs_only_at(old db.plans, seen.value.id)
      and identical(db.reports, old db.reports)
  }

  // Any saved plan can be canceled, whatever its name.
  claim if (old db).plans.row(seen.value.id) is some(was)
      and seen.value == shown(seen.value.id, was) {
    succeeds
  }

  id = seen.value.id
  seen.check_unchanged(shown(id, access.plan(db, staff, id)))
  db.plans.remove(id)
}

fn check_named(details: Details) {
  if not is_readable(details.title) {
    fail calls.invalid("Give the repair a name with at least one letter or digit.", field: "title")
  }
}

fn check_not_past(day: time.Date, today: time.Date) {
  if day < today {
    fail calls.invalid("That day has already passed.", field: "day")
  }
}
