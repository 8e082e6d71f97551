// Proves that what a resident is sent depends only on what they may see. Each function makes one
// call in two towns that look alike to them, and compares the replies or the refusals. Nothing
// calls this code. Add a function for each new export that reads the store for a resident.
part proofs/privacy

import calls
import error
import server/backend { Tx, User }
import ../share/damage { Note }
import ./account
import ./mural { Mural }
import ./reports { Sighting }
import ./state { ReportKey, State }
import ./walls

// All else may differ: other people's reports and answers, plans, repairs, checks and recipes.
spec fn look_alike(here: State, there: State, user_id: Str) -> Bool {
  identical(here.names.row(user_id), there.names.row(user_id))
    and (every key: ReportKey {
      (ours, theirs) = (here.reports.row(key), there.reports.row(key))
      if key.0 == user_id or ours?.owner == user_id or theirs?.owner == user_id {
        identical(ours, theirs)
      }
    })
    and every id: Text {
      if here.murals.row(id) is some(mural) {
        there.murals.row(id) is some(other) and are_drawn_alike(mural, other)
      } else {
        there.murals.row(id) is none
      }
    }
}

// This doesn't call `as_wall`, or a leak there would change the rule along with the code.
spec fn are_drawn_alike(mural: Mural, other: Mural) -> Bool {
  mural.name == other.name
    and mural.place == other.place
    and mural.grid == other.grid
    and identical(mural.design.shapes, other.design.shapes)
    and mural.design.paints.size == other.design.paints.size
    and every i, paint in mural.design.paints { paint.color == other.design.paints[i].color }
}

type Reply<T, E> = answered(T) | refused(E)

fn reply<T, E>(call: fn() -> T fails E) -> Reply<T, E> {
  :answered(call() catch refusal { return :refused(refusal) })
}

pub fn my_name_tells_nothing(here: State, there: State, user: User) -> ProofOnly<Bool>
    fails nothing {
  claim result

  first = reply(() => account.my_name(user, here))
  second = reply(() => account.my_name(user, there))
  proof_only(not look_alike(here, there, user.id) or identical(first, second))
}

pub fn a_wall_tells_nothing(here: State, there: State, user: User, id: Text) -> ProofOnly<Bool>
    fails nothing {
  claim result

  first = reply(() => walls.one(user, here, id))
  second = reply(() => walls.one(user, there, id))
  proof_only(not look_alike(here, there, user.id) or identical(first, second))
}

pub fn the_walls_tell_nothing(here: State, there: State, user: User) -> ProofOnly<Bool>
    fails nothing {
  claim result

  first = reply(() => walls.list(user, here))
  second = reply(() => walls.list(user, there))
  proof same_walls(here, there, user.id)
  proof_only(not look_alike(here, there, user.id) or identical(first, second))
}

pub fn a_report_tells_nothing(here: State, there: State, user: User, number: Int) -> ProofOnly<Bool>
    fails nothing {
  claim result

  first = reply(() => reports.one(user, here, number))
  second = reply(() => reports.one(user, there, number))
  proof_only(not look_alike(here, there, user.id) or identical(first, second))
}

pub fn my_reports_tell_nothing(here: State, there: State, user: User) -> ProofOnly<Bool>
    fails nothing {
  claim result

  first = reply(() => reports.mine(user, here))
  second = reply(() => reports.mine(user, there))
  proof same_own_keys(here, there, user.id)
  proof_only(not look_alike(here, there, user.id) or identical(first, second))
}

pub fn sending_tells_nothing(
  edit here: State,
  edit there: State,
  user: User,
  edit tx: Tx,
  wall_id: Text,
  sightings: List<Sighting>,
  note: Note,
) -> ProofOnly<Bool> fails nothing {
  claim result

  // A proof only knows what `count_under` counts by way of these lists.
  ours = here.reports.keys_in(:under(tx.user_id))
  theirs = there.reports.keys_in(:under(tx.user_id))
  proof same_own_keys(here, there, tx.user_id)
  prove if look_alike(here, there, tx.user_id) { ours.size == theirs.size }
  proof same_open_count(here, there, tx.user_id)
  prove if look_alike(here, there, tx.user_id) {
    here.reports.count_by(it => it.open_by_sender, tx.user_id)
      == there.reports.count_by(it => it.open_by_sender, tx.user_id)
  }

  first = sending(user, edit here, edit tx, wall_id, sightings, note)
  second = sending(user, edit there, edit tx, wall_id, sightings, note)
  prove if look_alike(old here, old there, tx.user_id) {
    (first is :numbered(_)) == (second is :numbered(_))
  }

  proof_only(
    not look_alike(old here, old there, tx.user_id)
      or (identical(first, second) and look_alike(here, there, tx.user_id))
  )
}

type Sent = numbered(Int) | refused(calls.CallError) | failed(error.Error)

fn sending(
  user: User,
  edit db: State,
  edit tx: Tx,
  wall_id: Text,
  sightings: List<Sighting>,
  note: Note,
) -> Sent {
  number = reports.send(user, edit db, edit tx, wall_id, sightings, note) catch refusal {
    return match refusal {
      calls.CallError(it) => :refused(it)
      error.Error(it) => :failed(it)
    }
  }

  :numbered(number)
}
