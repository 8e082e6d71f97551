// Recording a moisture check.
import calls
import server/backend { Staff, Tx }
import ../share/damage { Finding, Note }
import ../share/grid { Square }
import ./access
import ./choice
import ./flagging
import ./signs { Signs }
import ./state { State }
import ./work { MoistureCheck }

// When she checked. Her form may be saved long after she opened it, so `just_now` comes with the
// signs that there had been by then.
pub type Made = just_now(List<Signs>) | earlier(Moment)

export mutation record(
  staff: Staff,
  edit db: State,
  edit tx: Tx,
  wall_id: Text,
  chosen: List<Square>,
  finding: Finding,
  made: Made,
  note: Note,
) {
  claim succeeds
    == ((old db).murals.row(wall_id) is some(mural)
      and not chosen.is_empty()
      and (every square in chosen { mural.grid.has(square) })
      and match made {
        :earlier(at) => (old tx).now - 24h * 60 <= at <= (old tx).now
        :just_now(shown) => finding is :damp
          or (access.logbook(old db, staff, wall_id) returns opened and not any square in chosen {
            signs.have_changed(signs.counted(opened), shown, square)
          })
      })

  // She's warned of every square that she finds damp, whatever was saved before.
  claim if succeeds and finding is :damp {
    every square in chosen { flagging.is_damp(db, wall_id, square) }
  }

  // One check is saved, as she entered it, so a wall that she found damp is never saved as dry.
  claim if succeeds {
    any id: Text {
      db.checks.differs_only_at(old db.checks, id)
        and db.checks.row(id) is some(saved)
        and saved.wall_id == wall_id
        and saved.finding == finding
        and saved.note == note
        and saved.at == (if made is :earlier(at) { at } else { (old tx).now })
        and every square: Square { saved.squares.has(square) == chosen.has(square) }
    }
  }

  squares = choice.squares_on(access.mural(db, staff, wall_id).grid, chosen)
  at = if made is :earlier(given) { given } else { tx.now }
  choice.check_recent(at, tx.now)
  if finding is :dry and made is :just_now(shown) {
    current = signs.counted(access.logbook(db, staff, wall_id))
    if squares.first_where(square => signs.have_changed(current, shown, square)) is some(doubtful) {
      fail calls.invalid(
        "{doubtful.label()} has been reported peeling or found damp since you opened this form. Choose “Earlier”, and say when you checked."
      )
    }
  }

  // The flags rely on the order of ids, which the store promises but a proof doesn't know.
  id = tx.new_id()
  if db.checks.all().keys().any(it => it >= id) { panic("a new id sorts after earlier ones") }
  db.checks.insert(id, MoistureCheck {
    wall_id,
    squares,
    finding,
    at,
    painter_id: tx.user_id,
    note,
  })
}
