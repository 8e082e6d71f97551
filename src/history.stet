// All that has been reported and done on a wall, for the painter.
import text_search
import time
import extra/text_order
import server/backend { ServerZone, Staff }
import ../share/damage { Damage, Finding }
import ../share/grid { Square, labels }
import ../share/treatment { Treatment }
import ./access
import ./access { Filed, Logbook }
import ./account { name_of }
import ./state { State }
import ./work { Repair }

pub type Event = reported(Damage) | declined | repaired(Treatment) | checked(Finding)

// `what` says the event in words, with who did it or whose report it was.
pub data Entry { at: Moment, event: Event, what: Text, squares: List<Square>, note: Text }

// Which entries her table wants. The newest come first, unless it says otherwise.
pub data Wanted {
  words: List<Text> = [],  // as `text_search.fold` gives them
  is_by_what: Bool = false,
  is_descending: Bool = true,
  page: Int = 1,
  page_size: Int,
} where page_size >= 1

pub data Page { entries: List<Entry>, total: Int }

// Enough of an entry to sort it, and to find it again. Whole ones may not all fit in memory.
data Found { at: Moment, what: Text, row: Size, position: Size }

// A page of the entries that have the words, and are about any of `selected` if there are some.
// If there's no such page, this gives the nearest.
export query of_wall(
  staff: Staff,
  zone: ServerZone,
  db: State,
  id: Text,
  selected: List<Square>,
  wanted: Wanted,
) -> Page {
  book = access.logbook(db, staff, id)
  var found = List<Found>()
  for row in 0..book.reports.size + book.repairs.size + book.checks.size {
    for position, entry in entries_for(db, book, row) {
      is_about = selected.is_empty() or entry.squares.any(square => selected.has(square))
      if is_about and entry.has_words(wanted.words, zone) {
        found.push(Found { at: entry.at, what: entry.what, row, position })
      }
    }
  }

  found.sort_by(it => it.at)
  if wanted.is_by_what {
    if not wanted.is_descending { found.reverse() }  // Either way, the newest of a tie comes first.
    text_order.sort_by(edit found, it => it.what)
  }

  if wanted.is_descending { found.reverse() }
  count = max(found.size.ceil_div(wanted.page_size), 1)
  rest = found[(wanted.page.clamp(1, count) - 1) * wanted.page_size..]
  entries =
    rest[..min(rest.size, wanted.page_size)].map(it => entries_for(db, book, it.row)[it.position])
  Page { entries, total: found.size }
}

fn Entry.has_words(self, words: [Text], zone: ServerZone) -> Bool {
  if words.is_empty() { return true }
  date = zone.to_local(@at).date
  day = "{time.month_names[date.month - 1].first_bytes(3)} {date.day}, {date.year}"
  text = text_search.fold("{@what} {day} {labels(@squares)} {@note}")
  words.all(word => text.contains(word))
}

// The rows are the logbook's reports, then its repairs, and then its checks.
fn entries_for(db: State, book: Logbook, row: Size) -> List<Entry> {
  if book.reports.get(row) is some(filed) { return sightings(db, filed) + declines(db, filed) }
  later_row = row - book.reports.size
  if book.repairs.get(later_row) is some((_, repair)) { return treatments(db, repair) }
  made = book.checks[later_row - book.repairs.size].1
  what = "Found {made.finding.name} by {name_of(db, made.painter_id)}"
  [
    Entry {
      at: made.at,
      event: :checked(made.finding),
      what,
      squares: made.squares,
      note: made.note,
    },
  ]
}

// One for the squares that were repainted, and one for those that were cleaned.
fn treatments(db: State, repair: Repair) -> List<Entry> {
  entries = Treatment.all.map(done => Entry {
    at: repair.finished_at,
    event: :repaired(done),
    what: "{done.done} by {name_of(db, repair.painter_id)}",
    squares: done.among(repair.squares, repair.cleaned),
    note: if repair.note.is_blank() { repair.title } else { "{repair.title}: {repair.note}" },
  })

  entries.filter(entry => not entry.squares.is_empty())
}

// One for each kind of damage in the report.
fn sightings(db: State, filed: Filed) -> List<Entry> {
  entries = Damage.all.map(damage => Entry {
    at: filed.report.sent_at,
    event: :reported(damage),
    what: "{name_of(db, filed.key.0)} reported {damage.name}",
    squares: filed.report.marks.filter(it => it.damage == damage).map(it => it.square),
    note: filed.report.note,
  })

  entries.filter(entry => not entry.squares.is_empty())
}

// One for each time that some of the report was declined.
fn declines(db: State, filed: Filed) -> List<Entry> {
  var by_answer = Map<(Moment, Text), List<Square>>()
  for mark in filed.report.marks {
    if mark.outcome is :declined(at, reason) {
      by_answer.get_or_insert((at, reason), []).push(mark.square)
    }
  }

  what = "Declined for {name_of(db, filed.key.0)}"
  by_answer.map(((at, note), squares) => Entry { at, event: :declined, what, squares, note })
}
