// All that has been reported and done on a wall, for the painter.
import text_search
import time
import extra/text_order
import server/backend { ServerZone, Staff }
import ../share/damage { Damage, Finding }
import ../share/grid { Square, labels }
import ../share/paging
import ../share/treatment { Treatment }
import ./access
import ./access { Filed, Logbook }
import ./account { name_of }
import ./state { State }
import ./work { MoistureCheck, Repair }

pub type Event = reported(Damage) | declined | repaired(Treatment) | checked(Finding)

// `what` says the event in words, with who did it or whose report it was.
pub data Entry { at: Moment, event: Event, what: Text, squares: List<Square>, note: Text }

// Which entries her table wants. The newest come first, unless it says otherwise.
pub data Wanted {
  words: List<Text> = [],  // as `text_search.fold` gives them
  is_by_what: Bool = false,
  is_descending: Bool = true,
  page: Int = 1,
  page_size: Int,
} where page_size >= 1

pub data Page { entries: List<Entry>, total: Int }

// Where a row is in one of the logbook's lists. Each row makes one or more entries.
type Row = report(Size) | repair(Size) | check(Size)

// Enough of an entry to sort it, and to find it again. Whole ones may not all fit in memory.
data Found {
  at: Moment,
  serial: Size,    // how many were found before it
  what_key: Text,  // empty, unless she sorts by `what`
  row: Row,
  position: Size,  // among that row's entries
}

// A page of the entries that have the words, and are about any of `selected` if there are some.
// If there's no such page, this gives the nearest.
export query of_wall(
  staff: Staff,
  zone: ServerZone,
  db: State,
  id: Text,
  selected: List<Square>,
  wanted: Wanted,
) -> Page {
  book = access.logbook(db, staff, id)
  var found = search(db, book, selected, wanted, zone)
  found.sort_with((first, second) => wanted.puts_before(first, second))
  span = paging.nearest(wanted.page, found.size, wanted.page_size)
  entries = found[span.start..span.end].map(it => entries_for(db, book, it.row)[it.position])
  Page { entries, total: found.size }
}

// ## Searching

fn search(
  db: State,
  book: Logbook,
  selected: [Square],
  wanted: Wanted,
  zone: ServerZone,
) -> List<Found> {
  var found = List<Found>()
  for row in rows_of(book) {
    for position, entry in entries_for(db, book, row) {
      if entry.is_about(selected) and entry.has_words(wanted.words, zone) {
        what_key = if wanted.is_by_what { text_order.sort_key(entry.what) } else { "" }
        found.push(Found { at: entry.at, serial: found.size, what_key, row, position })
      }
    }
  }

  found
}

fn Entry.is_about(self, selected: [Square]) -> Bool {
  selected.is_empty() or @squares.any(square => selected.has(square))
}

fn Entry.has_words(self, words: [Text], zone: ServerZone) -> Bool {
  if words.is_empty() { return true }
  date = zone.to_local(@at).date
  day = "{time.month_names[date.month - 1].first_bytes(3)} {date.day}, {date.year}"
  text = text_search.fold("{@what} {day} {labels(@squares)} {@note}")
  words.all(word => text.contains(word))
}

// ## Sorting

fn Wanted.puts_before(self, first: Found, second: Found) -> Bool {
  if not @is_by_what {
    return if @is_descending { first.is_newer_than(second) } else { second.is_newer_than(first) }
  }

  if first.what_key == second.what_key { return first.is_newer_than(second) }
  if @is_descending { first.what_key > second.what_key } else { first.what_key < second.what_key }
}

// Within one moment, that goes by the order of `rows_of`.
fn Found.is_newer_than(self, other: Found) -> Bool { (@at, @serial) > (other.at, other.serial) }

// ## The entries for each row

fn rows_of(book: Logbook) -> List<Row> {
  List.filled_by(book.reports.size, i => Row.report(i))
    + List.filled_by(book.repairs.size, i => Row.repair(i))
    + List.filled_by(book.checks.size, i => Row.check(i))
}

fn entries_for(db: State, book: Logbook, row: Row) -> List<Entry> {
  match row {
    :report(i) => sightings(db, book.reports[i]) + declines(db, book.reports[i])
    :repair(i) => treatments(db, book.repairs[i].1)
    :check(i) => [finding(db, book.checks[i].1)]
  }
}

fn finding(db: State, made: MoistureCheck) -> Entry {
  Entry {
    at: made.at,
    event: :checked(made.finding),
    what: "Found {made.finding.name} by {name_of(db, made.painter_id)}",
    squares: made.squares,
    note: made.note,
  }
}

// One for the squares that were repainted, and one for those that were cleaned.
fn treatments(db: State, repair: Repair) -> List<Entry> {
  entries = Treatment.all.map(done => Entry {
    at: repair.finished_at,
    event: :repaired(done),
    what: "{done.done} by {name_of(db, repair.painter_id)}",
    squares: done.among(repair.squares, repair.cleaned),
    note: if repair.note.is_blank() { repair.title } else { "{repair.title}: {repair.note}" },
  })

  entries.filter(entry => not entry.squares.is_empty())
}

// One for each kind of damage in the report.
fn sightings(db: State, filed: Filed) -> List<Entry> {
  sender = name_of(db, filed.key.0)
  entries = Damage.all.map(damage => Entry {
    at: filed.report.sent_at,
    event: :reported(damage),
    what: "{sender} reported {damage.name}",
    squares: filed.report.marks.filter(it => it.damage == damage).map(it => it.square),
    note: filed.report.note,
  })

  entries.filter(entry => not entry.squares.is_empty())
}

// One for each time that some of the report was declined.
fn declines(db: State, filed: Filed) -> List<Entry> {
  var by_answer = Map<(Moment, Text), List<Square>>()
  for mark in filed.report.marks {
    if mark.outcome is :declined(at, reason) {
      by_answer.get_or_insert((at, reason), []).push(mark.square)
    }
  }

  what = "Declined for {name_of(db, filed.key.0)}"
  by_answer.map(((at, note), squares) => Entry { at, event: :declined, what, squares, note })
}
