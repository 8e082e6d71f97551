// A wall's history, or just that of the selected squares.
import fields
import locale
import extra/data_table
import ../../../share/grid { Square, labels }
import ../../../src/history { Entry }

data HistoryRow { number: Int, at: Moment, when: Text, what: Text, squares: Text, note: Text }

HistoryRow is fields.Fields

pub view HistoryTable(wall_id: Str, selected: [Square]) {
  live entries = Server.history.of_wall(wall_id)
  live columns = [
    data_table.column("what", "What", cell_class: "wrap"),
    data_table.column("at", "When"),
    data_table.column("squares", "Squares", sortable: false, cell_class: "wrap"),
    data_table.column("note", "Note", sortable: false, cell_class: "wrap"),
  ]
  live rows = @entries.map(all => rows_about(all, selected))
  live table = data_table.table(@rows, row => "{row.number}", @columns, default_sort: "-at")

  <data_table.Search table={@table} label="Search the history"/>
  <data_table.Table
    table={@table}
    label="History"
    empty="Nothing has happened here yet."
    class="history"
  >
    view cell(row, field) {
      if field == "at" { {row.when} } else { {@table.cell_text(row, field)} }
    }
  </data_table.Table>
  <data_table.Footer table={@table}/>
}

fn rows_about(entries: [Entry], selected: [Square]) -> List<HistoryRow> {
  var rows = List<HistoryRow>()
  for number, entry in entries {
    if selected.is_empty() or entry.squares.any(square => selected.has(square)) {
      rows.push(HistoryRow {
        number,
        at: entry.at,
        when: when(entry),
        what: describe(entry),
        squares: labels(entry.squares),
        note: entry.note,
      })
    }
  }

  rows
}

// A check's time of day decides which flags it clears.
fn when(entry: Entry) -> Text {
  if entry.event is :checked(_) { locale.date_time(entry.at) } else { locale.moment_date(entry.at) }
}

fn describe(entry: Entry) -> Text {
  match entry.event {
    :reported(damage) => "{entry.who} reported {damage.name}"
    :declined => "Declined for {entry.who}"
    :repaired(treatment) => "{treatment.done} by {entry.who}"
    :checked(finding) => "Found {finding.name} by {entry.who}"
  }
}
