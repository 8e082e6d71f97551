// A wall's history, or just that of the selected squares.
import calls
import fields
import locale
import extra/data_table { Query }
import ../../../share/grid { Square, labels }
import ../../../src/history { Entry, Wanted }

data HistoryRow { number: Int, at: Moment, when: Text, what: Text, squares: Text, note: Text }

HistoryRow is fields.Fields

pub view HistoryTable(wall_id: Str, selected: List<Square>) {
  var query = Query {}
  live latest = Server.history.of_wall(wall_id, selected, wanted_by(@query))
  live found = calls.keep_previous(@latest)
  live columns = [
    data_table.column("what", "What", cell_class: "wrap"),
    data_table.column("at", "When"),
    data_table.column("squares", "Squares", sortable: false, cell_class: "wrap"),
    data_table.column("note", "Note", sortable: false, cell_class: "wrap"),
  ]
  live rows = @found.value.map(page => rows_of(page.entries))
  live table = data_table.table(
    @rows,
    row => "{row.number}",
    @columns,
    @query,
    default_sort: "-at",
    server_total: @found.value?.total else 0,
    is_loading: @found.is_stale,
    on.query: @query = value,
  )

  <data_table.Search table={@table} label="Search the history"/>
  <data_table.Table
    table={@table}
    label="History"
    empty="Nothing has happened here yet."
    class="history"
  >
    view cell(row, field) {
      if field == "at" { {row.when} } else { {@table.cell_text(row, field)} }
    }
  </data_table.Table>
  <data_table.Footer table={@table}/>
}

fn wanted_by(query: Query) -> Wanted {
  order = query.order("-at")
  Wanted {
    words: query.search_words(),
    is_by_what: order.field == "what",
    is_descending: order.is_descending,
    page: query.page,
    page_size: query.limit(),
  }
}

fn rows_of(entries: [Entry]) -> List<HistoryRow> {
  var rows = List<HistoryRow>()
  for number, entry in entries {
    rows.push(HistoryRow {
      number,
      at: entry.at,
      when: when(entry),
      what: entry.what,
      squares: labels(entry.squares),
      note: entry.note,
    })
  }

  rows
}

// A check's time of day decides which flags it clears.
fn when(entry: Entry) -> Text {
  if entry.event is :checked(_) { locale.date_time(entry.at) } else { locale.moment_date(entry.at) }
}
