// The supplies that one wall needs.
import fields
import extra/data_table
import ../../../share/grid { labels }
import ../../../share/supplies { Need, volume }

data SupplyRow { name: Text, squares: Text, amount: Text }

SupplyRow is fields.Fields

pub view SupplyTable(label: Str, needs: [Need]) {
  live columns = [
    data_table.column("name", "Supply", sortable: false),
    data_table.column("squares", "Squares", sortable: false, cell_class: "wrap"),
    data_table.column("amount", "Amount", sortable: false, numeric: true),
  ]
  live rows = needs.map(need => SupplyRow {
    name: need.supply.label,
    squares: labels(need.squares),
    amount: volume(need.ml),
  })

  live table = data_table.table(@rows, row => row.name, @columns)

  <data_table.Table table={@table} label={label} class="supplies">
    view cell(row, field) {
      if field == "amount" { <strong>{row.amount}</strong> } else { {@table.cell_text(row, field)} }
    }
  </data_table.Table>
}
