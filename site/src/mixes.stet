// The paints to mix for some squares, and the drawing that shows where they go.
import fields
import extra/data_table
import extra/zoomable { Zoomable }
import ../../share/drawing { Wall }
import ../../share/supplies { Batch, Estimate, area, volume }
import ../../share/treatment { Treatment }
import ./board { Board }
import ./symbols { Swatch, TreatmentSymbol }

data MixRow { name: Text }

MixRow is fields.Fields

pub view MixTable(label: Str, batches: [Batch]) {
  live columns = [
    data_table.column("name", "Paint", sortable: false),
    data_table.column("recipe", "Recipe", cell_class: "wrap", has_data: false),
    data_table.column("area", "Area", numeric: true, has_data: false),
    data_table.column("coverage", "Coverage", has_data: false),
    data_table.column("mix", "Mix", numeric: true, has_data: false),
  ]
  live rows = batches.map(batch => MixRow { name: batch.paint.name })
  live table = data_table.table(@rows, row => row.name, @columns)

  <data_table.Table table={@table} label={label} class="mixes">
    view cell(row, field) {
      if batches.first_where(it => it.paint.name == row.name) is some(batch) {
        paint = batch.paint
        match field {
          "name" => <span class="paint-name"><Swatch color={paint.color}/>{paint.name}</span>
          "recipe" => <Recipe batch={batch}/>
          "area" => "{area(batch.area_cm2)}"
          "coverage" => "{paint.coats.with_noun("coat", "coats")}, {paint.coverage} m²/L"
          else => <strong>{volume(batch.ml())}</strong>
        }
      }
    }
  </data_table.Table>
  if @table.page_count > 1 { <data_table.Footer table={@table}/> }
}

view Recipe(batch: Batch) {
  <ul class="recipe">
    for ingredient in batch.paint.recipe key ingredient.stock {
      <li>
        "{volume(batch.ml_of(ingredient))} {ingredient.stock.label} "
        <small>"({ingredient.parts.with_noun("part", "parts")})"</small>
      </li>
    }
  </ul>
}

// The rest of the wall is washed out. She can zoom in on a square to copy its shapes.
pub view WorkBoard(wall: Wall, estimate: Estimate) {
  <div class="stack">
    <Zoomable label="The squares to repair on {wall.name}" class="work-board">
      <Board wall={wall}>
        view tile(square) {
          if not estimate.squares.has(square) {
            <div class="square washed"></div>
          } else if estimate.repainted.has(square) {
            <div class="square outlined"></div>
          } else {
            <div class="square"><TreatmentSymbol treatment={:clean}/></div>
          }
        }
      </Board>
    </Zoomable>
    <ul class="legend" aria-label="Key">
      for treatment in Treatment.all {
        <li><TreatmentSymbol treatment={treatment}/>{treatment.planned}</li>
      }
    </ul>
  </div>
}
