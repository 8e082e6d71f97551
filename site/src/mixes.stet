// The paints to mix for some squares, and the drawing that shows where they go.
import fields
import extra/data_table
import extra/zoomable { Zoomable }
import ../../share/drawing { Wall }
import ../../share/grid { Square }
import ../../share/supplies { Batch, area, volume }
import ./board { Board }
import ./symbols { Swatch }

data MixRow { name: Text }

MixRow is fields.Fields

pub view MixTable(label: Str, batches: [Batch]) {
  live columns = [
    data_table.column("name", "Paint", sortable: false),
    data_table.column("recipe", "Recipe", cell_class: "wrap", has_data: false),
    data_table.column("area", "Area", numeric: true, has_data: false),
    data_table.column("coverage", "Coverage", has_data: false),
    data_table.column("mix", "Mix", numeric: true, has_data: false),
  ]
  live rows = batches.map(batch => MixRow { name: batch.paint.name })
  live table = data_table.table(@rows, row => row.name, @columns)

  <data_table.Table table={@table} label={label} class="mixes">
    view cell(row, field) {
      if batches.first_where(it => it.paint.name == row.name) is some(batch) {
        paint = batch.paint
        match field {
          "name" => <span class="paint-name"><Swatch color={paint.color}/>{paint.name}</span>
          "recipe" => <Recipe batch={batch}/>
          "area" => "{area(batch.area_cm2)}"
          "coverage" => "{paint.coats.with_noun("coat", "coats")}, {paint.coverage} m²/L"
          else => <strong>{volume(batch.ml())}</strong>
        }
      }
    }
  </data_table.Table>
  if @table.page_count > 1 { <data_table.Footer table={@table}/> }
}

view Recipe(batch: Batch) {
  <ul class="recipe">
    for ingredient in batch.paint.recipe key ingredient.stock {
      <li>
        "{volume(batch.ml_of(ingredient))} {ingredient.stock.label} "
        <small>"({ingredient.parts.with_noun("part", "parts")})"</small>
      </li>
    }
  </ul>
}

// The rest of the wall is washed out. She can zoom in on a square to copy its shapes.
pub view WorkBoard(wall: Wall, squares: [Square]) {
  <Zoomable label="The squares to paint on {wall.name}" class="work-board">
    <Board wall={wall}>
      view tile(square) {
        <div
          class="square"
          class.outlined={squares.has(square)}
          class.washed={not squares.has(square)}
        ></div>
      }
    </Board>
  </Zoomable>
}
