// The painter's review of one wall.
import ../../../share/grid { Square }
import ../../../src/review
import ../../../src/walls
import ../layout { Shell }
import ../moisture_check { MoistureWarning }
import ./open_reports { OpenReports }
import ./planning { PlannedList }
import ./selection { Patches, Selection }
import ./stack_board { StackBoard }

view WallReview(id: Text) at "/review/{id}" in Shell {
  live wall = await Server.walls.one(id)
  live current = await Server.review.wall(id)
  var selected: List<Square> = []
  live flagged = @current.flagged.filter(square => @selected.is_empty() or @selected.has(square))

  <title>"Review {@wall.name}"</title>
  <main class="flow">
    <hgroup>
      <h1>{@wall.name}</h1>
      <p>"{@wall.place} · {@current.reports.size.with_noun("open report", "open reports")}"</p>
    </hgroup>
    <div class="review">
      <div id="drawing" class="stack">
        <StackBoard wall={@wall} review={@current} selected={edit @selected}/>
      </div>
      <aside class="card stack" tabindex="-1">
        <MoistureWarning wall_id={id} flagged={@flagged}/>
        if @selected.is_empty() {
          <Patches patches={@current.patches} on.choose={@selected = value}/>
          <PlannedList planned={@current.planned}/>
        } else {
          <Selection wall={@wall} review={@current} selected={edit @selected}/>
        }
      </aside>
      <div class="stack">
        <OpenReports reports={@current.reports} selected={edit @selected}/>
      </div>
    </div>
  </main>
}
