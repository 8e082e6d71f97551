// The painter's review of one wall.
import widgets/tabs
import ../../../share/drawing { Wall }
import ../../../share/grid { Square }
import ../../../src/review
import ../../../src/walls
import ../layout { Shell }
import ../mixes { MixTable }
import ../moisture_check { MoistureWarning }
import ./history_table { HistoryTable }
import ./open_reports { OpenReports }
import ./planning { PlannedList }
import ./selection { Patches, Selection }
import ./stack_board { StackBoard }

table Tab | label: Str {
  reports | "Open reports"
  history | "History"
  mixes   | "Paint mixes"
}

view WallReview(id: Text) at "/review/{id}" in Shell {
  live wall = await Server.walls.one(id)
  live current = await Server.review.wall(id)
  var selected: List<Square> = []
  var shown = Tab.reports
  live flags = if @selected.is_empty() { @current.flags } else { @current.flags.among(@selected) }

  <title>"Review {@wall.name}"</title>
  <main class="flow">
    <hgroup>
      <h1>{@wall.name}</h1>
      <p>"{@wall.place} · {@current.report_count.with_noun("open report", "open reports")}"</p>
    </hgroup>
    <div class="review">
      <div id="drawing" class="stack">
        <StackBoard wall={@wall} review={@current} selected={edit @selected}/>
      </div>
      <aside class="card stack" tabindex="-1">
        <MoistureWarning wall_id={id} flags={@flags} signs={@current.signs}/>
        if @selected.is_empty() {
          <Patches patches={@current.patches} on.choose={@selected = value}/>
          <PlannedList planned={@current.planned}/>
        } else {
          <Selection wall={@wall} review={@current} selected={edit @selected}/>
        }
      </aside>
      <div class="stack">
        <tabs.Tabs
          id="details"
          aria-label="Details"
          items={Tab.all}
          selected={@shown}
          on.select={@shown = value}
        >
          view label(choice) { {choice.label} }
        </tabs.Tabs>
        <tabs.Panel id="details" class="stack">
          <p class="muted">
            if @selected.is_empty() {
              "For the whole wall."
            } else {
              "For the selected squares only."
            }
          </p>
          match @shown {
            :reports => <OpenReports wall={@wall} review={@current} selected={edit @selected}/>
            :history => <HistoryTable wall_id={id} selected={@selected}/>
            :mixes => <Mixes wall={@wall} selected={@selected}/>
          }
        </tabs.Panel>
      </div>
    </div>
  </main>
}

view Mixes(wall: Wall, selected: List<Square>) {
  live squares = if selected.is_empty() { wall.drawing.grid.squares() } else { selected }
  live estimate = Server.review.supplies(wall.id, @squares)

  if @estimate is some(estimate) { <MixTable label="Paint mixes" batches={estimate.batches}/> }
}
