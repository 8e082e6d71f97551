// The painter's review of one wall.
import locale
import ../../../share/grid { Square }
import ../../../src/review { OpenReport }
import ../../../src/walls
import ../answers { Answers }
import ../layout { Shell }
import ./planning { PlannedList }
import ./selection { Patches, Selection }
import ./stack_board { StackBoard }

view WallReview(id: Text) at "/review/{id}" in Shell {
  live wall = await Server.walls.one(id)
  live current = await Server.review.wall(id)
  var selected: List<Square> = []

  <title>"Review {@wall.name}"</title>
  <main class="flow">
    <hgroup>
      <h1>{@wall.name}</h1>
      <p>"{@wall.place} · {@current.reports.size.with_noun("open report", "open reports")}"</p>
    </hgroup>
    <div class="review">
      <div id="drawing" class="stack">
        <StackBoard wall={@wall} review={@current} selected={edit @selected}/>
      </div>
      <aside class="card stack" tabindex="-1">
        if @selected.is_empty() {
          <Patches patches={@current.patches} on.choose={@selected = value}/>
          <PlannedList planned={@current.planned}/>
        } else {
          <Selection wall={@wall} review={@current} selected={edit @selected}/>
        }
      </aside>
      <div class="stack">
        <OpenReports reports={@current.reports} selected={edit @selected}/>
      </div>
    </div>
  </main>
}

// While squares are selected, this lists only the reports that are waiting on them.
view OpenReports(reports: [OpenReport], edit selected: List<Square>) {
  live shown = reports.filter(
    it => @selected.is_empty() or waiting_squares(it).any(square => @selected.has(square))
  )

  if @shown.is_empty() {
    <p class="empty">
      if @selected.is_empty() {
        "This wall has no open reports."
      } else {
        "No report is waiting on these squares."
      }
    </p>
  }
  <ul class="open-reports">
    for report in @shown {
      <li class="card stack">
        <div class="row">
          <h3>{report.sender}</h3>
          <p class="muted">{locale.date_time(report.sent_at)}</p>
          <button
            class="ghost small end"
            aria-label="Select the squares of {report.sender}'s report {report.id.number}"
            on.click={
              @selected = waiting_squares(report)
              Window.scroll_into_view("drawing")
            }
          >
            "Select squares"
          </button>
        </div>
        <Answers marks={report.marks}/>
        if not report.note.is_blank() { <p class="note">"“{report.note}”"</p> }
      </li>
    }
  </ul>
}

pub fn waiting_squares(report: OpenReport) -> List<Square> {
  report.marks.filter(mark => mark.answer is :waiting).map(mark => mark.square)
}
