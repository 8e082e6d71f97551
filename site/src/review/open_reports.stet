// A wall's open reports, as the painter reads them.
import calls
import locale
import extra/data_table/pagination { Pagination }
import ../../../share/drawing { Wall }
import ../../../share/grid { Square }
import ../../../share/parts { part_of }
import ../../../src/review { OpenReport, Part, Review }
import ../answers { Answers }

// While squares are selected, this lists only the reports that are waiting on them.
pub view OpenReports(wall: Wall, review: Review, edit selected: List<Square>) {
  live squares = if @selected.is_empty() { wall.drawing.grid.squares() } else { @selected }

  if part_at_hand(review, @squares) is some(part) {
    <ReportCards reports={part.reports} selected={edit @selected}/>
  } else {
    <ReportsInParts wall_id={wall.id} squares={@squares} selected={edit @selected}/>
  }
}

// What `Server.review.part` would give, if the review came with all of its reports. That spares her
// a wait for the server at each square that she selects.
pub fn part_at_hand(review: Review, squares: [Square]) -> Part? {
  waiting =
    (try review.reports).filter(it => waiting_squares(it).any(square => squares.has(square)))
  part_of(waiting, 1, it => it)
}

view ReportsInParts(wall_id: Str, squares: List<Square>, edit selected: List<Square>) {
  var number = 1
  live latest = Server.review.part(wall_id, squares, @number)
  live shown = calls.keep_previous(@latest)

  task start_over {
    restart on squares

    @number = 1
  }

  if @shown.value is some(part) {
    <PartChooser part={part} label="Parts of the list" on.change={@number = value}/>
    <ReportCards reports={part.reports} selected={edit @selected}/>
  }
}

pub view PartChooser(part: Part, label: Str, on.change: Int) {
  if part.count > 1 {
    <div class="row parts">
      <p role="status">
        "Part {part.number} of {part.count} has {part.reports.size} of the {part.total.with_commas()} reports."
      </p>
      <Pagination
        page={part.number}
        page_count={part.count}
        label={label}
        on.change={on.change(value)}
      />
    </div>
  }
}

view ReportCards(reports: [OpenReport], edit selected: List<Square>) {
  if reports.is_empty() {
    <p class="empty">
      if @selected.is_empty() {
        "This wall has no open reports."
      } else {
        "No report is waiting on these squares."
      }
    </p>
  }
  <ul class="open-reports">
    for report in reports {
      (_, number) = report.id
      <li class="card stack">
        <div class="row">
          <h3>{report.sender}</h3>
          <p class="muted">{locale.date_time(report.sent_at)}</p>
          <button
            class="ghost small end"
            aria-label="Select the squares of {report.sender}'s report {number}"
            on.click={
              @selected = waiting_squares(report)
              Window.scroll_into_view("drawing")
            }
          >
            "Select squares"
          </button>
        </div>
        <Answers marks={report.marks}/>
        if not report.note.is_blank() { <p class="note">"“{report.note}”"</p> }
      </li>
    }
  </ul>
}

fn waiting_squares(report: OpenReport) -> List<Square> {
  report.marks.filter(mark => mark.answer is :waiting).map(mark => mark.square)
}
