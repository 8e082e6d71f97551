// A wall's open reports, as the painter reads them.
import locale
import ../../../share/grid { Square }
import ../../../src/review { OpenReport }
import ../answers { Answers }

// While squares are selected, this lists only the reports that are waiting on them.
pub view OpenReports(reports: [OpenReport], edit selected: List<Square>) {
  live shown: List<OpenReport> = if @selected.is_empty() {
    reports
  } else {
    waiting_on(reports, @selected)
  }

  if @shown.is_empty() {
    <p class="empty">
      if @selected.is_empty() {
        "This wall has no open reports."
      } else {
        "No report is waiting on these squares."
      }
    </p>
  }
  <ul class="open-reports">
    for report in @shown {
      <li class="card stack">
        <div class="row">
          <h3>{report.sender}</h3>
          <p class="muted">{locale.date_time(report.sent_at)}</p>
          <button
            class="ghost small end"
            aria-label="Select the squares of {report.sender}'s report {report.id.number}"
            on.click={
              @selected = waiting_squares(report)
              Window.scroll_into_view("drawing")
            }
          >
            "Select squares"
          </button>
        </div>
        <Answers marks={report.marks}/>
        if not report.note.is_blank() { <p class="note">"“{report.note}”"</p> }
      </li>
    }
  </ul>
}

pub fn waiting_squares(report: OpenReport) -> List<Square> {
  report.marks.filter(mark => mark.answer is :waiting).map(mark => mark.square)
}

pub fn waiting_on(reports: [OpenReport], squares: [Square]) -> List<OpenReport> {
  reports.filter(report => waiting_squares(report).any(square => squares.has(square)))
}
