// A resident's own reports, and what came of them.
import icons { Icon }
import locale
import ../../share/drawing { Wall }
import ../../src/reports { AnsweredMark, OwnReport }
import ../../src/walls
import ./answers { Answers }
import ./board { Board }
import ./layout { Shell }
import ./picture { Picture }
import ./symbols { DamageSymbol }

view MyReports() at "/reports" in Shell {
  live mine = await Server.reports.mine()
  live all_walls = await Server.walls.list()

  <title>"My reports"</title>
  <main class="flow paper">
    <h1>"My reports"</h1>
    if @mine.is_empty() {
      <div class="empty">
        <p>"You haven't reported anything yet."</p>
        <a class="button primary" href="/walls">"Report damage"</a>
      </div>
    }
    <ul class="link-rows">
      for report in @mine {
        wall = @all_walls.first_where(it => it.id == report.wall_id) else continue
        <li>
          <a href="/reports/{report.number}">
            <Picture wall={wall}/>
            <div>
              <h2>{wall.name}</h2>
              <p class="muted">
                "Report {report.number}, sent {locale.moment_date(report.sent_at)}"
              </p>
            </div>
            <Progress report={report}/>
          </a>
        </li>
      }
    </ul>
  </main>
}

view Progress(report: OwnReport) {
  live waiting = report.marks.count(mark => mark.answer is :waiting)

  if report.is_closed {
    <p class="badge success">"Closed"</p>
  } else {
    <p class="badge primary">"Open: {@waiting} of {report.marks.size} waiting"</p>
  }
}

view MyReport(number: Int) at "/reports/{number}" in Shell {
  live report = await Server.reports.one(number)
  live all_walls = await Server.walls.list()

  <title>"Report {number}"</title>
  if @all_walls.first_where(it => it.id == @report.wall_id) is some(wall) {
    <main class="flow paper">
      <header>
        <hgroup>
          <h1>"Report {number}: {wall.name}"</h1>
          <p>"{wall.place} · Sent {locale.date_time(@report.sent_at)}"</p>
        </hgroup>
        <Progress report={@report}/>
      </header>
      <div class="card stack">
        <Answers marks={@report.marks}/>
        if not @report.note.is_blank() { <p class="note">"You wrote: “{@report.note}”"</p> }
        if not @report.is_closed {
          <p class="muted">
            "This stays open until the painter has repaired each square, or told you why not."
          </p>
        }
      </div>
      <AnswerBoard wall={wall} marks={@report.marks}/>
      <p class="muted">
        "Has the damage come back or spread? "
        <a href="/walls/{wall.id}">"Send a new report"</a> "."
      </p>
    </main>
  }
}

view AnswerBoard(wall: Wall, marks: [AnsweredMark]) {
  <Board wall={wall}>
    view tile(square) {
      if marks.first_where(it => it.square == square) is some(mark) {
        <div class="square outlined">
          match mark.answer {
            :waiting => <DamageSymbol damage={mark.damage}/>
            :repaired(_) | :cleaned(_) => <span class="symbol repaired">
              <Icon name={icons.check}/>
            </span>
            :declined(_, _) => <span class="symbol declined"><Icon name={icons.minus}/></span>
          }
        </div>
      } else {
        <div class="square"></div>
      }
    }
  </Board>
}
