// The days that have repairs planned.
import locale
import time
import ../../../src/visits { Sheet }
import ../layout { Shell }
import ../symbols { EquipmentBadge }

view Visits() at "/visits" in Shell {
  live sheets = await Server.visits.list()

  <title>"Visits"</title>
  <main class="flow paper">
    <hgroup>
      <h1>"Visits"</h1>
      <p>"Each day has one sheet, with all that you need to bring."</p>
    </hgroup>
    if @sheets.is_empty() {
      <div class="empty">
        <p>"No repairs are planned."</p>
        <a class="button" href="/review">"Review the walls"</a>
      </div>
    }
    <ul class="link-rows">
      for sheet in @sheets { <VisitRow sheet={sheet}/> }
    </ul>
  </main>
}

view VisitRow(sheet: Sheet) {
  live names = sheet.stops.map(stop => stop.wall_name)

  <li>
    <a href="/visits/{sheet.day}">
      <div>
        <h2>{locale.date(sheet.day, :full)}</h2>
        <p class="muted">
          "{sheet.square_count.with_noun("square", "squares")} on {locale.list(@names)}"
        </p>
      </div>
      <Overdue day={sheet.day}/>
      for equipment in sheet.equipment { <p><EquipmentBadge equipment={equipment}/></p> }
    </a>
  </li>
}

pub view Overdue(day: time.Date) {
  var today = locale.local_date(Clock.now())

  if @today is some(today) and day < today { <p class="badge danger">"Overdue"</p> }
}
