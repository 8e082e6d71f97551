// One day's visit sheet, which prints.
import icons { Icon }
import locale
import time
import ../../../share/drawing { Wall }
import ../../../share/supplies { area, volume }
import ../../../src/visits { Sheet, Stop, Tin }
import ../../../src/walls
import ../layout { Shell }
import ../mixes { MixTable, WorkBoard }
import ../moisture_check { MoistureWarning }
import ../symbols { Reach }
import ./job { JobCard }
import ./list_screen { Overdue }
import ./supply_table { SupplyTable }

view VisitSheet(day: time.Date) at "/visits/{day}" in Shell {
  live sheet = await Server.visits.sheet(day)
  live all_walls = await Server.walls.list()

  <title>"Visit sheet for {locale.date(day)}"</title>
  <main class="flow visit">
    <header>
      <hgroup><h1>"Visit sheet"</h1><p>{locale.date(day, :full)}</p></hgroup>
      if not @sheet.stops.is_empty() {
        <Overdue day={day}/>
        <button class="screen-only" on.click={Window.print()}>
          <Icon name={icons.printer}/>"Print"
        </button>
      }
    </header>
    if @sheet.stops.is_empty() {
      <div class="empty">
        <p>"There's nothing left to do on this day."</p>
        <p>"Recorded repairs are under History, in each wall's review."</p>
        <a class="button" href="/visits">"All visits"</a>
      </div>
    } else {
      <PackingList sheet={@sheet}/>
    }
    for stop in @sheet.stops {
      wall = @all_walls.first_where(it => it.id == stop.wall_id) else continue
      <StopSection wall={wall} stop={stop}/>
    }
  </main>
}

view PackingList(sheet: Sheet) {
  live equipment = sheet.equipment.map(it => "a {it.name}")

  <div class="card packing">
    <dl class="stats">
      <div>
        <dt>"Bring"</dt>
        <dd>
          if @equipment.is_empty() { "no ladder" } else { {locale.list(@equipment)} }
        </dd>
      </div>
      <div><dt>"Squares"</dt><dd>"{sheet.square_count}"</dd></div>
      <div><dt>"Area"</dt><dd>{area(sheet.stops.sum(stop => stop.estimate.area_cm2))}</dd></div>
      <div><dt>"Paint"</dt><dd>{volume(sheet.tins.sum(tin => tin.ml))}</dd></div>
    </dl>
    if sheet.stops.all(stop => stop.estimate.repainted.is_empty()) {
      <h2>"No paint is needed."</h2>
    } else {
      <h2>"Stock colors to pack"</h2>
      <Tins tins={sheet.tins}/>
    }
    <h2>"Supplies to pack"</h2>
    <ul class="pots bottles">
      for bottle in sheet.bottles {
        <li>"{bottle.supply.label} " <strong>{volume(bottle.ml)}</strong></li>
      }
    </ul>
    <p class="muted">
      "Each square counts once and whole, with {supplies.spare_percent}% to spare."
    </p>
  </div>
}

view Tins(tins: [Tin]) {
  <ul class="pots tins">
    for tin in tins {
      <li>
        <span class="swatch" style.background-color={tin.stock.swatch}></span>
        "{tin.stock.label} "
        <strong>{volume(tin.ml)}</strong>
      </li>
    }
  </ul>
}

view StopSection(wall: Wall, stop: Stop) {
  <section class="stack stop">
    <hgroup>
      <h2>{wall.name}</h2>
      <p>"{wall.place} · {stop.square_cm} cm squares"</p>
    </hgroup>
    <div class="beside">
      <WorkBoard wall={wall} estimate={stop.estimate}/>
      <div class="stack" tabindex="-1">
        <Reach estimate={stop.estimate}/>
        <MoistureWarning wall_id={wall.id} flags={stop.flags} signs={stop.signs}/>
        for job in stop.jobs key job.repair.id { <JobCard wall_id={wall.id} job={job}/> }
      </div>
    </div>
    <SupplyTable label="Supplies for {wall.name}" needs={stop.needs}/>
    if not stop.estimate.repainted.is_empty() {
      <MixTable label="Paints for {wall.name}" batches={stop.estimate.batches}/>
    }
  </section>
}
