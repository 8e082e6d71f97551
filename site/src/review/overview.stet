// The painter's first screen, which says which walls need her.
import widgets/relative_time { RelativeTime }
import ../../../src/review { Summary }
import ../../../src/walls
import ../layout { Shell }
import ../picture { WallCard }
import ../walls_screen { NewMurals, NoWalls }

view Overview() at "/review" in Shell {
  live summaries = await Server.review.overview()
  live all_walls = await Server.walls.list()
  live open_reports = @summaries.sum(it => it.open_reports)

  <title>"Review"</title>
  <main class="flow">
    <hgroup>
      <h1>"Review"</h1>
      <p>
        "{@open_reports.with_noun("open report", "open reports")} across town. Residents can't see these screens."
      </p>
    </hgroup>
    if @summaries.is_empty() { <NoWalls/> }
    <NewMurals/>
    <ul class="wall-cards">
      for summary in @summaries {
        wall = @all_walls.first_where(it => it.id == summary.wall_id) else continue
        <WallCard wall={wall} href="/review/{wall.id}"><Needs summary={summary}/></WallCard>
      }
    </ul>
  </main>
}

view Needs(summary: Summary) {
  <div class="row">
    if summary.to_review > 0 {
      <p class="badge danger">"{summary.to_review.with_noun("square", "squares")} to review"</p>
    }
    if summary.flagged > 0 {
      <p class="badge warning">"{summary.flagged} to check for moisture"</p>
    }
    if summary.planned > 0 {
      <p class="badge primary">"{summary.planned.with_noun("repair", "repairs")} planned"</p>
    }
    if summary.oldest is some(oldest) {
      <p class="muted">
        "{summary.open_reports.with_noun("open report", "open reports")}, the first sent "
        <RelativeTime at={oldest} is_past={true}/>
      </p>
    } else {
      <p class="badge success">"No open reports"</p>
    }
  </div>
}
