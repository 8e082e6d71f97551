// One planned repair on a visit sheet.
import ../../../share/grid { labels }
import ../../../src/visits { Job }
import ../symbols { DamageSymbol }

pub view JobCard(job: Job) {
  live title = job.repair.details.title

  <article class="card stack job">
    <hgroup>
      <h3>{@title}</h3>
      <p>"{labels(job.repair.squares)} · {job.report_count.with_noun("report", "reports")}"</p>
    </hgroup>
    for damage in job.damages {
      <p class="preparation">
        <DamageSymbol damage={damage}/>"{damage.label}: {damage.preparation}"
      </p>
    }
    for i, note in job.notes key i { <p class="note muted">"“{note}”"</p> }
  </article>
}
