// One planned repair on a visit sheet.
import calls
import widgets/dialog
import ../../../src/plans
import ../../../share/grid { labels }
import ../../../share/treatment { Treatment, instruction, mends }
import ../../../src/visits { Job }
import ../symbols { DamageSymbol, TreatmentSymbol }
import ./job_forms { ChangeDialog, RecordDialog, TreatmentDialog }

pub view JobCard(wall_id: Str, job: Job) {
  live title = job.repair.details.title
  live decision = calls.deciding_on(job.repair)
  var is_recording = false
  var is_treating = false
  var is_changing = false

  action cancel() {
    skip if running

    if await dialog.confirm(
      "Cancel “{@title}”?",
      detail: "Its reported squares go back to the review.",
      accept: "Cancel the repair",
      decline: "Keep it",
      is_destructive: true,
    ) {
      await Server.plans.cancel(@decision.seen)
    }
  }

  <article class="card stack job">
    <hgroup>
      <h3>{@title}</h3>
      <p>"{labels(job.repair.squares)} · {job.report_ids.size.with_noun("report", "reports")}"</p>
    </hgroup>
    for treatment in Treatment.all { <Instructions job={job} treatment={treatment}/> }
    if job.notes.size < job.note_count {
      <p>
        "These are the first {job.notes.size} of {job.note_count.with_commas()} notes. "
        <a href="/review/{wall_id}">"The wall's review has them all."</a>
      </p>
    }
    for i, note in job.notes key i { <p class="note muted">"“{note}”"</p> }
    <div class="row screen-only">
      <button
        class="primary small"
        aria-label="Record {@title} as done"
        on.click={@is_recording = true}
      >
        "Record as done"
      </button>
      <button
        class="ghost small"
        aria-label="Change treatments for {@title}"
        on.click={@is_treating = true}
      >
        "Change treatments"
      </button>
      <button
        class="ghost small"
        aria-label="Rename or move {@title}"
        on.click={@is_changing = true}
      >
        "Rename or move"
      </button>
      <button class="ghost small" aria-label="Cancel {@title}" on.click={cancel()}>"Cancel"</button>
    </div>
  </article>
  if @is_recording {
    <RecordDialog
      key={job.repair.id}
      job={job}
      seen={@decision.seen}
      on.close={@is_recording = false}
    />
  }
  if @is_treating {
    <TreatmentDialog repair={job.repair} seen={@decision.seen} on.close={@is_treating = false}/>
  }
  if @is_changing {
    <ChangeDialog repair={job.repair} on.close={@is_changing = false}/>
  }
}

// The repair's squares that have this treatment, and what to do about their damage.
view Instructions(job: Job, treatment: Treatment) {
  live squares = treatment.among(job.repair.squares, job.repair.clean_only)

  if not @squares.is_empty() {
    <p class="preparation">
      <TreatmentSymbol treatment={treatment}/>
      <strong>"{treatment.planned}: {labels(@squares)}"</strong>
    </p>
  }
  for step in job.steps if step.treatment == treatment key step.damage {
    <p class="preparation" class.stays-open={not mends(treatment, step.damage)}>
      <DamageSymbol damage={step.damage}/>
      "{step.damage.label} on {labels(step.squares)}: {instruction(treatment, step.damage)}"
    </p>
  }
}
