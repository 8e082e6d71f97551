// Recording a repair as done, changing its treatments, and renaming or moving it.
import calls { Seen }
import editing { Draft }
import locale
import widgets/toasts
import ../../../share/damage { Note }
import ../../../src/plans { PlannedRepair }
import ../../../src/repairs { Finish }
import ../../../src/visits { Job }
import ../layout { Field, FormDialog, WhenField }
import ../treatment_fields { Choices, TreatmentFields }

pub view RecordDialog(job: Job, seen: Seen<PlannedRepair>, on.close) {
  live title = job.repair.details.title
  var shown_at_first = job.report_ids
  var choices = Choices()

  // An overdue repair was probably done on its day, and "just now" would close newer reports.
  var is_overdue = locale.local_date(Clock.now()) is some(today) and job.repair.details.day < today

  action save(earlier: Moment?, note: Note) {
    skip if running

    finish: Finish = if earlier is some(at) { :earlier(at) } else { :just_now(@shown_at_first) }
    painted = @choices.given(:repaint, job.repair.squares, job.repair.clean_only)
    cleaned = @choices.given(:clean, job.repair.squares, job.repair.clean_only)
    await Server.repairs.record(seen, painted, cleaned, finish, note)
    toasts.show("“{@title}” is recorded.", kind: :success)
    await on.close()
  }

  <FormDialog title="Record “{@title}”" on.close={on.close()}>
    <form on.submit={save(form)}>
      <TreatmentFields
        squares={job.repair.squares}
        clean_only={job.repair.clean_only}
        is_record={true}
        choices={edit @choices}
      />
      <small class="muted">
        "Squares that aren't done go back to the review, and so do peeling and fading on a cleaned one."
      </small>
      <WhenField
        question="When did you finish?"
        label="Finished at"
        hint="Reports that were sent after you finished stay open."
        starts_earlier={@is_overdue}
      />
      <label>"Private note (optional)" <textarea name="note" rows="2"></textarea></label>
      <p class="muted">
        "Residents whose reports this answers will be emailed, and will see how each square was repaired. The record can't be changed."
      </p>
      <footer>
        <button type="button" on.click={on.close()}>"Not yet"</button>
        <button class="primary">"Record the repair"</button>
      </footer>
    </form>
  </FormDialog>
}

pub view TreatmentDialog(repair: PlannedRepair, seen: Seen<PlannedRepair>, on.close) {
  var choices = Choices()

  fn save() {
    await Server.plans.set_treatments(
      seen,
      @choices.given(:clean, repair.squares, repair.clean_only),
    )
    toasts.show("The treatments are saved.", kind: :success)
    await on.close()
  }

  <FormDialog title="Treatments for “{repair.details.title}”" on.close={on.close()}>
    <form on.submit={await save()}>
      <TreatmentFields
        squares={repair.squares}
        clean_only={repair.clean_only}
        choices={edit @choices}
      />
      <footer>
        <button type="button" on.click={on.close()}>"Cancel"</button>
        <button class="primary">"Save the treatments"</button>
      </footer>
    </form>
  </FormDialog>
}

pub view ChangeDialog(repair: PlannedRepair, on.close) {
  var draft = Draft.of(repair.details)

  <FormDialog title="Rename or move this repair" on.close={on.close()}>
    <form
      edits={edit @draft}
      key={repair.id}
      on.submit={
        day = @draft.day.value() else repair.details.day
        await Server.plans.change(repair.id, form)
        toasts.show("It's on the visit sheet for {locale.date(day)}.", kind: :success)
        await on.close()
      }
    >
      <Field label="Name of the repair" value={edit @draft.title}/>
      <Field label="Day of the visit" type="date" value={edit @draft.day} required/>
      <footer>
        <button type="button" on.click={on.close()}>"Cancel"</button>
        <button class="primary">"Save"</button>
      </footer>
    </form>
  </FormDialog>
}
