// Putting the selected squares in a new repair, or in one that's already planned.
import locale
import widgets/menus
import widgets/toasts
import ../../../share/grid { Square, labels }
import ../../../src/plans { Details, PlannedRepair }
import ../layout { Field, FormDialog }
import ../treatment_fields { Choices, TreatmentFields }

pub view PlanDialog(wall_id: Str, squares: List<Square>, on.saved, on.close) {
  var today = locale.local_date(Clock.now())
  var choices = Choices()

  action save(details: Details) {
    skip if running

    await Server.plans.add(wall_id, squares, @choices.given(:clean, squares), details)
    toasts.show(
      "“{details.title}” is on the visit sheet for {locale.date(details.day)}.",
      kind: :success,
    )
    await on.saved()
  }

  <FormDialog title="Plan a repair" on.close={on.close()}>
    <form on.submit={save(form)}>
      <Field
        label="Name of the repair"
        name="title"
        placeholder="Such as “Heron's neck”"
        autocomplete="off"
        autofocus
      />
      <Field label="Day of the visit" name="day" type="date" value={@today} required/>
      <TreatmentFields squares={squares} choices={edit @choices}/>
      <footer>
        <button type="button" on.click={on.close()}>"Cancel"</button>
        <button class="primary">"Add to the visit sheet"</button>
      </footer>
    </form>
  </FormDialog>
}

pub view AddDialog(plan: PlannedRepair, squares: List<Square>, on.saved, on.close) {
  var choices = Choices()

  fn save() {
    await Server.plans.extend(plan.id, squares, @choices.given(:clean, squares))
    toasts.show("Added to “{plan.details.title}”.", kind: :success)
    await on.saved()
  }

  <FormDialog title="Add to “{plan.details.title}”" on.close={on.close()}>
    <form on.submit={await save()}>
      <TreatmentFields squares={squares} choices={edit @choices}/>
      <footer>
        <button type="button" on.click={on.close()}>"Cancel"</button>
        <button class="primary">"Add to the repair"</button>
      </footer>
    </form>
  </FormDialog>
}

pub view AddToPlan(planned: [PlannedRepair], on.choose: PlannedRepair) {
  <menus.Menu>
    view label() { "Add to…" }
    for plan in planned {
      <menus.MenuItem on.click={on.choose(plan)}>
        "{plan.details.title}, {locale.date(plan.details.day, :month_and_day)}"
      </menus.MenuItem>
    }
  </menus.Menu>
}

pub view PlannedList(planned: [PlannedRepair]) {
  if not planned.is_empty() { <h2>"Planned"</h2> }
  for plan in planned {
    <a class="plan-link" href="/visits/{plan.details.day}">
      <strong>{plan.details.title}</strong>
      <small>" {locale.date(plan.details.day)} · {labels(plan.squares)}"</small>
    </a>
  }
}
