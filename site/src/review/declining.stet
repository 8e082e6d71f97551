// Declining the selected squares, for some or all of the people who reported them.
import locale
import widgets/toasts
import ../../../share/damage { Damage, Reason }
import ../../../share/grid { Square, labels }
import ../../../src/declines
import ../../../src/review { OpenReport }
import ../layout { FormDialog }

pub view DeclineDialog(
  wall_id: Str,
  squares: List<Square>,
  reports: [OpenReport],
  on.saved,
  on.close,
) {
  action save(ticked: List<Size>, reason: Reason) {
    skip if running

    await Server.declines.decline(wall_id, squares, ticked.map(i => reports[i].id), reason)
    toasts.show("Declined. Your reason is now on {ticked.size.with_noun("report", "reports")}.")
    await on.saved()
  }

  <FormDialog title="Decline to repair" on.close={on.close()}>
    <form on.submit={save(form)}>
      <fieldset class="report-ticks">
        <legend>"Whose reports?"</legend>
        // A tick is a position in this list, so it mustn't be put back into a later dialog.
        for i, report in reports {
          <label>
            <input type="checkbox" name="ticked" value={i} checked data-never-store=""/>
            <span>
              "{report.sender}: {what_is_waiting(report, squares)} "
              <small>
                {locale.date_time(report.sent_at)}
                if not report.note.is_blank() { " “{report.note}”" }
              </small>
            </span>
          </label>
        }
      </fieldset>
      <label>
        "Reason"
        <textarea name="reason" rows="3" aria-label="Reason" autofocus></textarea>
        <small>
          "Each of them will be emailed with this reason, and it can't be changed afterward."
        </small>
      </label>
      <footer>
        <button type="button" on.click={on.close()}>"Cancel"</button>
        <button class="danger">"Decline these squares"</button>
      </footer>
    </form>
  </FormDialog>
}

// As in "peeling on D3, E3; damp on A1".
fn what_is_waiting(report: OpenReport, squares: [Square]) -> Text {
  waiting = report.marks.filter(it => it.answer is :waiting and squares.has(it.square))
  kinds = Damage.all.filter(damage => waiting.any(it => it.damage == damage))
  parts = kinds.map(damage => {
    "{damage.name} on {labels(waiting.filter(it => it.damage == damage).map(it => it.square))}"
  })

  parts.join("; ")
}
