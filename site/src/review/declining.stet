// Declining the selected squares, for some or all of the people who reported them.
import locale
import widgets/toasts
import ../../../share/damage { Damage, Reason }
import ../../../share/grid { Square, labels }
import ../../../src/declines
import ../../../src/review { OpenReport, Part }
import ../../../src/state { ReportKey }
import ../layout { FormDialog }
import ./open_reports { PartChooser }

// It declines only reports of the part that it's showing, and that changes only when she asks.
pub view DeclineDialog(wall_id: Str, squares: List<Square>, first: Part, on.saved, on.close) {
  var part = first
  var spared: List<ReportKey> = []

  action turn_to(number: Int) {
    restart if running

    @part = await Server.review.part(wall_id, squares, number)
  }

  action save(reason: Reason) {
    skip if running

    ticked = @part.reports.map(it => it.id).filter(id => not @spared.has(id))
    await Server.declines.decline(wall_id, squares, ticked, reason)
    toasts.show("Declined. Your reason is now on {ticked.size.with_noun("report", "reports")}.")
    await on.saved()
  }

  <FormDialog title="Decline to repair" on.close={on.close()}>
    <form on.submit={save(form)}>
      <fieldset class="report-ticks">
        <legend>"Whose reports?"</legend>
        // A tick mustn't be put back into a later dialog, which may list other reports.
        for report in @part.reports {
          <label>
            <input
              type="checkbox"
              checked={not @spared.has(report.id)}
              on.change={
                if checked {
                  @spared.retain(id => id != report.id)
                } else {
                  @spared.push(report.id)
                }
              }
              data-never-store=""
            />
            <span>
              "{report.sender}: {what_is_waiting(report, squares)} "
              <small>
                {locale.date_time(report.sent_at)}
                if not report.note.is_blank() { " “{report.note}”" }
              </small>
            </span>
          </label>
        }
      </fieldset>
      <PartChooser part={@part} label="Parts to decline" on.change={turn_to(value)}/>
      if @part.count > 1 {
        <p>
          "This declines only the ticked reports of part {@part.number}. The other parts stay open."
        </p>
      }
      <label>
        "Reason"
        <textarea name="reason" rows="3" aria-label="Reason" autofocus></textarea>
        <small>
          "Each of them will be emailed with this reason, and it can't be changed afterward."
        </small>
      </label>
      <footer>
        <button type="button" on.click={on.close()}>"Cancel"</button>
        <button class="danger" disabled={turn_to.running}>"Decline these squares"</button>
      </footer>
    </form>
  </FormDialog>
}

// As in "peeling on D3, E3; damp on A1".
fn what_is_waiting(report: OpenReport, squares: [Square]) -> Text {
  waiting = report.marks.filter(it => it.answer is :waiting and squares.has(it.square))
  kinds = Damage.all.filter(damage => waiting.any(it => it.damage == damage))
  parts = kinds.map(damage => {
    "{damage.name} on {labels(waiting.filter(it => it.damage == damage).map(it => it.square))}"
  })

  parts.join("; ")
}
