// The warning about flagged squares, and the form for what a moisture check found.
import widgets/toasts
import ../../share/damage { Finding, Note }
import ../../share/flags { Flags }
import ../../share/grid { Square, labels }
import ../../src/moisture { Made }
import ../../src/signs { Signs }
import ./board { SquareTicks, ticked_among }
import ./layout { FormDialog, WhenField }
import ./symbols { MoistureFlag }

pub view MoistureWarning(wall_id: Str, flags: Flags, signs: List<Signs>) {
  live flagged = flags.squares()
  var checking: List<Square>? = none

  if not @flagged.is_empty() {
    <div class="moisture">
      <MoistureFlag/>
      <div>
        <p><strong>"Check for moisture: {labels(@flagged)}."</strong></p>
        if not flags.damp.is_empty() { <p>"Found damp: {labels(flags.damp)}."</p> }
        if not flags.peeled.is_empty() { <p>"Peeled after a repair: {labels(flags.peeled)}."</p> }
      </div>
      <button class="small screen-only" on.click={@checking = @flagged}>"Record a check"</button>
    </div>
  }
  if @checking is some(squares) {
    <CheckDialog wall_id={wall_id} squares={squares} signs={signs} on.close={@checking = none}/>
  }
}

pub view CheckDialog(wall_id: Str, squares: [Square], signs: List<Signs>, on.close) {
  var shown_at_first = signs

  action save(ticked: List<Text>, finding: Finding, earlier: Moment?, note: Note) {
    skip if running

    made: Made = if earlier is some(at) { :earlier(at) } else { :just_now(@shown_at_first) }
    await Server.moisture.record(wall_id, ticked_among(squares, ticked), finding, made, note)
    toasts.show("The moisture check is recorded.", kind: :success)
    await on.close()
  }

  <FormDialog title="Moisture check" on.close={on.close()}>
    <form on.submit={save(form)}>
      <fieldset>
        <legend>"Which squares did you check?"</legend><SquareTicks squares={squares}/>
      </fieldset>
      <fieldset name="finding">
        <legend>"What did you find?"</legend>
        <div class="row">
          <label><input type="radio" name="finding" value="dry" required/>"Dry"</label>
          <label><input type="radio" name="finding" value="damp"/>"Damp"</label>
        </div>
        <small class="muted">"A damp square stays flagged until a later check finds it dry."</small>
      </fieldset>
      <WhenField
        question="When did you check?"
        label="Checked at"
        hint="A dry check doesn't clear peeling that was reported after it."
      />
      <label>"Reading or cause (optional)" <textarea name="note" rows="2"></textarea></label>
      <footer>
        <button type="button" on.click={on.close()}>"Cancel"</button>
        <button class="primary">"Save the check"</button>
      </footer>
    </form>
  </FormDialog>
}
