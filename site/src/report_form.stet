// The form on which a resident marks a wall's damaged squares.
import drafts
import editing { Draft }
import router
import widgets/toasts
import ../../share/damage { Damage, Note }
import ../../share/grid { Square, labels }
import ../../src/reports { Sighting }
import ../../src/walls
import ./board { Pick, PickBoard }
import ./layout { Shell }
import ./symbols { DamageSymbol }

data Entered { sightings: List<Sighting> = [], note: Note = "" }

view ReportForm(id: Text) at "/walls/{id}" in Shell {
  live wall = await Server.walls.one(id)
  var brush = Damage.peeling
  var draft = Draft<Entered>.blank()
  live sightings = @draft.sightings.value() else []

  fn mark(pick: Pick) {
    var marked = copy @sightings
    if pick.is_picked {
      marked.retain(it => it.square != pick.square)
      marked.push(Sighting { square: pick.square, damage: @brush })
    } else {
      marked.retain(it => it.square != pick.square or it.damage != @brush)
    }

    @draft.sightings.set(marked)
  }

  fn send(entered: Entered) {
    number = await Server.reports.send(id, entered.sightings, entered.note)
    toasts.show("Thank you. The painter has your report.", kind: :success)
    router.push("/reports/{number}")
  }

  <title>"Report damage to {@wall.name}"</title>
  <main class="flow paper">
    <hgroup>
      <h1>"Report damage to {@wall.name}"</h1>
      <p>"{@wall.place} · " <a href="/walls">"Pick another wall"</a></p>
    </hgroup>
    <fieldset>
      <legend class="step">"What did you see?"</legend>
      <div class="brushes">
        for damage in Damage.all {
          <label>
            <input
              type="radio"
              name="brush"
              aria-label={damage.label}
              checked={damage == @brush}
              on.change={@brush = damage}
            />
            <DamageSymbol damage={damage}/>
            <span><strong>{damage.label}</strong><small>{damage.hint}</small></span>
          </label>
        }
      </div>
    </fieldset>
    <form
      edits={edit @draft}
      key={id}
      on.submit={
        await send(form)
        form.reset()
      }
    >
      <fieldset class="stack">
        <legend class="step">"Which squares?"</legend>
        <p class="muted">
          "Tap each square where you saw {@brush.name}, or tap it again to clear it. To add another kind of damage, choose it above."
        </p>
        <PickBoard
          wall={@wall}
          picked={squares_with(@sightings, @brush)}
          label={square => square_label(@sightings, square)}
          on.pick={mark(value)}
        >
          view contents(square) {
            if damage_at(@sightings, square) is some(damage) { <DamageSymbol damage={damage}/> }
          }
        </PickBoard>
        <Marked sightings={@sightings}/>
      </fieldset>
      <label>
        <span class="step">"Anything else? (optional)"</span>
        <textarea value={edit @draft.note} rows="2" aria-label="Anything else?"></textarea>
        <small>"Other residents never see your name, your note or your squares."</small>
      </label>

      // Its notice comes and goes, so above the drawing it would move the squares.
      <drafts.Autosave name="report"/>
      <footer><button class="primary">"Send report"</button></footer>
    </form>
  </main>
}

view Marked(sightings: [Sighting]) {
  <ul class="legend" aria-label="Marked so far" aria-live="polite">
    if sightings.is_empty() { <li class="muted">"No squares are marked yet."</li> }
    for damage in Damage.all if sightings.any(it => it.damage == damage) {
      <li>
        <DamageSymbol damage={damage}/>"{damage.label}: {labels(squares_with(sightings, damage))}"
      </li>
    }
  </ul>
}

fn squares_with(sightings: [Sighting], damage: Damage) -> List<Square> {
  sightings.filter(it => it.damage == damage).map(it => it.square).sorted()
}

fn damage_at(sightings: [Sighting], square: Square) -> Damage? {
  sightings.first_where(it => it.square == square)?.damage
}

fn square_label(sightings: [Sighting], square: Square) -> Text {
  damage = damage_at(sightings, square) else return square.label()
  "{square.label()}, {damage.name}"
}
