// The panel beside the drawing, where the painter decides what to do with some squares.
import icons { Icon }
import ../../../share/drawing { Wall }
import ../../../share/grid { Square, labels }
import ../../../share/supplies { volume }
import ../../../src/plans { PlannedRepair }
import ../../../src/review { Part, Patch, Review }
import ../moisture_check { CheckDialog }
import ../symbols { DamageSymbol, Reach, Swatch }
import ./declining { DeclineDialog }
import ./open_reports { part_at_hand }
import ./planning { AddDialog, AddToPlan, PlanDialog }

pub view Patches(patches: [Patch], on.choose: List<Square>) {
  <h2>"To review"</h2>
  if patches.is_empty() {
    <p class="muted">
      "Nothing is waiting for a decision. You can still select any square, to see its paints and its history."
    </p>
  } else {
    <p class="muted">"Choose a patch of reported squares, or select squares on the drawing."</p>
  }
  for i, patch in patches key i {
    <button class="patch plain" on.click={on.choose(patch.squares)}>
      <span>
        <strong>{labels(patch.squares)}</strong>
        <small>" {patch.report_count.with_noun("report", "reports")}"</small>
      </span>
      for damage in patch.damages {
        <DamageSymbol damage={damage} role="img" aria-label={damage.label}/>
      }
      <Icon name={icons.chevron_right}/>
    </button>
  }
}

pub view Selection(wall: Wall, review: Review, edit selected: List<Square>) {
  <div class="row">
    <h2>"{@selected.size.with_noun("square", "squares")} selected"</h2>
    <button class="ghost small end" on.click={@selected = []}>"Clear"</button>
  </div>
  <p class="selected">{labels(@selected)}</p>
  <Decisions wall_id={wall.id} review={review} selected={@selected} on.saved={@selected = []}/>
  <Preview wall_id={wall.id} squares={@selected}/>
}

// A dialog keeps what it was opened with, whatever changes behind it.
type Deciding =
  | plan(List<Square>)
  | add(plan: PlannedRepair, squares: List<Square>)
  | decline(squares: List<Square>, first: Part)
  | check(List<Square>)

view Decisions(wall_id: Str, review: Review, selected: [Square], on.saved) {
  live taken = selected.filter(square => review.planned.any(plan => plan.squares.has(square)))
  live free = selected.filter(square => not @taken.has(square))
  var deciding: Deciding? = none

  fn open_decline(squares: List<Square>) {
    first = part_at_hand(review, squares) else await Server.review.part(wall_id, squares, 1)
    @deciding = :decline(squares, first)
  }

  if not @taken.is_empty() {
    <p class="muted">"Already in a planned repair: {labels(@taken)}"</p>
  }
  <div class="row decisions">
    if not @free.is_empty() {
      <button class="primary" on.click={@deciding = :plan(@free)}>"Plan a repair"</button>
      if not review.planned.is_empty() {
        <AddToPlan planned={review.planned} on.choose={@deciding = :add(value, @free)}/>
      }
    }
    if review.stacks.any(stack => @free.has(stack.square)) {
      <button on.click={await open_decline(@free)}>"Decline"</button>
    }
    <button on.click={@deciding = :check(selected)}>"Record a moisture check"</button>
  </div>
  match @deciding {
    some(:plan(squares)) => <PlanDialog
      wall_id={wall_id}
      squares={squares}
      on.saved={on.saved()}
      on.close={@deciding = none}
    />
    some(:add(plan, squares)) => <AddDialog
      plan={plan}
      squares={squares}
      on.saved={on.saved()}
      on.close={@deciding = none}
    />
    some(:decline(squares, first)) => <DeclineDialog
      wall_id={wall_id}
      squares={squares}
      first={first}
      on.saved={on.saved()}
      on.close={@deciding = none}
    />
    some(:check(squares)) => <CheckDialog
      wall_id={wall_id}
      squares={squares}
      signs={review.signs}
      on.close={@deciding = none}
    />
    none => {}
  }
}

view Preview(wall_id: Str, squares: List<Square>) {
  live estimate = Server.review.supplies(wall_id, squares)

  if @estimate is some(estimate) {
    <h3>"To repaint them"</h3>
    <Reach estimate={estimate}/>
    <ul class="pots">
      for batch in estimate.batches key batch.paint.name {
        <li>
          <Swatch color={batch.paint.color}/>
          "{batch.paint.name} "
          <strong>{volume(batch.ml())}</strong>
        </li>
      }
    </ul>
  }
}
