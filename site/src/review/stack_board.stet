// The drawing with every open report stacked on it.
import ../../../share/damage { Damage }
import ../../../share/drawing { Wall }
import ../../../share/grid { Square }
import ../../../src/review { Review, Stack }
import ../board { PickBoard }
import ../symbols { DamageSymbol, MoistureFlag }

pub view StackBoard(wall: Wall, review: Review, edit selected: List<Square>) {
  <PickBoard
    wall={wall}
    picked={@selected}
    label={square => describe(review, square)}
    on.pick={
      @selected.retain(square => square != value.square)
      if value.is_picked { @selected.push(value.square) }
      @selected.sort()
    }
  >
    view contents(square) {
      if is_planned(review, square) { <span class="planned"></span> }
      if review.stacks.first_where(it => it.square == square) is some(stack) {
        <Layers stack={stack}/>
      }
      if review.flags.has(square) { <MoistureFlag/> }
    }
  </PickBoard>
  <ul class="legend" aria-label="Key">
    for damage in Damage.all { <li><DamageSymbol damage={damage}/>{damage.label}</li> }
    <li><span class="count">"3"</span>"Reports"</li>
    <li><span class="planned"></span>"Planned"</li>
    <li><MoistureFlag/>"Moisture check"</li>
  </ul>
}

view Layers(stack: Stack) {
  live count = stack.tallies.sum(it => it.count)

  <span class="layers" style.--layers={stack.layers.size}>
    for i, damage in stack.layers key i { <DamageSymbol damage={damage} style.--layer={i}/> }
  </span>
  if @count > 1 { <span class="count">"{@count}"</span> }
}

fn is_planned(review: Review, square: Square) -> Bool {
  review.planned.any(plan => plan.squares.has(square))
}

fn describe(review: Review, square: Square) -> Text {
  var parts: List<Text> = [square.label()]
  if review.stacks.first_where(it => it.square == square) is some(stack) {
    for it in stack.tallies { parts.push("{it.count} {it.damage.name}") }
  }

  if is_planned(review, square) { parts.push("planned") }
  if review.flags.has(square) { parts.push("check for moisture") }
  parts.join(", ")
}
