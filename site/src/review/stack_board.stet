// The drawing with every open report stacked on it.
import ../../../share/damage { Damage }
import ../../../share/drawing { Wall }
import ../../../share/grid { Square }
import ../../../src/review { Review, Stack }
import ../board { PickBoard }
import ../symbols { DamageSymbol, MoistureFlag }

// A taller stack wouldn't fit in its square. The number on top still counts every report.
const most_layers = 4

pub view StackBoard(wall: Wall, review: Review, edit selected: List<Square>) {
  <PickBoard
    wall={wall}
    picked={@selected}
    label={square => describe(review, square)}
    on.pick={
      @selected.retain(square => square != value.square)
      if value.is_picked { @selected.push(value.square) }
      @selected.sort()
    }
  >
    view contents(square) {
      if is_planned(review, square) { <span class="planned"></span> }
      if review.stacks.first_where(it => it.square == square) is some(stack) {
        <Layers stack={stack}/>
      }
      if review.flags.has(square) { <MoistureFlag/> }
    }
  </PickBoard>
  <ul class="legend" aria-label="Key">
    for damage in Damage.all { <li><DamageSymbol damage={damage}/>{damage.label}</li> }
    <li><span class="count">"3"</span>"Reports"</li>
    <li><span class="planned"></span>"Planned"</li>
    <li><MoistureFlag/>"Moisture check"</li>
  </ul>
}

view Layers(stack: Stack) {
  live newest: List<Damage> = stack.damages[max(stack.damages.size - most_layers, 0)..]

  <span class="layers" style.--layers={@newest.size}>
    for i, damage in @newest key i { <DamageSymbol damage={damage} style.--layer={i}/> }
  </span>
  if stack.damages.size > 1 { <span class="count">"{stack.damages.size}"</span> }
}

fn is_planned(review: Review, square: Square) -> Bool {
  review.planned.any(plan => plan.squares.has(square))
}

fn describe(review: Review, square: Square) -> Text {
  var parts: List<Text> = [square.label()]
  if review.stacks.first_where(it => it.square == square) is some(stack) {
    for damage in Damage.all {
      count = stack.damages.count(it => it == damage)
      if count > 0 { parts.push("{count} {damage.name}") }
    }
  }

  if is_planned(review, square) { parts.push("planned") }
  if review.flags.has(square) { parts.push("check for moisture") }
  parts.join(", ")
}
