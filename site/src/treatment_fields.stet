// Choosing a treatment for each of some squares.
import ../../share/grid { Square }
import ../../share/treatment { Treatment }

// Only what she has chosen herself is kept, so the other squares follow the plan if that changes.
pub type Choices { made: Map<Square, Treatment> = Map() }

pub fn Choices.new() -> Choices { Choices {} }

fn Choices.of(self, square: Square, clean_only: [Square]) -> Treatment {
  @made.get(square) else if clean_only.has(square) { :clean } else { :repaint }
}

// Those of the squares that now have this treatment. `clean_only` is what's saved.
pub fn Choices.given(self, treatment: Treatment, squares: [Square], clean_only: [Square] = [])
    -> List<Square> {
  squares.filter(square => @of(square, clean_only) == treatment)
}

pub view TreatmentFields(
  question: Str,
  squares: [Square],
  clean_only: [Square] = [],
  edit choices: Choices,
) {
  <fieldset>
    <legend>{question}</legend>
    if squares.size > 1 {
      <div class="row">
        for option in Treatment.all {
          <button
            type="button"
            class="small"
            on.click={for square in squares { @choices.made[square] = option }}
          >
            "All: {option.planned}"
          </button>
        }
      </div>
    }
    <div class="treatments">
      for square in squares key square {
        <label>
          <span>{square.label()}</span>
          // A later form has to start from the plan, and not from what was chosen in this one.
          <select
            aria-label="Treatment of {square.label()}"
            data-never-store=""
            value={@choices.of(square, clean_only)}
            on.change={@choices.made[square] = value}
          >
            for option in Treatment.all { <option value={option.name}>{option.planned}</option> }
          </select>
        </label>
      }
    </div>
  </fieldset>
}
