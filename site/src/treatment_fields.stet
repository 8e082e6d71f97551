// Choosing a treatment for each of some squares.
import ../../share/grid { Square }
import ../../share/treatment { Treatment }

// Only what she has chosen herself is kept, so the other squares follow the plan if that changes.
// A square with no treatment wasn't done.
pub type Choices { made: Map<Square, Treatment?> = Map() }

pub fn Choices.new() -> Choices { Choices {} }

fn Choices.of(self, square: Square, clean_only: [Square]) -> Treatment? {
  if @made.get(square) is some(chosen) { return chosen }
  if clean_only.has(square) { :clean } else { :repaint }
}

// Those of the squares that now have this treatment. `clean_only` is what's saved.
pub fn Choices.given(
  self,
  treatment: Treatment,
  squares: [Square],
  clean_only: [Square] = [],
) -> List<Square> {
  squares.filter(square => @of(square, clean_only) == treatment)
}

pub view TreatmentFields(
  squares: [Square],
  clean_only: [Square] = [],
  is_record: Bool = false,
  edit choices: Choices,
) {
  live options: List<(Treatment?, Text)> = if is_record {
    Treatment.all.map(it => (some(it), Text(it.done))) + [(none, "Not done")]
  } else {
    Treatment.all.map(it => (some(it), Text(it.planned)))
  }

  <fieldset>
    <legend>
      if is_record { "What did you do to each square?" } else { "What does each square need?" }
    </legend>
    if squares.size > 1 {
      <div class="row">
        for (option, label) in @options key label {
          <button
            type="button"
            class="small"
            on.click={for square in squares { @choices.made[square] = option }}
          >
            "All: {label}"
          </button>
        }
      </div>
    }
    <div class="treatments">
      for square in squares key square {
        <label>
          <span>{square.label()}</span>
          // A later form has to start from the plan, and not from what was chosen in this one.
          <select
            aria-label="Treatment of {square.label()}"
            data-never-store=""
            value={@choices.of(square, clean_only)?.name else ""}
            on.change={@choices.made[square] = Treatment.from_name(value)}
          >
            for (option, label) in @options key label {
              <option value={option?.name else ""}>{label}</option>
            }
          </select>
        </label>
      }
    </div>
  </fieldset>
}
