// What the painter does to a square.
import ./damage { Damage }
import ./grid { Square }

pub table Treatment | planned: Str | done: Str {
  repaint           | "Repaint"    | "Repainted"
  clean             | "Clean only" | "Cleaned"
}

// Those of a repair's squares that have this treatment.
pub fn Treatment.among(self, squares: [Square], clean_only: [Square]) -> List<Square> {
  squares.filter(square => clean_only.has(square) == (self is :clean))
}

pub table mends(treatment: Treatment, damage: Damage) -> Bool {
  :repaint | _                   => true
  :clean   | :graffiti or :damp  => true
  :clean   | :peeling or :fading => false
}

// What the sheet says about the squares that have this damage waiting.
pub table instruction(treatment: Treatment, damage: Damage) -> Str {
  :repaint | :peeling            => "scrape back to sound paint, and prime."
  :repaint | :fading             => "wash, and sand lightly."
  _        | :damp               => "brush off mold and salt, and let it dry."
  :repaint | :graffiti           => "lift it with remover, and seal the stain."
  :clean   | :graffiti           => "lift it with remover."
  :clean   | :peeling or :fading => "it will stay open, since cleaning doesn't mend it."
}

test "she's never told to scrape, sand, prime or seal a square that's only cleaned" {
  for damage in Damage.all {
    expect not instruction(:clean, damage).contains(each("scrape", "sand", "prime", "seal"))
  }
}
