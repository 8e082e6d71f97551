// What the painter does to a square.
import ./damage { Damage }

pub table Treatment | planned: Str | done: Str {
  repaint           | "Repaint"    | "Repainted"
  clean             | "Clean only" | "Cleaned"
}

pub table mends(treatment: Treatment, damage: Damage) -> Bool {
  :repaint | _                   => true
  :clean   | :graffiti or :damp  => true
  :clean   | :peeling or :fading => false
}
