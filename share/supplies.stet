// What the painter has to bring to a wall.
import ./grid { Square }
import ./paint { Ingredient, Paint }

// The highest that she can paint from the ground, and from a ladder.
pub const ground_reach_cm = 200
pub const ladder_reach_cm = 450

// What's brought beyond the bare need, for the brush and the pot.
pub const spare_percent = 10

// Less than this of a stock color can't be measured well enough to match the original.
pub const smallest_part_ml = 2

// Each reaches whatever those before it do.
pub table Equipment | label: Str {
  ground            | "No ladder"
  ladder            | "Ladder"
  lift              | "Lift"
}

// One pot of a paint. It's a whole number of milliliters for each part, so the recipe is exact.
pub data Batch { paint: Paint, area_cm2: Int, ml_per_part: Int }

pub fn Batch.ml_of(self, ingredient: Ingredient) -> Int { ingredient.parts * @ml_per_part }

pub fn Batch.ml(self) -> Int { @paint.parts() * @ml_per_part }

pub data Estimate {
  squares: List<Square>,
  area_cm2: Int,
  repainted: List<Square>,  // The batches are for these, and the rest are only cleaned.
  batches: List<Batch>,
  top_cm: Int,  // from the ground to the top of the highest square
  equipment: Equipment,
}

// What it takes to prepare a square, in the order that a sheet lists them.
pub table Supply | label: Str {
  wash           | "Wash"
  mold_treatment | "Mold treatment"
  remover        | "Remover"
  sealer         | "Sealer"
  primer         | "Primer"
}

// One wall's amount of a supply, and the squares that it's for.
pub data Need { key supply: Supply, squares: List<Square>, ml: Int }

pub fn volume(ml: Int) -> Text { "{ml.with_commas()} ml" }

pub fn height(cm: Int) -> Text {
  "{(F64(cm) / 100.0).to_fixed(if cm % 10 == 0 { 1 } else { 2 })} m"
}

pub fn area(cm2: Int) -> Text {
  if cm2 < 100 { "< 0.01 m²" } else { "{(F64(cm2) / 10_000.0).to_fixed(2)} m²" }
}

expect [volume(1_240), height(200), height(455)] == ["1,240 ml", "2.0 m", "4.55 m"]
expect [area(99), area(100), area(12_500)] == ["< 0.01 m²", "0.01 m²", "1.25 m²"]
