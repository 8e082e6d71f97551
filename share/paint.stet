// The paints that a mural was made with. Each is mixed from a few tins of stock color.
import ./drawing { Color }

pub table Stock | label: Str         | swatch: Literal {
  white         | "Titanium white"   | "#f8f7f2"
  yellow        | "Bismuth yellow"   | "#f7d21e"
  ochre         | "Yellow ochre"     | "#c8922f"
  red           | "Pyrrole red"      | "#d22b23"
  oxide         | "Red oxide"        | "#8f3b28"
  blue          | "Ultramarine blue" | "#26389b"
  green         | "Phthalo green"    | "#0b6152"
  black         | "Mars black"       | "#222021"
}

pub type Parts = Int where 1 <= it <= 100

pub data Ingredient { stock: Stock, parts: Parts }

// How many square meters a liter covers in one coat.
pub type Coverage = Int where 1 <= it <= 30
pub type Coats = Int where 1 <= it <= 5

pub data Paint {
  name: Text,
  color: Color,
  recipe: List<Ingredient>,
  coverage: Coverage,
  coats: Coats,
} where 1 <= recipe.size <= 8

pub fn Paint.parts(self) -> Int { @recipe.sum(ingredient => Int(ingredient.parts)) }
