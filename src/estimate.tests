import ./helpers { squares }
import ./murals/fox
import ./murals/heron
import ./murals/train

fn pots(labels: Str) -> List<Text> {
  found = for_squares(train.mural(), squares(labels)).batches
  found.map(it => "{it.paint.name}: {it.area_cm2} cm², {it.ml()} ml")
}

// A quarter of a square meter takes 62.5 ml for two coats at 8 m² a liter, or 68.75 ml with the
// spare.
expect pots("A1") == ["Morning blue: 2500 cm², 70 ml"]
expect pots("A1 A1 A1") == pots("A1")
expect pots("") == []

// The mustard needs 132 ml, and the white 27.5 ml.
expect pots("D3") == ["Carriage mustard: 2000 cm², 140 ml", "Steam white: 500 cm², 30 ml"]

// Squares share a pot of each paint, and a sliver gets the smallest that can be measured.
expect pots("A1 A2")
  == ["Morning blue: 4765 cm², 140 ml", "Soot: 135 cm², 20 ml", "Carriage pine: 100 cm², 20 ml"]

fn reach(mural: Mural, labels: Str) -> (Int, Equipment) {
  found = for_squares(mural, squares(labels))
  (found.top_cm, found.equipment)
}

expect reach(heron.mural(), "A8 A6") == (200, :ground)
expect reach(heron.mural(), "A8 A5 A7") == (260, :ladder)
expect reach(heron.mural(), "A2") == (440, :ladder)
expect reach(heron.mural(), "A8 L1") == (500, :lift)

// The fox is on a hill, where a ladder can't stand.
expect reach(fox.mural(), "A4") == (200, :ground)
expect reach(fox.mural(), "A3") == (250, :lift)
