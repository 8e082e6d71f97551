// Lemmas for visits.stet.
part of visits

proof fn shares_add_up(pots: [Batch]) {
  claim Stock.all.sum(stock => pots.sum(pot => share_of(pot, stock)))
    == pots.sum(pot => pot.paint.recipe.sum(it => Int(it.parts)) * pot.ml_per_part)

  prove every pot in pots {
    Stock.all.sum(stock => share_of(pot, stock))
      == pot.paint.recipe.sum(it => Int(it.parts)) * pot.ml_per_part
  } by {
    ingredients_add_up(pot.paint.recipe, pot.ml_per_part)
  }

  sum_by_rows_or_columns(
    pots,
    Stock.all,
    (pot, stock) => share_of(pot, stock),
    pot => pot.paint.recipe.sum(it => Int(it.parts)) * pot.ml_per_part,
    stock => pots.sum(pot => share_of(pot, stock)),
  )
}

proof fn ingredients_add_up(recipe: [Ingredient], ml_per_part: Int) {
  claim Stock.all.sum(
    stock => recipe.filter(it => it.stock == stock).sum(it => it.parts * ml_per_part)
  ) == recipe.sum(it => Int(it.parts)) * ml_per_part

  if recipe.size > 0 { ingredients_add_up(recipe[..recipe.size - 1], ml_per_part) }
}
