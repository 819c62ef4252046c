import ./fixtures { mix_of, recipe_of, salt_table, table_of }

test "a share that's met exactly needs nothing colder" {
  expect warmest(mix_of(600, 150, 3), 75) == :at(-8.2)
  expect warmest(mix_of(600, 150, 3), 50) == :at(-3.6)
}

test "the smallest share is just below the initial freezing point" {
  expect warmest(mix_of(600, 150, 0), 0.01) == :at(-1.501)
}

test "a share is held against whole milligrams of ice" {
  // The second milligram is half frozen at -2.4 °C, and the third at -4.333.
  expect warmest(mix_of(0.004, 0.001, 0), each(25.01, 50)) == :at(-2.401)
  expect warmest(mix_of(0.004, 0.001, 0), each(50.01, 75)) == :at(-4.334)
}

test "a share at a table's last row is answered, and any more is refused" {
  expect warmest(mix_of(600, 150, 0), 87.5) == :at(-16)
  expect warmest(mix_of(600, 150, 0), 87.51)
    == :past_table(TableEnd { ingredient: :sugar, concentration: 200, coldest: -16 })
  expect warmest(mix_of(600, 150, 15), 75) == :at(-13)
  expect warmest(mix_of(600, 150, 15), 75.01)
    == :past_table(TableEnd { ingredient: :salt, concentration: 10, coldest: -13 })
}

test "a share inside a flat stretch is reached just below it" {
  flat = table_of([(0, 0), (10, 1), (50, 1), (100, 5)])
  given = Mix(recipe_of(200, 10, 0), flat, salt_table())
  expect warmest(given, 50) == :at(-1)
  expect warmest(given, each(50.01, 90)) == :at(-1.001)
}

test "a share inside a flat stretch that ends the table is refused" {
  given = Mix(recipe_of(200, 10, 0), table_of([(0, 0), (10, 1), (50, 1)]), salt_table())
  expect warmest(given, 50.01)
    == :past_table(TableEnd { ingredient: :sugar, concentration: 50, coldest: -1 })
}

test "plain water has every share just below zero" {
  water: Grams = each(0.001, 600, Grams.units(Int.max_value()))
  expect warmest(mix_of(water, 0, 0), each(0.01, 99.99)) == :at(-0.001)
}
