import ./fixtures { mix_of, recipe_of, salt_table, sugar_table, table_of }

test "the sugar's drop and the salt's add up" {
  expect mix_of(600, 150, 0).initial_freezing_point() == -1.5
  expect mix_of(600, 0, 6).initial_freezing_point() == -0.6
  expect mix_of(600, 150, 6).initial_freezing_point() == -2.1
}

test "each sugar counts by its factor" {
  sugars: List<Sugar> = [Sugar { grams: 55, factor: 1 }, Sugar { grams: 50, factor: 1.9 }]
  mix = Mix(Recipe { water: 600, sugars, salt: 0 }, sugar_table(), salt_table())
  expect mix.initial_freezing_point() == -1.5
}

test "a freezing point is rounded toward warmer" {
  expect mix_of(900, 100, 0).initial_freezing_point() == -0.666
}

test "a mix may start exactly at a table's end, but not past it" {
  expect mix_of(100, 200, 10).initial_freezing_point() == -22
  expect mix_of(100, 200.001, 0) fails StartsOutside { ingredient: :sugar, .. }
  expect mix_of(100, 0, 10.001) fails StartsOutside { ingredient: :salt, .. }
}

test "the sugar is named if a mix starts outside both tables" {
  expect mix_of(100, 300, 50) fails StartsOutside { ingredient: :sugar, .. }
}

test "no row is assumed before a table's first" {
  late = table_of([(1, 0.6), (10, 6)])
  expect Mix(recipe_of(100, 20, 1), sugar_table(), late).initial_freezing_point() == -1.8
  expect Mix(recipe_of(100, 20, each(0, 0.999)), sugar_table(), late) fails StartsOutside {
    ingredient: :salt,
    ..,
  }
}

test "the table that ends first sets the coldest temperature" {
  expect mix_of(600, 150, 3).table_end()
    == TableEnd { ingredient: :sugar, concentration: 200, coldest: -18.4 }
  expect mix_of(600, 150, 15).table_end()
    == TableEnd { ingredient: :salt, concentration: 10, coldest: -13 }
}

test "the sugar is named when both tables end together" {
  // Both end with 75 g of liquid.
  expect mix_of(600, 150, 7.5).table_end()
    == TableEnd { ingredient: :sugar, concentration: 200, coldest: -22 }
  expect mix_of(600, 150, 7.501).table_end()
    == TableEnd { ingredient: :salt, concentration: 10, coldest: -21.997 }
}

test "a table's end is exact even between two milligrams of liquid" {
  expect mix_of(600, 0.001, 0).table_end()?.coldest == -16
}

expect mix_of(600, 0, 0).table_end() is none
