import ./drop_table { Millionths }
import ./fixtures { mix_of, recipe_of, salt_table, sugar_table, table_of }

fn ice_at(given: Mix, temperature: Celsius) -> Grams? {
  if point_at(given, temperature) is :settled(ice, _) { ice } else { none }
}

test "water freezes until the two drops add up to the temperature" {
  // With 150 g of liquid, the sugar gives 7 degrees and the salt 1.2.
  expect point_at(mix_of(600, 150, 3), -8.2) == :settled(ice: 450, liquid: 150)
  expect point_at(mix_of(600, 150, 3), -3.6) == :settled(ice: 300, liquid: 300)
}

test "ice is rounded to the nearest milligram" {
  expect ice_at(mix_of(600, 100, 0), -1.8) == 266.667
  expect ice_at(mix_of(600, 100, 0), -2.25) == 333.333
}

test "exactly half a milligram of ice rounds down" {
  // The exact ice is 349.9975 g, and then 349.9925 g.
  expect point_at(mix_of(600, 100.001, 0), -2.4) == :settled(ice: 349.997, liquid: 250.003)
  expect point_at(mix_of(600, 100.003, 0), -2.4) == :settled(ice: 349.992, liquid: 250.008)
}

test "ice begins just below the initial freezing point" {
  expect ice_at(mix_of(600, 150, 0), each(20, 0, -1.499, -1.5)) == 0
  expect ice_at(mix_of(600, 150, 0), -1.501) == 0.4
}

test "a table's last row is answered, and anything colder is refused" {
  expect ice_at(mix_of(600, 150, 0), -16) == 525
  expect point_at(mix_of(600, 150, 0), -16.001) is :past_table(TableEnd { ingredient: :sugar, .. })
  expect point_at(mix_of(600, 150, 15), -13.001) is :past_table(TableEnd { ingredient: :salt, .. })
}

test "a flat stretch of a table gives the least ice" {
  flat = table_of([(0, 0), (10, 1), (50, 1), (100, 5)])
  given = Mix(recipe_of(200, 10, 0), flat, salt_table())
  expect ice_at(given, -1) == 100
  expect ice_at(given, -1.001) == 180.005
}

test "plain water is all ice below zero" {
  expect ice_at(mix_of(600, 0, 0), 0) == 0
  expect ice_at(mix_of(600, 0, 0), each(-0.001, -40)) == 600
}

test "the largest amounts don't overflow" {
  most = Grams.units(Int.max_value())
  expect ice_at(mix_of(most, 0, 0), Celsius.units(Int.min_value())) == most
  expect ice_at(mix_of(most, most, 0), -16) == Grams.units(Int.max_value() / 2)
}

test "the largest drops don't overflow" {
  most = Millionths.units(Int.max_value())
  sugar_drops = table_of([(1, most), (most, most)])
  salt_drops = table_of([(2, most), (most, most)])
  given = Mix(recipe_of(0.001, 100, 3), sugar_drops, salt_drops)
  expect ice_at(given, -18_446_744_073_709.551) == 0
  expect ice_at(given, -18_446_744_073_709.552) is none
}
