import ./fixtures { mix_of, recipe_of, salt_table, sugar_table, table_of }

// Fails with just the reason if the aim is refused.
fn amount(
  given: Mix,
  share: Share,
  temperature: BelowZero,
  factor: Factor = 1,
  step: Step = 0.001,
) -> Grams {
  aim = Aim { share, temperature, factor, step }
  sweetened = sweeten(given, aim) catch refusal { fail refusal.reason }
  sweetened.added.grams
}

test "the sugar makes up the drop that the salt leaves, by its factor" {
  expect amount(mix_of(600, 50, 3), 75, -8.2) == 100
  expect amount(mix_of(600, 50, 3), 75, -8.2, factor: 2) == 50
}

test "nothing is added to a mix that's soft enough" {
  expect amount(mix_of(600, 150, 3), 75, each(-0.001, -3, -8.2)) == 0

  // The sugar's table ends before 95% is frozen, but freezing stops sooner.
  expect amount(mix_of(600, 150, 0), 95, -16) == 0
}

test "plain water needs sugar even just below zero" {
  expect amount(mix_of(600, 0, 0), 50, -0.001) == 0.05
  expect amount(mix_of(600, 0, 0), 50, -3) == 150
}

test "a flat stretch of a table gives the least sugar" {
  flat = table_of([(0, 0), (10, 1), (50, 1), (100, 5)])
  expect amount(Mix(recipe_of(200, 0, 0), flat, salt_table()), 50, -1) == 10
}

test "the salt may be exactly at its table's end, but not past it, at any temperature" {
  // Without the added sugar, -13 °C is refused.
  expect amount(mix_of(600, 50, 15), 75, -13) == 100
  expect amount(mix_of(600, 50, 15), 75.01, each(-0.001, -13, -40)) fails :table_ends(:salt, _)
}

test "the sugar may be exactly at its table's end, but not past it" {
  expect amount(mix_of(600, 50, 0), 75, -16) == 249.999
  expect amount(mix_of(600, 50, 0), 75, -16.001) fails :table_ends(:sugar, _)
}

test "a milligram that overshoots will do only if the temperature is still answered" {
  expect amount(mix_of(600, 0, 3), 75, -16.9, factor: 400_000) == 0.001
  expect amount(mix_of(600, 0, 3), 75, -16.901, factor: 400_000) fails :table_ends(:sugar, _)
  expect amount(mix_of(600, 0, 3), 75, -5, factor: 1_200_000) == 0.001
  expect amount(mix_of(600, 0, 3), 75, -5, factor: 1_200_001) fails :table_ends(:sugar, _)
}

test "the largest amount may be added, but no more" {
  // Half of this water needs 9223372036854.777 g of ordinary sugar, less a quarter of a milligram.
  water: Grams = 36_893_488_147_419.108
  factor: Factor = each(0.943, 0.942_999)
  sugars: List<Sugar> = [Sugar { grams: 0.001, factor }]
  given = Mix(mix.Recipe { water, sugars, salt: 0 }, sugar_table(), salt_table())
  if factor == 0.943 {
    expect amount(given, 50, -3, factor: 0.001) == Grams.units(Int.max_value())
  } else {
    expect amount(given, 50, -3, factor: 0.001) fails :too_large
  }
}

test "a table that's too short is named, even if the amount would be too large as well" {
  expect amount(mix_of(9e15, 0, 0), 50, -16, factor: 0.1) fails :too_large
  expect amount(mix_of(9e15, 0, 0), 50, -16.001, factor: 0.1) fails :table_ends(:sugar, _)
}

test "the furthest temperature doesn't overflow" {
  expect amount(mix_of(600, 50, 3), 50, Celsius.units(Int.min_value())) fails :table_ends(:sugar, _)
}

test "an amount is rounded up to the scale, even if the step below is nearer" {
  expect amount(mix_of(600, 50, 3), 75, -8.2, step: 0.003) == 100.002
  expect amount(mix_of(600, 50, 3), 75, -8.2, step: 99.999) == 199.998
  expect amount(mix_of(600, 50, 3), 75, -8.2, step: 500) == 500
}

test "a whole number of steps stays as it is, and so does 0" {
  expect amount(mix_of(600, 50, 3), 75, -8.2, step: each(0.5, 50, 100)) == 100
  expect amount(mix_of(600, 150, 3), 75, -8.2, step: each(0.5, 9e15)) == 0
}

test "a step that overshoots will do only if the temperature is still answered" {
  // With 300 g of sugar in all, its table ends at -17.2 °C. With more, it ends warmer.
  expect amount(mix_of(600, 50, 3), 75, -17.2, step: 50) == 250
  expect amount(mix_of(600, 50, 3), 75, -17.2, step: 250.001) fails :table_ends(:sugar, _)
}

test "a step that overshoots will do only if the mix still starts inside its table" {
  expect amount(mix_of(600, 50, 3), 75, -8.2, step: 1150) == 1150
  expect amount(mix_of(600, 50, 3), 75, -8.2, step: 1150.001) fails :table_ends(:sugar, _)
}

test "an amount may be rounded up to the largest, but no further" {
  // This takes 7.5e15 g.
  given = mix_of(9e15, 0, 0)
  largest: Step = 9_223_372_036_854_775.807
  expect amount(given, 50, -3, factor: 0.3, step: largest) == largest
  expect amount(given, 50, -3, factor: 0.3, step: 4_611_686_018_427_387.903) == largest - 0.001
  expect amount(given, 50, -3, factor: 0.3, step: 4_611_686_018_427_387.904) fails :too_large
}

test "an aim that's refused keeps its reason, even if rounding would make its amount too large" {
  // Only the table's very end has the drop, and the milligram that reaches it, at about 7e15 g,
  // goes past it.
  given = mix_of(9e15, 0, 4.5e13)
  step: Step = each(0.001, 5e15)
  expect amount(given, 50, -16.6, 1.3, step) fails :table_ends(:sugar, _)
}

type Few = Int where 0 <= it <= 3
type Tiny = Int where 1 <= it <= 40
type Twentieths = Int where 1 <= it <= 19

// Either of its two stretches may be flat.
fn drawn_table(middle: Millionths, end: Millionths, rises: (Few, Few)) -> drop_table.DropTable {
  first = Millionths.units(rises.0 * 1_000_000)
  table_of([(0, 0), (middle, first), (end, first + Millionths.units(rises.1 * 1_000_000))])
}

// The least whole number of steps with which the aim's temperature is answered with at most its
// share. It lists each amount in turn, until the mix starts outside its table.
fn first_that_will_do(recipe: mix.Recipe, given: Mix, aim: Aim) -> Grams? {
  var grams: Grams = 0
  loop {
    listed = mix.Recipe { ..recipe, sugars: recipe.sugars + [Sugar { grams, factor: aim.factor }] }
    sweeter = Mix(listed, given.sugar.drops, given.salt.drops) catch _ { return none }
    if curve.point_at(sweeter, aim.temperature) is :settled(ice, _)
        and 10_000 * ice.units <= aim.share.units * recipe.water.units {
      return grams
    }

    grams += aim.step
  }
}

// In a mix of a few milligrams, rounding and the tables' ends decide most answers.
test "the amount is the first that's found by trying every milligram, or every step" (
  water: Tiny,
  sugar: Few,
  salt: Few,
  rises: [(Few, Few); 2],
  twentieths: Twentieths,
  quarters: Tiny,
  milligrams: Tiny,
) {
  recipe = recipe_of(Grams.units(water + 2), Grams.units(sugar), Grams.units(salt))
  given = Mix(recipe, drawn_table(50, 200, rises[0]), drawn_table(20, 100, rises[1]))
  share: Share = mix.Percent.units(twentieths * 500)
  factor: Factor = Millionths.units(quarters * 250_000)
  step: Step = Grams.units(each(1, milligrams))
  is_salt_past_end = 20 * salt > recipe.water.units * (20 - twentieths)
  for halves in 0..=25 {
    temperature = Celsius.units(min(-500 * halves, -1))
    if is_salt_past_end {
      expect amount(given, share, temperature, factor, step) fails :table_ends(:salt, _)
    } else if first_that_will_do(recipe, given, Aim { share, temperature, factor, step })
        is some(grams) {
      expect amount(given, share, temperature, factor, step) == grams
    } else {
      expect amount(given, share, temperature, factor, step) fails :table_ends(:sugar, _)
    }
  }
}
