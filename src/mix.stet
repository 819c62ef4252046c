// A mix, and the freezing point of whatever part of its water is still liquid. Fractions here count
// milligrams of water, nanograms of sugar or salt, and a table's millionths.
must not panic

import ./drop_table { DropTable, Millionths }
import ./fraction { Fraction, Ratio, whole }

part table_end, proofs/mix

// usage.stet words the refusal of a number that's negative or too large. It has to change if one of
// these types, or Share or Factor, gets another base type or allows another sign.
pub type ThreePlaces = Decimal(3)
pub type Celsius = Decimal(3)
pub type Percent = Decimal(2)

// No user sees this message, but without one cli would add "(at least 0)" to the help.
pub type Grams = ThreePlaces where it >= 0, "an amount is 0 or more"

// How much of the starting water the user wants frozen.
pub type Share = Percent where 0 < it < 100, "a percentage has to be more than 0 and less than 100"

// The grams of ordinary sugar that a gram of another sugar acts like. On the command line, a 0 is
// likely to be the first temperature, after a factor that was forgotten.
pub type Factor = Millionths where it > 0, "a factor has to be more than 0. Was it left out?"

pub data Sugar { grams: Grams, factor: Factor }

pub data Recipe { water: Grams, sugars: List<Sugar>, salt: Grams }
  where water > 0, "a mix needs some water"

pub table Ingredient | measure: Str {
  sugar              | "sugar equivalent"
  salt               | "salt"
}

// Everything dissolved in the water that one table describes.
pub type Solute {
  pub readonly ingredient: Ingredient,
  pub readonly nanograms: Fraction,
  pub readonly drops: DropTable,
}
  claim @nanograms.value().top >= 0

// A recipe that starts inside both of its tables, which are never the same table.
pub type Mix { pub readonly water: Grams, pub readonly sugar: Solute, pub readonly salt: Solute }
  claim @sugar.ingredient is :sugar and @salt.ingredient is :salt
  claim @sugar.drops.rows != @salt.drops.rows
  claim @spans(whole(@water.units))

pub data SameTables {}

// The concentration is rounded down, and is none if it's too large to write.
pub data StartsOutside {
  ingredient: Ingredient,
  concentration: Millionths?,
  first_concentration: Millionths,
  last_concentration: Millionths,
}

// Whether this gives the table's own first and last concentrations, and the mix's.
pub spec fn StartsOutside.describes(self, drops: DropTable, strength: Ratio) -> Bool {
  @first_concentration == drops.rows[0].concentration
    and @last_concentration == drops.last_row().concentration
    and match @concentration {
      some(rounded) => rounded.units == strength.floor()
      none => strength.floor() > Int.max_value()
    }
}

// A refusal never contradicts itself. Its concentration is written as one that's outside the table,
// or else as the table's last, which the mix is then just over.
pub proof fn refused_start_reads_as_outside(
  outside: StartsOutside,
  drops: DropTable,
  strength: Ratio,
) {
  require outside.describes(drops, strength), not drops.spans(strength)
  claim if outside.concentration is some(written) {
    written < outside.first_concentration or written >= outside.last_concentration
  }

  claim if outside.concentration == outside.last_concentration {
    not strength.is_at_most(whole(outside.last_concentration.units))
  }

  drop_table.rows_rise(drops.rows)
}

pub spec fn Solute.strength(self, liquid: Ratio) -> Ratio {
  require liquid.top > 0

  @nanograms.value().times(whole(100)).over(liquid)
}

pub spec fn Solute.drop(self, liquid: Ratio) -> Ratio {
  require liquid.top > 0

  @drops.reading(@strength(liquid))
}

// Whether both tables cover the mix when this much of its water is liquid.
pub spec fn Mix.spans(self, liquid: Ratio) -> Bool {
  liquid.top > 0
    and @sugar.drops.spans(@sugar.strength(liquid))
    and @salt.drops.spans(@salt.strength(liquid))
}

pub spec fn Mix.drop(self, liquid: Ratio) -> Ratio {
  require liquid.top > 0

  @sugar.drop(liquid).plus(@salt.drop(liquid))
}

// Whether this much liquid is colder than its exact freezing point, so that more of it will freeze.
pub spec fn Mix.is_supercooled(self, liquid: Ratio, temperature: Celsius) -> Bool {
  require liquid.top > 0

  not whole(-1000 * temperature.units).is_at_most(@drop(liquid))
}

pub spec fn sugar_equivalent(sugars: [Sugar]) -> Ratio {
  claim result.top >= 0

  whole(sugars.sum(sugar => sugar.grams.units * sugar.factor.units))
}

// No sugar that weighs anything counts for nothing, wherever it's listed.
pub proof fn every_sugar_counts(earlier: [Sugar], sugar: Sugar, later: [Sugar]) {
  require sugar.grams > 0
  claim not sugar_equivalent(earlier + [sugar] + later)
    .is_at_most(sugar_equivalent(earlier + later))
}

// The ordinary sugar that this acts like.
pub fn Sugar.nanograms(self) -> Fraction {
  claim result.value() == whole(@grams.units * @factor.units)

  Fraction(@grams.units).times(Fraction(@factor.units))
}

fn weigh_sugars(sugars: [Sugar]) -> Fraction {
  claim result.value() == sugar_equivalent(sugars)

  var total = Fraction(0)
  for at, sugar in sugars {
    invariant total.value() == sugar_equivalent(sugars[..at])

    total = total.plus(sugar.nanograms())
  }

  total
}

pub fn Solute.concentration(self, liquid: Fraction) -> Fraction {
  proved require liquid.value().top > 0
  claim result.value() == @strength(liquid.value())

  @nanograms.times(Fraction(100)).over(liquid)
}

fn Solute.check_start(self, water: Grams) {
  proved require water > 0

  spec strength = @strength(whole(water.units))
  claim succeeds == @drops.spans(strength)
  claim if fails outside {
    outside.ingredient == @ingredient and outside.describes(@drops, strength)
  }

  concentration = @concentration(Fraction(water.units))
  if not @drops.covers(concentration) {
    fail StartsOutside {
      ingredient: @ingredient,
      concentration: concentration.floor().map(units => Millionths.units(units)),
      first_concentration: @drops.start(),
      last_concentration: @drops.end(),
    }
  }
}

pub fn Mix.new(recipe: Recipe, sugar_table: DropTable, salt_table: DropTable) -> Mix {
  spec water = whole(recipe.water.units)
  spec sugar_weight = sugar_equivalent(recipe.sugars)
  spec salt_weight = whole(recipe.salt.units * 1_000_000)
  spec sugar_strength = sugar_weight.times(whole(100)).over(water)
  spec salt_strength = salt_weight.times(whole(100)).over(water)
  spec is_one_table = sugar_table.rows == salt_table.rows
  claim (fails SameTables) == is_one_table
  claim succeeds
    == (not is_one_table and sugar_table.spans(sugar_strength) and salt_table.spans(salt_strength))
  claim if succeeds {
    result.water == recipe.water
      and result.sugar.nanograms.value() == sugar_weight
      and result.sugar.drops == sugar_table
      and result.salt.nanograms.value() == salt_weight
      and result.salt.drops == salt_table
  }

  // Any other refusal names a table that the mix is outside: the sugar's, if it's outside both.
  claim if fails StartsOutside(outside) {
    if sugar_table.spans(sugar_strength) {
      outside.ingredient is :salt and outside.describes(salt_table, salt_strength)
    } else {
      outside.ingredient is :sugar and outside.describes(sugar_table, sugar_strength)
    }
  }

  if sugar_table.rows == salt_table.rows { fail SameTables {} }
  sugar = Solute { ingredient: :sugar, nanograms: weigh_sugars(recipe.sugars), drops: sugar_table }
  salt_nanograms = Fraction(recipe.salt.units).times(Fraction(1_000_000))
  salt = Solute { ingredient: :salt, nanograms: salt_nanograms, drops: salt_table }
  sugar.check_start(recipe.water)
  salt.check_start(recipe.water)
  Mix { water: recipe.water, sugar, salt }
}

pub spec fn Solute.weight_with(self, added: Sugar) -> Ratio {
  @nanograms.value().plus(whole(added.grams.units * added.factor.units))
}

pub spec fn Solute.strength_with(self, added: Sugar, liquid: Ratio) -> Ratio {
  require liquid.top > 0

  @weight_with(added).times(whole(100)).over(liquid)
}

// Whether this is the given mix with one more sugar, and no other change.
pub spec fn Mix.is_sweetened(self, given: Mix, added: Sugar) -> Bool {
  @water == given.water
    and @sugar.nanograms.value() == given.sugar.weight_with(added)
    and identical(@sugar.drops, given.sugar.drops)
    and @salt.nanograms.value() == given.salt.nanograms.value()
    and identical(@salt.drops, given.salt.drops)
}

// Adding a sugar to a mix comes to the same weight as listing it anywhere among the recipe's.
pub proof fn adding_is_listing(sugar: Solute, earlier: [Sugar], added: Sugar, later: [Sugar]) {
  require sugar.nanograms.value() == sugar_equivalent(earlier + later)
  claim sugar.weight_with(added) == sugar_equivalent(earlier + [added] + later)
}

// Returns none if the mix would then start outside the sugar's table.
pub fn Mix.with_sugar(self, added: Sugar) -> Mix? {
  claim (result is not none) == @sugar.drops.spans(@sugar.strength_with(added, whole(@water.units)))
  claim if result is some(sweeter) { sweeter.is_sweetened(self, added) }

  sugar = Solute { ..@sugar, nanograms: @sugar.nanograms.plus(added.nanograms()) }
  if not sugar.drops.covers(sugar.concentration(Fraction(@water.units))) { return none }
  Mix { ..self, sugar }
}

pub fn Mix.covers(self, liquid: Fraction) -> Bool {
  proved require liquid.value().top > 0
  claim result == @spans(liquid.value())

  @sugar.drops.covers(@sugar.concentration(liquid))
    and @salt.drops.covers(@salt.concentration(liquid))
}

// Rounds toward warmer, so that comparing a temperature with the result is exact.
pub fn Mix.freezing_point(self, liquid: Fraction) -> Celsius {
  proved require @spans(liquid.value())
  claim every temperature: Celsius {
    (temperature < result) == @is_supercooled(liquid.value(), temperature)
  }

  sugar_drop = @sugar.drops.drop_at(@sugar.concentration(liquid))
  salt_drop = @salt.drops.drop_at(@salt.concentration(liquid))
  proof drop_fits_a_temperature(self, liquid.value())
  thousandths = sugar_drop.plus(salt_drop).times(Fraction(1, 1000)).floor()
    else panic("two drops from the tables fit in a temperature")
  proof rounding_is_exact(@drop(liquid.value()))
  Celsius.units(-thousandths)
}

proof fn rounding_is_exact(drop: Ratio) {
  spec thousandths = drop.times(Ratio { top: 1, bottom: 1000 }).floor()
  claim every n: Int { (-n <= thousandths) == whole(-1000 * n).is_at_most(drop) }
}

pub fn Mix.initial_freezing_point(self) -> Celsius {
  claim every temperature: Celsius {
    (temperature < result) == @is_supercooled(whole(@water.units), temperature)
  }

  @freezing_point(Fraction(@water.units))
}

// An ingredient that the mix has none of never lowers its freezing point, however much has frozen.
pub proof fn absent_ingredient_lowers_nothing(mix: Mix, liquid: Ratio) {
  require mix.spans(liquid)

  spec drop = mix.drop(liquid)
  claim if mix.sugar.nanograms.value().top == 0 { drop.is_at_most(mix.salt.drop(liquid)) }
  claim if mix.salt.nanograms.value().top == 0 { drop.is_at_most(mix.sugar.drop(liquid)) }
  claim if mix.is_plain_water() { drop.top == 0 }
}

// As water freezes out, the freezing point of what's left never rises.
pub proof fn more_liquid_drops_less(mix: Mix, less: Ratio, more: Ratio) {
  require mix.spans(less), less.is_at_most(more), more.is_at_most(whole(mix.water.units))
  claim mix.spans(more) and mix.drop(more).is_at_most(mix.drop(less))
  claim every temperature: Celsius {
    if mix.is_supercooled(less, temperature) { mix.is_supercooled(more, temperature) }
  }

  water = whole(mix.water.units)
  solute_drops_less(mix.sugar, less, more, water)
  solute_drops_less(mix.salt, less, more, water)
  fraction.plus_keeps_order(
    mix.sugar.drop(more),
    mix.sugar.drop(less),
    mix.salt.drop(more),
    mix.salt.drop(less),
  )
  prove every temperature: Celsius {
    if not mix.is_supercooled(more, temperature) { not mix.is_supercooled(less, temperature) }
  } by {
    fraction.order_is_transitive(whole(-1000 * temperature.units), mix.drop(more), mix.drop(less))
  }
}
