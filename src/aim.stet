// Works back from a share that's wanted at a temperature to the least sugar that has to be added.
// Fractions here have the same units as in mix.stet.
must not panic

import ./curve
import ./drop_table { Millionths }
import ./fraction { Fraction }
import ./mix { Celsius, Factor, Grams, Ingredient, Mix, Share, Solute, Sugar }

pub data Aim { share: Share, temperature: Celsius, factor: Factor }

pub data Sweetened { added: Sugar, mix: Mix }

pub type Refusal = table_ends(ingredient: Ingredient, concentration: Millionths) | too_large

fn ends_too_soon(solute: Solute) -> Refusal { :table_ends(solute.ingredient, solute.drops.end()) }

fn salt_reaches(mix: Mix, share: Share) -> Bool {
  liquid = Fraction(mix.water.units).times(Fraction(10_000 - share.units, 10_000))
  mix.salt.liquid_at_end().is_at_most(liquid)
}

// The least liquid at which freezing may stop: halfway through the first milligram that would be
// too much ice, or at the end of the salt's table if that comes first.
fn last_stop(mix: Mix, share: Share) -> Fraction {
  most_ice =
    mix.water.mul_div(share.units, 10_000, :floor) else panic("a share is less than all the water")
  halfway = curve.liquid_halfway(mix, most_ice.units + 1)
  salt_end = mix.salt.liquid_at_end()
  if salt_end.is_at_most(halfway) { halfway } else { salt_end }
}

// Whether adding this gives the sugar the drop that's needed, or takes it past its table's end.
fn is_enough(sugar: Solute, added: Sugar, liquid: Fraction, needed: Fraction) -> Bool {
  concentration = sugar.nanograms.plus(added.nanograms()).times(Fraction(100)).over(liquid)
  not sugar.drops.covers(concentration) or needed.is_at_most(sugar.drops.drop_at(concentration))
}

// Finds the least amount that's enough by bisection. Returns none if even the largest isn't.
fn least_enough(sugar: Solute, factor: Factor, liquid: Fraction, needed: Fraction) -> Sugar? {
  var least: Grams = 0, most: Grams = Grams.units(Int.max_value())
  if not is_enough(sugar, Sugar { grams: most, factor }, liquid, needed) { return none }

  while least < most {
    middle: Grams = Grams.units(least.units + (most.units - least.units) / 2)
    if is_enough(sugar, Sugar { grams: middle, factor }, liquid, needed) {
      most = middle
    } else {
      least = middle + 0.001
    }
  }

  Sugar { grams: least, factor }
}

pub fn sweeten(mix: Mix, aim: Aim) -> Sweetened {
  if not salt_reaches(mix, aim.share) { fail ends_too_soon(mix.salt) }

  // Freezing stops in time if the sugar makes up whatever drop the salt leaves.
  liquid = last_stop(mix, aim.share)
  salt_drop = mix.salt.drops.drop_at(mix.salt.concentration(liquid))
  needed = Fraction(-1000).times(Fraction(aim.temperature.units)).minus(salt_drop)
  if not needed.is_at_most(Fraction(mix.sugar.drops.last_drop().units)) {
    fail ends_too_soon(mix.sugar)
  }

  added = least_enough(mix.sugar, aim.factor, liquid, needed) else fail Refusal.too_large

  // The first amount that passes the table's end at that liquid may still do, if freezing stops
  // sooner. If it doesn't, more won't help, since the table then ends where the salt is weaker.
  sweeter = mix.with_sugar(added) else fail ends_too_soon(mix.sugar)
  if curve.point_at(sweeter, aim.temperature) is :past_table(_) { fail ends_too_soon(mix.sugar) }
  Sweetened { added, mix: sweeter }
}
