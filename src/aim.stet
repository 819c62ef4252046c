// Works back from a share that's wanted at a temperature to the least sugar that has to be added.
// Fractions here have the same units as in mix.stet.
must not panic

import ./curve { Point, halfway_through, is_answer, is_ice }
import ./drop_table { Millionths }
import ./fraction { Fraction, Ratio, order_is_transitive, whole }
import ./mix { Celsius, Factor, Grams, Ingredient, Mix, Share, Solute, Sugar }

part proofs/aim

// What the user's scale reads in. Only a whole number of these can be added.
pub type Step = Grams where it > 0, "a step has to be more than 0"

pub const finest_step: Step = 0.001

// No mix has ice at 0 °C or above, so an aim there is always a slip. usage.stet words its refusal,
// and has to change if this rule does.
pub type BelowZero = Celsius where it < 0

pub data Aim { share: Share, temperature: BelowZero, factor: Factor, step: Step }

pub data Sweetened { added: Sugar, mix: Mix }

pub type Reason = table_ends(ingredient: Ingredient, concentration: Millionths) | too_large

// If only the scale is at fault, `unrounded` is the amount that's advised without it.
pub data Refusal { reason: Reason, unrounded: Grams? }

pub spec fn has_at_most(mix: Mix, share: Share, point: Point) -> Bool {
  point is :settled(ice, _) and 10_000 * ice.units <= share.units * mix.water.units
}

spec fn most_ice(mix: Mix, share: Share) -> Int {
  claim 0 <= result < mix.water.units

  (share.units * mix.water.units).floor_div(10_000)
}

// Whether the aim's temperature is answered with at most its share, as the next lemma shows.
pub spec fn meets(mix: Mix, aim: Aim) -> Bool {
  not mix.is_past_tables(aim.temperature)
    and not is_ice(mix, most_ice(mix, aim.share) + 1, aim.temperature)
}

pub proof fn row_shows_if_aim_is_met(mix: Mix, aim: Aim, point: Point) {
  require is_answer(mix, aim.temperature, point)
  claim meets(mix, aim) == has_at_most(mix, aim.share, point)
}

// Whether the mix starts inside its tables and meets the aim, once this much is added.
pub spec fn will_do(given: Mix, aim: Aim, grams: Grams) -> Bool {
  any sweeter: Mix {
    sweeter.is_sweetened(given, Sugar { grams, factor: aim.factor }) and meets(sweeter, aim)
  }
}

spec fn unfrozen(mix: Mix, share: Share) -> Ratio {
  claim result.top > 0

  Ratio { top: mix.water.units * (10_000 - share.units), bottom: 10_000 }
}

pub spec fn is_salt_past_end(mix: Mix, share: Share) -> Bool {
  end = whole(mix.salt.drops.last_row().concentration.units)
  not mix.salt.strength(unfrozen(mix, share)).is_at_most(end)
}

pub spec fn can_weigh(grams: Grams, step: Step) -> Bool { grams.units % step.units == 0 }

// Whether this can be weighed, and adding it gives the sweeter mix, which meets the aim. A smaller
// amount will do only if it can't be weighed, and is less than a step away.
pub spec fn is_least(given: Mix, aim: Aim, added: Sugar, sweeter: Mix) -> Bool {
  added.factor == aim.factor
    and can_weigh(added.grams, aim.step)
    and sweeter.is_sweetened(given, added)
    and meets(sweeter, aim)
    and every grams: Grams {
      if grams < added.grams and will_do(given, aim, grams) {
        not can_weigh(grams, aim.step) and added.grams - grams < aim.step
      }
    }
}

pub spec fn is_out_of_reach(given: Mix, aim: Aim) -> Bool {
  is_salt_past_end(given, aim.share) or every grams: Grams {
    if can_weigh(grams, aim.step) { not will_do(given, aim, grams) }
  }
}

// Whether this is the amount that's advised without a scale, or none if the aim is refused then.
pub spec fn is_unrounded(given: Mix, aim: Aim, amount: Grams?) -> Bool {
  unscaled = Aim { ..aim, step: 0.001 }
  grams = amount else return is_out_of_reach(given, unscaled)
  not is_salt_past_end(given, aim.share) and any sweeter: Mix {
    is_least(given, unscaled, Sugar { grams, factor: aim.factor }, sweeter)
  }
}

fn ends_too_soon(solute: Solute) -> Reason { :table_ends(solute.ingredient, solute.drops.end()) }

fn salt_reaches(mix: Mix, share: Share) -> Bool {
  claim result == not is_salt_past_end(mix, share)

  liquid = Fraction(mix.water.units).times(Fraction(10_000 - share.units, 10_000))
  mix.salt.liquid_at_end().is_at_most(liquid)
}

// The least liquid at which freezing may stop: halfway through the first milligram that would be
// too much ice, or at the end of the salt's table if that comes first.
fn last_stop(mix: Mix, share: Share) -> Fraction {
  claim result.value() == stop_for(mix, share)

  ice = mix.water.mul_div(share.units, 10_000, :floor)
    else panic("a share is less than all the water")
  halfway = curve.liquid_halfway(mix, ice.units + 1)
  salt_end = mix.salt.liquid_at_end()
  if salt_end.is_at_most(halfway) { halfway } else { salt_end }
}

// Whether adding this gives the sugar the drop that's needed, or takes it past its table's end.
fn is_enough(sugar: Solute, added: Sugar, liquid: Fraction, needed: Fraction) -> Bool {
  proved require liquid.value().top > 0
  claim result == suffices(sugar, added, liquid.value(), needed.value())

  concentration = sugar.nanograms.plus(added.nanograms()).times(Fraction(100)).over(liquid)
  not sugar.drops.covers(concentration) or needed.is_at_most(sugar.drops.drop_at(concentration))
}

// Finds the least amount that's enough by bisection. Returns none if even the largest isn't.
fn least_enough(sugar: Solute, factor: Factor, liquid: Fraction, needed: Fraction) -> Sugar? {
  proved require liquid.value().top > 0
  claim terminates
  claim match result {
    some(added) => added.factor == factor and is_first(sugar, added, liquid.value(), needed.value())
    none => not suffices(
      sugar,
      Sugar { grams: Grams.units(Int.max_value()), factor },
      liquid.value(),
      needed.value(),
    )
  }

  var least: Grams = 0, most: Grams = Grams.units(Int.max_value())
  if not is_enough(sugar, Sugar { grams: most, factor }, liquid, needed) { return none }

  while least < most {
    // `most` is enough,
    invariant suffices(sugar, Sugar { grams: most, factor }, liquid.value(), needed.value())

    // and a milligram less than `least` isn't.
    invariant least == 0
      or not suffices(sugar, Sugar { grams: least - 0.001, factor }, liquid.value(), needed.value())
    decreases most.units - least.units

    middle: Grams = Grams.units(least.units + (most.units - least.units) / 2)
    if is_enough(sugar, Sugar { grams: middle, factor }, liquid, needed) {
      most = middle
    } else {
      least = middle + 0.001
    }
  }

  Sugar { grams: least, factor }
}

// Returns none if that's too large for an amount.
fn round_up(grams: Grams, step: Step) -> Grams? {
  claim if result is some(rounded) {
    can_weigh(rounded, step) and grams <= rounded and rounded - grams < step
  }

  // It skips nothing that can be weighed.
  claim every more: Grams {
    if grams <= more and can_weigh(more, step) { result is some(rounded) and rounded <= more }
  }

  Grams.units(try grams.units.ceil_div(step.units).checked_mul(step.units))
}

// An amount that's enough only because it passes the table's end at the last stop may still do, if
// freezing stops sooner. If it doesn't, more won't help, since the table then ends where the salt
// is weaker.
fn add_enough(mix: Mix, aim: Aim, added: Sugar) -> Mix {
  proved require added.factor == aim.factor, suffices_for(mix, aim, added)
  claim if succeeds {
    result.is_sweetened(mix, added) and meets(result, aim)
  } else {
    every grams: Grams {
      if grams >= added.grams { not will_do(mix, aim, grams) }
    }
  }

  claim if fails reason {
    reason == :table_ends(:sugar, mix.sugar.drops.last_row().concentration)
  }

  sweeter = mix.with_sugar(added) else {
    proof more_starts_outside_too(mix, aim, added)
    fail ends_too_soon(mix.sugar)
  }

  if sweeter.end_passed_at(aim.temperature) is not none {
    proof more_is_refused_too(mix, aim, added, sweeter)
    fail ends_too_soon(mix.sugar)
  }

  proof enough_meets_aim(mix, aim, added, sweeter)
  sweeter
}

// Whether this names the salt just when it's past its end, and gives the named table's last row.
pub spec fn is_reason(mix: Mix, aim: Aim, reason: Reason) -> Bool {
  if is_salt_past_end(mix, aim.share) {
    reason == :table_ends(:salt, mix.salt.drops.last_row().concentration)
  } else {
    reason is :too_large or reason == :table_ends(:sugar, mix.sugar.drops.last_row().concentration)
  }
}

// Adds the least number of milligrams that will do, whatever the aim's step.
fn add_least(mix: Mix, aim: Aim) -> Sweetened {
  claim if succeeds {
    is_least(mix, Aim { ..aim, step: 0.001 }, result.added, result.mix)
      and suffices_for(mix, aim, result.added)
      and not is_salt_past_end(mix, aim.share)
  } else {
    is_out_of_reach(mix, Aim { ..aim, step: 0.001 })
  }

  claim if fails reason { is_reason(mix, aim, reason) }

  if not salt_reaches(mix, aim.share) { fail ends_too_soon(mix.salt) }

  // Freezing stops in time if the sugar makes up whatever drop the salt leaves.
  liquid = last_stop(mix, aim.share)
  proof stop_is_covered(mix, aim.share)
  salt_drop = mix.salt.drops.drop_at(mix.salt.concentration(liquid))
  needed = Fraction(-1000).times(Fraction(aim.temperature.units)).minus(salt_drop)
  prove needed.value() == drop_needed(mix, aim)
  if not needed.is_at_most(Fraction(mix.sugar.drops.last_drop().units)) {
    proof nothing_beats_last_drop(mix, aim)
    fail ends_too_soon(mix.sugar)
  }

  least = least_enough(mix.sugar, aim.factor, liquid, needed) else {
    proof no_less_will_do(mix, aim, Grams.units(Int.max_value()))
    fail Reason.too_large
  }

  proof first_is_least(mix, aim, least)
  Sweetened { added: least, mix: add_enough(mix, aim, least) }
}

pub fn sweeten(mix: Mix, aim: Aim) -> Sweetened {
  claim if succeeds {
    is_least(mix, aim, result.added, result.mix) and not is_salt_past_end(mix, aim.share)
  } else {
    is_out_of_reach(mix, aim)
  }

  claim if fails refusal { is_reason(mix, aim, refusal.reason) }
  claim if fails refusal { is_unrounded(mix, aim, refusal.unrounded) }

  least = add_least(mix, aim) catch reason { fail Refusal { reason, unrounded: none } }
  unrounded = least.added.grams

  // The step below may be nearer, but it isn't enough.
  grams = round_up(unrounded, aim.step) else fail Refusal { reason: :too_large, unrounded }
  if grams == unrounded { return least }

  added = Sugar { ..least.added, grams }
  proof more_suffices_too(mix, aim, least.added, added)
  sweeter = add_enough(mix, aim, added) catch reason { fail Refusal { reason, unrounded } }
  Sweetened { added, mix: sweeter }
}

// Returns the sugar that any aim adds, and the mix that the report is for.
pub fn apply(wanted: Aim?, take given: Mix) -> (Sugar?, Mix) {
  claim match wanted {
    none => succeeds and result.0 is none and identical(result.1, old given)
    some(asked) => if succeeds {
      result.0 is some(added) and is_least(old given, asked, added, result.1)
    } else {
      is_out_of_reach(old given, asked)
    }
  }

  claim if fails refusal {
    wanted is some(asked) and is_unrounded(old given, asked, refusal.unrounded)
  }

  // No amount is ever advised for a temperature at which no mix has ice.
  claim if succeeds and result.0 is not none { wanted is some(asked) and asked.temperature < 0 }

  aim = wanted else return (none, given)
  sweetened = sweeten(given, aim)
  (sweetened.added, sweetened.mix)
}
