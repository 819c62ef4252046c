// How much of a mix's water is frozen at a temperature.
must not panic

import ./fraction { Fraction, Ratio, whole }
import ./mix { Celsius, Grams, Mix, TableEnd, more_liquid_drops_less, tables_reach_least_liquid }

pub type Point = settled(ice: Grams, liquid: Grams) | past_table(TableEnd)

// The liquid that's left when the nth milligram of water is half frozen.
pub spec fn halfway_through(mix: Mix, nth: Int) -> Ratio {
  Ratio { top: 2 * (mix.water.units - nth) + 1, bottom: 2 }
}

// A milligram counts as ice if the mix is still freezing halfway through it. That rounds the ice to
// the nearest milligram, and gives the least ice where the tables are flat.
pub spec fn is_ice(mix: Mix, nth: Int, temperature: Celsius) -> Bool {
  liquid = halfway_through(mix, nth)
  mix.spans(liquid) and mix.is_supercooled(liquid, temperature)
}

pub fn liquid_halfway(mix: Mix, nth: Int) -> Fraction {
  proved require 1 <= nth <= mix.water.units
  claim result.value() == halfway_through(mix, nth)

  Fraction(mix.water.units - nth).plus(Fraction(1, 2))
}

fn freezes(mix: Mix, nth: Int, temperature: Celsius) -> Bool {
  proved require 1 <= nth <= mix.water.units
  claim result == is_ice(mix, nth, temperature)

  liquid = liquid_halfway(mix, nth)
  mix.covers(liquid) and temperature < mix.freezing_point(liquid)
}

// Finds the ice by bisection. Feeding each estimate back in to get the next would overshoot, and
// can swing forever where a table is steep.
fn find_ice(mix: Mix, temperature: Celsius) -> Grams {
  claim terminates
  claim result <= mix.water
  claim every nth in 1..=mix.water.units { is_ice(mix, nth, temperature) == (nth <= result.units) }

  var least: Int = 0, most: Int = mix.water.units
  while least < most {
    invariant 0 <= least <= most <= mix.water.units

    // Milligrams up to `least` are ice, and those after `most` aren't.
    invariant least == 0 or is_ice(mix, least, temperature)
    invariant most == mix.water.units or not is_ice(mix, most + 1, temperature)
    decreases most - least

    gap = most - least
    middle = most - gap / 2
    if freezes(mix, middle, temperature) { least = middle } else { most = middle - 1 }

    // Every round at least halves the range that holds the answer.
    prove most - least <= gap / 2
  }

  // Milligrams freeze in order, so the two at the boundary settle all the others.
  prove every nth in 1..=mix.water.units { is_ice(mix, nth, temperature) == (nth <= least) } by {
    if nth <= least {
      freezes_in_order(mix, nth, least, temperature)
    } else {
      // If a later one were ice, the first one past the boundary would be too.
      freezes_in_order(mix, least + 1, nth, temperature)
    }
  }

  Grams.units(least)
}

pub spec fn is_answer(mix: Mix, temperature: Celsius, point: Point) -> Bool {
  match point {
    :past_table(end) => mix.is_past_tables(temperature) and mix.ends_at(end)
    :settled(ice, liquid) => not mix.is_past_tables(temperature)
      and ice.units + liquid.units == mix.water.units
      and every nth in 1..=mix.water.units { is_ice(mix, nth, temperature) == (nth <= ice.units) }
  }
}

pub fn point_at(mix: Mix, temperature: Celsius) -> Point {
  claim is_answer(mix, temperature, result)
  claim if result is :settled(ice, liquid) { ice + liquid == mix.water }

  if mix.end_passed_at(temperature) is some(end) { return :past_table(end) }
  ice = find_ice(mix, temperature)
  :settled(ice: ice, liquid: mix.water - ice)
}

// Colder never means less ice, and never brings back a temperature that was refused.
pub proof fn colder_is_never_less_ice(
  mix: Mix,
  warm: Celsius,
  cold: Celsius,
  at_warm: Point,
  at_cold: Point,
) {
  require cold <= warm, is_answer(mix, warm, at_warm), is_answer(mix, cold, at_cold)
  claim if at_warm is :settled(before, _) and at_cold is :settled(after, _) { before <= after }
  claim if at_warm is :past_table(_) { at_cold is :past_table(_) }

  // The last milligram that was ice when it was warmer still is.
  if at_warm is :settled(before, _) and before > 0 {
    prove is_ice(mix, before.units, warm)
    prove is_ice(mix, before.units, cold)
  }
}

// At the initial freezing point and above it, the answer is always that there's no ice.
pub proof fn no_ice_until_freezing_point(mix: Mix, temperature: Celsius, point: Point) {
  spec water = whole(mix.water.units)

  require not mix.is_supercooled(water, temperature), is_answer(mix, temperature, point)

  claim point is :settled(ice, _) and ice == 0

  tables_reach_least_liquid(mix)
  if not mix.is_plain_water() { more_liquid_drops_less(mix, mix.least_liquid(), water) }
  first = halfway_through(mix, 1)
  if mix.spans(first) { more_liquid_drops_less(mix, first, water) }
  prove not is_ice(mix, 1, temperature)
}

// The answer is within half a milligram of where freezing really stops. Take any exact amount of
// liquid: the answer isn't further above it than that if it would go on freezing, nor further below
// it if it wouldn't.
pub proof fn answer_is_within_half_a_milligram(
  mix: Mix,
  temperature: Celsius,
  point: Point,
  exact: Ratio,
) {
  require is_answer(mix, temperature, point)
  require mix.spans(exact), exact.is_at_most(whole(mix.water.units))
  claim if point is :settled(_, liquid) {
    if mix.is_supercooled(exact, temperature) {
      not exact.is_at_most(Ratio { top: 2 * liquid.units - 1, bottom: 2 })
    } else {
      not Ratio { top: 2 * liquid.units + 1, bottom: 2 }.is_at_most(exact)
    }
  }

  if point is :settled(ice, liquid) {
    last_frozen = halfway_through(mix, ice.units)
    first_unfrozen = halfway_through(mix, ice.units + 1)
    if liquid > 0 and exact.is_at_most(first_unfrozen) {
      more_liquid_drops_less(mix, exact, first_unfrozen)
      prove not is_ice(mix, ice.units + 1, temperature)
    }

    if ice > 0 and last_frozen.is_at_most(exact) {
      prove is_ice(mix, ice.units, temperature)
      more_liquid_drops_less(mix, last_frozen, exact)
    }
  }
}

// A temperature is refused only if the mix would still be freezing wherever the tables cover it.
pub proof fn refusal_is_needed(mix: Mix, temperature: Celsius, point: Point, liquid: Ratio) {
  require is_answer(mix, temperature, point), point is :past_table(_)
  require mix.spans(liquid), liquid.is_at_most(whole(mix.water.units))
  claim not mix.is_plain_water() and mix.is_supercooled(liquid, temperature)

  tables_reach_least_liquid(mix)
  more_liquid_drops_less(mix, mix.least_liquid(), liquid)
}

// The coldest temperature that a refusal gives can be asked for, as can any that's warmer. None
// that's colder can.
pub proof fn coldest_can_be_asked_for(
  mix: Mix,
  refused: Celsius,
  refusal: Point,
  asked: Celsius,
  point: Point,
) {
  require is_answer(mix, refused, refusal), is_answer(mix, asked, point)
  claim if refusal is :past_table(end) { (point is :settled(_, _)) == (end.coldest <= asked) }
}

// A temperature is answered only if freezing stops inside the tables, or the mix is plain water.
pub proof fn answer_is_inside_tables(mix: Mix, temperature: Celsius, point: Point) {
  spec least = mix.least_liquid()

  require is_answer(mix, temperature, point), point is :settled(_, _), not mix.is_plain_water()

  claim mix.spans(least) and not mix.is_supercooled(least, temperature)

  tables_reach_least_liquid(mix)
}

proof fn freezes_in_order(mix: Mix, earlier: Int, later: Int, temperature: Celsius) {
  require 1 <= earlier <= later
  claim if is_ice(mix, later, temperature) { is_ice(mix, earlier, temperature) }

  if is_ice(mix, later, temperature) {
    more_liquid_drops_less(mix, halfway_through(mix, later), halfway_through(mix, earlier))
  }
}
