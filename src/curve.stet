// How much of a mix's water is frozen at a temperature.
import ./fraction { Fraction, Ratio, whole }
import ./mix { Celsius, Grams, Mix, TableEnd, more_liquid_drops_less, tables_reach_least_liquid }

pub type Point = settled(ice: Grams, liquid: Grams) | past_table(TableEnd)

// The liquid that's left when the nth milligram of water is half frozen.
pub spec fn halfway_through(mix: Mix, nth: Int) -> Ratio {
  Ratio { top: 2 * (mix.water.units - nth) + 1, bottom: 2 }
}

// A milligram counts as ice if the mix is still freezing halfway through it. That rounds the ice to
// the nearest milligram, and gives the least ice where the tables are flat.
pub spec fn is_ice(mix: Mix, nth: Int, temperature: Celsius) -> Bool {
  liquid = halfway_through(mix, nth)
  mix.spans(liquid) and mix.is_supercooled(liquid, temperature)
}

fn freezes(mix: Mix, nth: Int, temperature: Celsius) -> Bool {
  proved require 1 <= nth <= mix.water.units
  claim result == is_ice(mix, nth, temperature)

  liquid = Fraction(mix.water.units - nth).plus(Fraction(1, 2))
  mix.covers(liquid) and temperature < mix.freezing_point(liquid)
}

// Finds the ice by bisection. Feeding each estimate back in to get the next would overshoot, and
// can swing forever where a table is steep.
fn find_ice(mix: Mix, temperature: Celsius) -> Grams {
  claim terminates
  claim result <= mix.water
  claim every nth in 1..=mix.water.units { is_ice(mix, nth, temperature) == (nth <= result.units) }

  var least: Int = 0, most: Int = mix.water.units
  while least < most {
    invariant 0 <= least <= most <= mix.water.units
    invariant least == 0 or is_ice(mix, least, temperature)
    invariant most == mix.water.units or not is_ice(mix, most + 1, temperature)
    decreases most - least

    gap = most - least
    middle = most - gap / 2
    if freezes(mix, middle, temperature) { least = middle } else { most = middle - 1 }

    // Every round at least halves the range that holds the answer.
    prove most - least <= gap / 2
  }

  prove every nth in 1..=mix.water.units { is_ice(mix, nth, temperature) == (nth <= least) } by {
    if nth <= least {
      freezes_in_order(mix, nth, least, temperature)
    } else {
      freezes_in_order(mix, least + 1, nth, temperature)
    }
  }

  Grams.units(least)
}

pub fn point_at(mix: Mix, temperature: Celsius) -> Point {
  claim (result is :past_table(_)) == mix.is_past_tables(temperature)
  claim if result is :settled(ice, liquid) { ice + liquid == mix.water }
  claim if result is :settled(ice, _) {
    every nth in 1..=mix.water.units { is_ice(mix, nth, temperature) == (nth <= ice.units) }
  }

  if mix.table_end() is some(end) and temperature < end.coldest { return :past_table(end) }
  ice = find_ice(mix, temperature)
  :settled(ice: ice, liquid: mix.water - ice)
}

proof fn freezes_in_order(mix: Mix, earlier: Int, later: Int, temperature: Celsius) {
  require 1 <= earlier <= later
  claim if is_ice(mix, later, temperature) { is_ice(mix, earlier, temperature) }

  if is_ice(mix, later, temperature) {
    more_liquid_drops_less(mix, halfway_through(mix, later), halfway_through(mix, earlier))
  }
}
