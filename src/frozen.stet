// Works back from a share of the water to the warmest temperature at which that much is frozen.
must not panic

import ./curve { Point, halfway_through, is_answer, is_ice }
import ./mix { Celsius, Grams, Mix, Share, TableEnd, absent_ingredient_lowers_nothing }

pub type Warmest = at(Celsius) | past_table(TableEnd)

pub spec fn has_at_least(mix: Mix, share: Share, point: Point) -> Bool {
  point is :settled(ice, _) and 10_000 * ice.units >= share.units * mix.water.units
}

// Either this temperature is answered with the share, and every warmer one is answered with less,
// or else none is answered with the share, and this is where the tables end.
pub spec fn is_warmest(mix: Mix, share: Share, found: Warmest) -> Bool {
  (if found is :past_table(end) { mix.ends_at(end) }) and every asked: Celsius {
    every point: Point {
      if is_answer(mix, asked, point) { agrees(mix, share, found, asked, point) }
    }
  }
}

pub spec fn agrees(mix: Mix, share: Share, found: Warmest, asked: Celsius, point: Point) -> Bool {
  match found {
    :at(temperature) => if asked >= temperature {
      point is :settled(_, _) and has_at_least(mix, share, point) == (asked == temperature)
    }
    :past_table(_) => not has_at_least(mix, share, point)
  }
}

// The least ice that's at least this share of the water.
fn least_ice(water: Grams, share: Share) -> Grams {
  proved require water > 0
  claim 1 <= result.units <= water.units
  claim 10_000 * (result.units - 1) < share.units * water.units <= 10_000 * result.units

  water.mul_div(share.units, 10_000, :ceiling) else panic("a share is less than all the water")
}

// There's no need to search: the last milligram of the share is ice at any temperature below the
// freezing point of the liquid that's left halfway through it.
pub fn warmest(mix: Mix, share: Share) -> Warmest {
  claim is_warmest(mix, share, result)

  nth = least_ice(mix.water, share).units
  proof one_milligram_decides(mix, share, nth)
  proof plain_water_freezes_below_zero(mix, nth)
  end = mix.table_end() else return :at(-0.001)  // Plain water is all ice below zero.
  liquid = curve.liquid_halfway(mix, nth)
  if not mix.covers(liquid) { return :past_table(end) }
  freezing_point = mix.freezing_point(liquid)
  if end.coldest < freezing_point { :at(freezing_point - 0.001) } else { :past_table(end) }
}

// If a share gets a row, so does every smaller one, and at a temperature that's no colder.
pub proof fn larger_share_is_never_warmer(
  mix: Mix,
  small: Share,
  for_small: Warmest,
  large: Share,
  cold: Celsius,
  at_cold: Point,
) {
  require small <= large, is_warmest(mix, small, for_small)
  require is_warmest(mix, large, :at(cold)), is_answer(mix, cold, at_cold)
  claim for_small is :at(warm) and cold <= warm
}

proof fn one_milligram_decides(mix: Mix, share: Share, nth: Int) {
  require 1 <= nth <= mix.water.units
  require 10_000 * (nth - 1) < share.units * mix.water.units <= 10_000 * nth
  claim every asked: Celsius {
    every point: Point {
      if is_answer(mix, asked, point) {
        has_at_least(mix, share, point)
          == (not mix.is_past_tables(asked) and is_ice(mix, nth, asked))
      }
    }
  }
}

proof fn plain_water_freezes_below_zero(mix: Mix, nth: Int) {
  require 1 <= nth <= mix.water.units
  claim if mix.is_plain_water() {
    every asked: Celsius { is_ice(mix, nth, asked) == (asked < 0) }
  }

  if mix.is_plain_water() {
    absent_ingredient_lowers_nothing(mix, halfway_through(mix, nth))
  }
}
