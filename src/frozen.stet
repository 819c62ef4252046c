// Works back from a share of the water to the warmest temperature at which that much is frozen.
must not panic

import ./curve
import ./mix { Celsius, Grams, Mix, Share, TableEnd }

pub type Warmest = at(Celsius) | past_table(TableEnd)

// The least ice that's at least this share of the water.
fn least_ice(water: Grams, share: Share) -> Grams {
  water.mul_div(share.units, 10_000, :ceiling) else panic("a share is less than all the water")
}

// There's no need to search: the last milligram of the share is ice at any temperature below the
// freezing point of the liquid that's left halfway through it.
pub fn warmest(mix: Mix, share: Share) -> Warmest {
  end = mix.table_end() else return :at(-0.001)  // Plain water is all ice below zero.
  liquid = curve.liquid_halfway(mix, least_ice(mix.water, share).units)
  if not mix.covers(liquid) { return :past_table(end) }
  freezing_point = mix.freezing_point(liquid)
  if end.coldest < freezing_point { :at(freezing_point - 0.001) } else { :past_table(end) }
}
