part of mix

pub proof fn end_is_least_liquid(solute: Solute, liquid: Ratio) {
  require liquid.top > 0
  claim solute.least_liquid().is_at_most(liquid)
    == solute.strength(liquid).is_at_most(whole(solute.drops.last_row().concentration.units))
}

proof fn less_liquid_is_stronger(solute: Solute, less: Ratio, more: Ratio) {
  require less.top > 0, less.is_at_most(more)
  claim more.top > 0 and solute.strength(more).is_at_most(solute.strength(less))
}

pub proof fn freezing_stays_past_start(solute: Solute, less: Ratio, more: Ratio) {
  require less.top > 0,
    more.top > 0,
    less.is_at_most(more),
    solute.drops.spans(solute.strength(more))

  spec start = whole(solute.drops.rows[0].concentration.units)
  claim start.is_at_most(solute.strength(less))

  less_liquid_is_stronger(solute, less, more)
  fraction.order_is_transitive(start, solute.strength(more), solute.strength(less))
}

pub proof fn solute_drops_less(solute: Solute, less: Ratio, more: Ratio, water: Ratio) {
  require less.top > 0, water.top > 0, less.is_at_most(more), more.is_at_most(water)
  require solute.drops.spans(solute.strength(less)), solute.drops.spans(solute.strength(water))
  claim more.top > 0 and solute.drops.spans(solute.strength(more))
  claim solute.drop(more).is_at_most(solute.drop(less))

  end = whole(solute.drops.last_row().concentration.units)
  less_liquid_is_stronger(solute, less, more)
  fraction.order_is_transitive(solute.strength(more), solute.strength(less), end)
  drop_table.stronger_drops_more(solute.drops, solute.strength(more), solute.strength(less))
}

proof fn drop_fits_a_temperature(mix: Mix, liquid: Ratio) {
  require mix.spans(liquid)
  claim 0 <= mix.drop(liquid).times(Ratio { top: 1, bottom: 1000 }).floor() <= Int.max_value()

  sugar = mix.sugar.drop(liquid)
  salt = mix.salt.drop(liquid)
  sugar_most = whole(mix.sugar.drops.last_row().drop.units)
  salt_most = whole(mix.salt.drops.last_row().drop.units)
  drop_table.reads_within_own_drops(mix.sugar.drops, mix.sugar.strength(liquid))
  drop_table.reads_within_own_drops(mix.salt.drops, mix.salt.strength(liquid))
  fraction.plus_keeps_order(sugar, sugar_most, salt, salt_most)
  thousandth = Ratio { top: 1, bottom: 1000 }
  fraction.times_keeps_order(mix.drop(liquid), sugar_most.plus(salt_most), thousandth)
  fraction.floor_keeps_order(
    mix.drop(liquid).times(thousandth),
    sugar_most.plus(salt_most).times(thousandth),
  )
}
