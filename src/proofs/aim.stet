part of aim

spec fn stop_for(given: Mix, share: Share) -> Ratio {
  claim result.top > 0

  halfway = halfway_through(given, most_ice(given, share) + 1)
  if given.salt.least_liquid().is_at_most(halfway) { halfway } else { given.salt.least_liquid() }
}

spec fn drop_needed(given: Mix, aim: Aim) -> Ratio {
  whole(-1000 * aim.temperature.units).minus(given.salt.drop(stop_for(given, aim.share)))
}

spec fn suffices(sugar: Solute, added: Sugar, liquid: Ratio, needed: Ratio) -> Bool {
  require liquid.top > 0

  strength = sugar.strength_with(added, liquid)
  not sugar.drops.spans(strength) or needed.is_at_most(sugar.drops.reading(strength))
}

// Whether this suffices, and a milligram less doesn't.
spec fn is_first(sugar: Solute, added: Sugar, liquid: Ratio, needed: Ratio) -> Bool {
  require liquid.top > 0

  suffices(sugar, added, liquid, needed)
    and (added.grams == 0
      or not suffices(sugar, Sugar { ..added, grams: added.grams - 0.001 }, liquid, needed))
}

spec fn suffices_for(given: Mix, aim: Aim, added: Sugar) -> Bool {
  suffices(given.sugar, added, stop_for(given, aim.share), drop_needed(given, aim))
}

// At the last stop, the only way to be outside the tables is to be past the end of the sugar's.
proof fn stop_is_covered(given: Mix, share: Share) {
  spec stop = stop_for(given, share)
  spec water = whole(given.water.units)
  claim stop.is_at_most(water) and given.salt.least_liquid().is_at_most(stop)
  claim given.salt.drops.spans(given.salt.strength(stop))
  claim whole(given.sugar.drops.rows[0].concentration.units).is_at_most(given.sugar.strength(stop))

  mix.end_is_least_liquid(given.salt, water)
  mix.freezing_stays_past_start(given.salt, stop, water)
}

// If the tables reach the last stop, the aim is met just when freezing has stopped by then.
proof fn stop_decides(given: Mix, aim: Aim) {
  spec stop = stop_for(given, aim.share)

  require given.spans(stop)

  claim meets(given, aim) == not given.is_supercooled(stop, aim.temperature)

  halfway = halfway_through(given, most_ice(given, aim.share) + 1)
  least = given.least_liquid()
  mix.tables_reach_least_liquid(given)
  if least.top > 0 { mix.more_liquid_drops_less(given, least, stop) }
  if not given.salt.least_liquid().is_at_most(halfway) {
    mix.end_is_least_liquid(given.salt, halfway)
    mix.more_liquid_drops_less(given, stop, least)
  }
}

// If they don't, any answer at all has little enough ice.
proof fn table_end_decides(given: Mix, aim: Aim) {
  spec stop = stop_for(given, aim.share)

  require not given.spans(stop)

  claim meets(given, aim) == not given.is_past_tables(aim.temperature)
  claim given.salt.least_liquid().is_at_most(given.sugar.least_liquid())

  halfway = halfway_through(given, most_ice(given, aim.share) + 1)
  stop_is_covered(given, aim.share)
  if given.spans(halfway) { mix.more_liquid_drops_less(given, halfway, stop) }
  mix.end_is_least_liquid(given.sugar, stop)
}

proof fn minus_moves_across(total: Ratio, a: Ratio, b: Ratio) {
  claim total.minus(b).is_at_most(a) == total.is_at_most(a.plus(b))
}

// An amount meets the aim just when it suffices and the temperature is answered.
proof fn enough_meets_aim(given: Mix, aim: Aim, added: Sugar, sweeter: Mix) {
  require sweeter.is_sweetened(given, added)

  spec stop = stop_for(given, aim.share)
  spec is_refused = sweeter.is_past_tables(aim.temperature)
  claim meets(sweeter, aim) == (suffices_for(given, aim, added) and not is_refused)
  claim if suffices_for(given, aim, added) and is_refused {
    sweeter.salt.least_liquid().is_at_most(sweeter.sugar.least_liquid())
  }

  prove stop_for(sweeter, aim.share) == stop
  stop_is_covered(sweeter, aim.share)
  minus_moves_across(
    whole(-1000 * aim.temperature.units),
    sweeter.sugar.drop(stop),
    sweeter.salt.drop(stop),
  )
  if sweeter.spans(stop) { stop_decides(sweeter, aim) } else { table_end_decides(sweeter, aim) }
}

proof fn more_is_stronger(sugar: Solute, less: Sugar, more: Sugar, liquid: Ratio) {
  require less.factor == more.factor, less.grams <= more.grams, liquid.top > 0
  claim sugar.strength_with(less, liquid).is_at_most(sugar.strength_with(more, liquid))

  fraction.times_keeps_order(
    sugar.weight_with(less),
    sugar.weight_with(more),
    whole(100).over(liquid),
  )
}

proof fn more_suffices_too(given: Mix, aim: Aim, less: Sugar, more: Sugar) {
  require less.factor == more.factor, less.grams <= more.grams, suffices_for(given, aim, less)
  claim suffices_for(given, aim, more)

  stop = stop_for(given, aim.share)
  drops = given.sugar.drops
  weak = given.sugar.strength_with(less, stop)
  strong = given.sugar.strength_with(more, stop)
  if drops.spans(strong) {
    stop_is_covered(given, aim.share)
    more_is_stronger(given.sugar, Sugar { ..less, grams: 0 }, less, stop)
    order_is_transitive(whole(drops.rows[0].concentration.units), given.sugar.strength(stop), weak)
    more_is_stronger(given.sugar, less, more, stop)
    drop_table.stronger_drops_more(drops, weak, strong)
  }
}

proof fn no_less_will_do(given: Mix, aim: Aim, short: Grams) {
  require not suffices_for(given, aim, Sugar { grams: short, factor: aim.factor })
  claim every grams: Grams {
    if grams <= short { not will_do(given, aim, grams) }
  } by {
    spec less = Sugar { grams, factor: aim.factor }
    prove every sweeter: Mix {
      if grams <= short and sweeter.is_sweetened(given, less) { not meets(sweeter, aim) }
    } by {
      if meets(sweeter, aim) {
        enough_meets_aim(given, aim, less, sweeter)
        more_suffices_too(given, aim, less, Sugar { ..less, grams: short })
      }
    }
  }
}

proof fn first_is_least(given: Mix, aim: Aim, added: Sugar) {
  require added.factor == aim.factor
  require is_first(given.sugar, added, stop_for(given, aim.share), drop_needed(given, aim))
  claim every grams: Grams {
    if grams < added.grams { not will_do(given, aim, grams) }
  }

  if added.grams > 0 { no_less_will_do(given, aim, added.grams - 0.001) }
}

// A mix that meets the aim stops freezing where the salt's drop is no more than at the last stop,
// and the sugar's is no more than its table's last.
proof fn meeting_takes_a_listed_drop(given: Mix, aim: Aim) {
  require meets(given, aim)

  spec last = whole(given.sugar.drops.last_row().drop.units)
  claim drop_needed(given, aim).is_at_most(last)

  stop = stop_for(given, aim.share)
  wanted = whole(-1000 * aim.temperature.units)
  liquid = if given.spans(stop) { stop } else { given.least_liquid() }
  stop_is_covered(given, aim.share)
  if given.spans(stop) {
    stop_decides(given, aim)
  } else {
    table_end_decides(given, aim)
    mix.end_is_least_liquid(given.sugar, stop)
    prove stop.is_at_most(liquid) and liquid.top > 0
    mix.tables_reach_least_liquid(given)
  }

  prove given.spans(liquid) and wanted.is_at_most(given.drop(liquid))
  mix.solute_drops_less(given.salt, stop, liquid, whole(given.water.units))
  drop_table.reads_within_own_drops(given.sugar.drops, given.sugar.strength(liquid))
  fraction.plus_keeps_order(
    given.sugar.drop(liquid),
    last,
    given.salt.drop(liquid),
    given.salt.drop(stop),
  )
  order_is_transitive(wanted, given.drop(liquid), last.plus(given.salt.drop(stop)))
  minus_moves_across(wanted, last, given.salt.drop(stop))
}

proof fn nothing_beats_last_drop(given: Mix, aim: Aim) {
  require not drop_needed(given, aim).is_at_most(whole(given.sugar.drops.last_row().drop.units))
  claim every grams: Grams { not will_do(given, aim, grams) } by {
    prove every sweeter: Mix {
      if sweeter.is_sweetened(given, Sugar { grams, factor: aim.factor }) {
        not meets(sweeter, aim)
      }
    } by {
      if meets(sweeter, aim) { meeting_takes_a_listed_drop(sweeter, aim) }
    }
  }
}

proof fn less_starts_inside_too(given: Mix, less: Sugar, more: Sugar, sweeter: Mix) {
  require less.factor == more.factor, less.grams <= more.grams, sweeter.is_sweetened(given, more)

  spec water = whole(given.water.units)
  spec strength = given.sugar.strength_with(less, water)
  claim given.sugar.drops.spans(strength)

  more_is_stronger(given.sugar, Sugar { ..less, grams: 0 }, less, water)
  more_is_stronger(given.sugar, less, more, water)
}

proof fn more_starts_outside_too(given: Mix, aim: Aim, added: Sugar) {
  require added.factor == aim.factor
  require not given.sugar.drops.spans(given.sugar.strength_with(added, whole(given.water.units)))
  claim every grams: Grams {
    if grams >= added.grams { not will_do(given, aim, grams) }
  } by {
    spec more = Sugar { grams, factor: aim.factor }
    prove every sweeter: Mix {
      if grams >= added.grams { not sweeter.is_sweetened(given, more) }
    } by {
      if sweeter.is_sweetened(given, more) { less_starts_inside_too(given, added, more, sweeter) }
    }
  }
}

// Once the sugar's table ends first, more sugar ends it with more liquid, and so with weaker salt.
proof fn more_ends_warmer(
  given: Mix,
  less: Sugar,
  sweet: Mix,
  more: Sugar,
  sweeter: Mix,
  temperature: Celsius,
) {
  require less.factor == more.factor, less.grams <= more.grams
  require sweet.is_sweetened(given, less), sweeter.is_sweetened(given, more)
  require sweet.salt.least_liquid().is_at_most(sweet.sugar.least_liquid())
  require sweet.is_past_tables(temperature)
  claim sweeter.is_past_tables(temperature)

  before = sweet.least_liquid()
  after = sweeter.least_liquid()
  drops = given.sugar.drops
  end = whole(drops.last_row().concentration.units)
  more_is_stronger(given.sugar, less, more, end)
  order_is_transitive(before, sweeter.sugar.least_liquid(), after)
  prove after.top > 0
  mix.tables_reach_least_liquid(sweet)
  mix.tables_reach_least_liquid(sweeter)
  order_is_transitive(sweeter.sugar.strength(after), end, sweet.sugar.strength(before))
  drop_table.stronger_drops_more(drops, sweeter.sugar.strength(after), sweet.sugar.strength(before))
  mix.solute_drops_less(sweet.salt, before, after, whole(given.water.units))
  prove sweeter.salt.drop(after) == sweet.salt.drop(after)
  fraction.plus_keeps_order(
    sweeter.sugar.drop(after),
    sweet.sugar.drop(before),
    sweeter.salt.drop(after),
    sweet.salt.drop(before),
  )
  if not sweeter.is_supercooled(after, temperature) {
    order_is_transitive(whole(-1000 * temperature.units), sweeter.drop(after), sweet.drop(before))
  }
}

proof fn more_is_refused_too(given: Mix, aim: Aim, added: Sugar, sweet: Mix) {
  require added.factor == aim.factor, suffices_for(given, aim, added)
  require sweet.is_sweetened(given, added), sweet.is_past_tables(aim.temperature)
  claim every grams: Grams {
    if grams >= added.grams { not will_do(given, aim, grams) }
  } by {
    spec more = Sugar { grams, factor: aim.factor }
    enough_meets_aim(given, aim, added, sweet)
    prove every sweeter: Mix {
      if grams >= added.grams and sweeter.is_sweetened(given, more) { not meets(sweeter, aim) }
    } by {
      more_ends_warmer(given, added, sweet, more, sweeter, aim.temperature)
    }
  }
}
