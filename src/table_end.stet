// How far a mix can freeze before it runs off the end of a table.
part of mix

// The table that ends first, its last concentration, and the coldest temperature that it reaches.
pub data TableEnd { ingredient: Ingredient, concentration: Millionths, coldest: Celsius }

// The liquid that's left when this solute reaches its table's last row. It's 0 if there's no
// solute.
pub spec fn Solute.least_liquid(self) -> Ratio {
  @nanograms.value().times(whole(100)).over(whole(@drops.last_row().concentration.units))
}

pub spec fn Mix.first_to_end(self) -> Solute {
  if @salt.least_liquid().is_at_most(@sugar.least_liquid()) { @sugar } else { @salt }
}

pub spec fn Mix.least_liquid(self) -> Ratio { @first_to_end().least_liquid() }

pub spec fn Mix.is_plain_water(self) -> Bool {
  @sugar.nanograms.value().top == 0 and @salt.nanograms.value().top == 0
}

// Whether the liquid would still be freezing at this temperature when a table runs out.
pub spec fn Mix.is_past_tables(self, temperature: Celsius) -> Bool {
  @least_liquid().top > 0 and @is_supercooled(@least_liquid(), temperature)
}

// Whether this names the table that ends first and its last row, and the very coldest temperature
// that isn't past it.
pub spec fn Mix.ends_at(self, end: TableEnd) -> Bool {
  end.ingredient == @first_to_end().ingredient
    and end.concentration == @first_to_end().drops.last_row().concentration
    and every temperature: Celsius { (temperature < end.coldest) == @is_past_tables(temperature) }
}

pub fn Solute.liquid_at_end(self) -> Fraction {
  claim result.value() == @least_liquid()

  @nanograms.times(Fraction(100)).over(Fraction(@drops.end().units))
}

// Returns none for plain water, which freezing doesn't concentrate.
pub fn Mix.table_end(self) -> TableEnd? {
  claim (result is none) == @is_plain_water()
  claim if result is some(end) { @ends_at(end) }
  claim every temperature: Celsius {
    (result is some(end) and temperature < end.coldest) == @is_past_tables(temperature)
  }

  is_sugar_first = @salt.liquid_at_end().is_at_most(@sugar.liquid_at_end())
  first = if is_sugar_first { @sugar } else { @salt }
  liquid = first.liquid_at_end()
  proof tables_reach_least_liquid(self)
  if liquid.is_at_most(Fraction(0)) { return none }

  TableEnd {
    ingredient: first.ingredient,
    concentration: first.drops.end(),
    coldest: @freezing_point(liquid),
  }
}

// Returns none if the tables cover the mix all the way down to this temperature.
pub fn Mix.end_passed_at(self, temperature: Celsius) -> TableEnd? {
  claim (result is not none) == @is_past_tables(temperature)
  claim if result is some(end) { @ends_at(end) }

  end = try @table_end()
  if temperature < end.coldest { end } else { none }
}

// The tables cover the least liquid, and nothing less.
pub proof fn tables_reach_least_liquid(mix: Mix) {
  spec least = mix.least_liquid()
  claim (least.top == 0) == mix.is_plain_water()
  claim if least.top > 0 {
    mix.spans(least) and least.is_at_most(whole(mix.water.units))
  }

  claim every liquid: Ratio {
    if mix.spans(liquid) { least.is_at_most(liquid) }
  }

  water = whole(mix.water.units)
  prove every liquid: Ratio {
    if mix.spans(liquid) { least.is_at_most(liquid) }
  } by {
    end_is_least_liquid(mix.sugar, liquid)
    end_is_least_liquid(mix.salt, liquid)
  }

  if least.top > 0 {
    prove least.is_at_most(water)
    end_is_least_liquid(mix.sugar, least)
    end_is_least_liquid(mix.salt, least)
    freezing_stays_past_start(mix.sugar, least, water)
    freezing_stays_past_start(mix.salt, least, water)
  }
}

// As a mix freezes, its tables cover it until the named ingredient passes the named concentration,
// and no longer. The salt is named only if the sugar's table has room to spare.
pub proof fn named_table_ends_first(mix: Mix, end: TableEnd, liquid: Ratio) {
  require mix.ends_at(end), liquid.top > 0, liquid.is_at_most(whole(mix.water.units))

  spec named = if end.ingredient is :sugar { mix.sugar } else { mix.salt }
  spec sugar_end = whole(mix.sugar.drops.last_row().concentration.units)
  claim end.concentration == named.drops.last_row().concentration
  claim mix.spans(liquid) == named.strength(liquid).is_at_most(whole(end.concentration.units))
  claim if end.ingredient is :salt and mix.spans(liquid) {
    not sugar_end.is_at_most(mix.sugar.strength(liquid))
  }

  water = whole(mix.water.units)
  end_is_least_liquid(mix.sugar, liquid)
  end_is_least_liquid(mix.salt, liquid)
  freezing_stays_past_start(mix.sugar, liquid, water)
  freezing_stays_past_start(mix.salt, liquid, water)
}
