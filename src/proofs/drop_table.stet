part of drop_table

pub proof fn rows_rise(rows: [Row]) {
  require is_usable(rows)
  claim every j in 0..rows.size {
    every i in 0..j {
      rows[i].concentration < rows[j].concentration and rows[i].drop <= rows[j].drop
    }
  }
}

proof fn line_rises(low: Row, high: Row, weak: Ratio, strong: Ratio) {
  require low.concentration < high.concentration, low.drop <= high.drop, weak.is_at_most(strong)
  claim on_line(low, high, weak).is_at_most(on_line(low, high, strong))

  start = whole(-low.concentration.units)
  rate = slope(low, high)
  fraction.times_keeps_order(weak.plus(start), strong.plus(start), rate)
}

proof fn line_stays_between(low: Row, high: Row, concentration: Ratio) {
  require low.concentration < high.concentration, low.drop <= high.drop
  require is_between(low, high, concentration)
  claim whole(low.drop.units).is_at_most(on_line(low, high, concentration))
  claim on_line(low, high, concentration).is_at_most(whole(high.drop.units))
}
