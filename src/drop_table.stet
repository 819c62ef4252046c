// A user's table of freezing point drop by concentration, read along straight lines between its
// rows. Fractions here count millionths, which are the units of both columns.
must not panic

import ./fraction { Fraction, Ratio, whole }

part proofs/drop_table

pub type SixPlaces = Decimal(6)

// usage.stet words the refusal of a factor that isn't one of these, and has to change if this does.
pub type Millionths = SixPlaces where it >= 0

pub fn without_trailing_zeros(number: Millionths) -> Text { number.text().without_trailing_zeros() }

// The concentration is in grams per 100 g of water, and the drop is in degrees Celsius.
pub data Row { concentration: Millionths, drop: Millionths }

pub type DropTable { pub readonly rows: List<Row> }
  claim is_usable(@rows)

pub spec fn is_usable(rows: [Row]) -> Bool {
  rows.size >= 2 and (rows[0].concentration > 0 or rows[0].drop == 0) and every i in 1..rows.size {
    rows[i - 1].concentration < rows[i].concentration and rows[i - 1].drop <= rows[i].drop
  }
}

pub type Flaw =
  | drop_at_zero(Millionths)
  | too_few_rows
  | out_of_order(before: Row, after: Row)
  | drop_falls(before: Row, after: Row)

pub fn DropTable.new(rows: [Row]) -> DropTable {
  claim succeeds == is_usable(rows)
  claim if succeeds { result.rows == rows }

  if rows.first_where(row => row.concentration == 0 and row.drop > 0) is some(row) {
    fail Flaw.drop_at_zero(row.drop)
  }

  if rows.size < 2 { fail Flaw.too_few_rows }
  for i in 1..rows.size {
    before = rows[i - 1]
    after = rows[i]
    if after.concentration <= before.concentration { fail Flaw.out_of_order(before, after) }
    if after.drop < before.drop { fail Flaw.drop_falls(before, after) }
  }

  DropTable { rows }
}

pub fn DropTable.start(self) -> Millionths { @rows[0].concentration }

pub fn DropTable.end(self) -> Millionths { @rows[@rows.size - 1].concentration }

pub fn DropTable.last_drop(self) -> Millionths { @rows[@rows.size - 1].drop }

pub spec fn DropTable.last_row(self) -> Row {
  claim result.concentration > 0

  @rows[@rows.size - 1]
}

pub spec fn DropTable.spans(self, concentration: Ratio) -> Bool {
  is_between(@rows[0], @last_row(), concentration)
}

pub spec fn is_between(low: Row, high: Row, concentration: Ratio) -> Bool {
  whole(low.concentration.units).is_at_most(concentration)
    and concentration.is_at_most(whole(high.concentration.units))
}

// The index of the row that ends the stretch that this concentration is in.
pub spec fn DropTable.stretch(self, concentration: Ratio) -> Int {
  claim 1 <= result < @rows.size
  claim if @spans(concentration) { is_between(@rows[result - 1], @rows[result], concentration) }

  next = @rows.find_where(row => row.concentration.units > concentration.floor())
  max(next else (@rows.size - 1), 1)
}

pub spec fn slope(low: Row, high: Row) -> Ratio {
  require low.concentration < high.concentration

  Ratio {
    top: high.drop.units - low.drop.units,
    bottom: high.concentration.units - low.concentration.units,
  }
}

// The drop on the straight line through two rows.
pub spec fn on_line(low: Row, high: Row, concentration: Ratio) -> Ratio {
  require low.concentration < high.concentration

  past_low = concentration.plus(whole(-low.concentration.units))
  past_low.times(slope(low, high)).plus(whole(low.drop.units))
}

pub spec fn DropTable.reading(self, concentration: Ratio) -> Ratio {
  opaque
  at = @stretch(concentration)
  on_line(@rows[at - 1], @rows[at], concentration)
}

pub fn DropTable.covers(self, concentration: Fraction) -> Bool {
  claim result == @spans(concentration.value())

  Fraction(@start().units).is_at_most(concentration)
    and concentration.is_at_most(Fraction(@end().units))
}

pub fn DropTable.drop_at(self, concentration: Fraction) -> Fraction {
  // No caller can read past either end of the table.
  proved require @spans(concentration.value())
  claim result.value() == @reading(concentration.value())

  // Rows are whole millionths, so rounding down doesn't change which of them have been reached.
  rounded = concentration.floor() else panic("a concentration inside the table fits in an Int")
  rows_reached = @rows.partition_point(row => row.concentration.units <= rounded)
  at = min(rows_reached, @rows.size - 1)  // The last row belongs to the last stretch.
  proof rows_rise(@rows)
  prove at == @stretch(concentration.value())
  low = @rows[at - 1]
  high = @rows[at]
  rate = Fraction((high.drop - low.drop).units, (high.concentration - low.concentration).units)
  concentration.plus(Fraction(-low.concentration.units)).times(rate).plus(Fraction(low.drop.units))
}

// A table gives the user's own drop at each of its rows.
pub proof fn reads_own_rows(drops: DropTable, at: Int) {
  require 0 <= at < drops.rows.size

  spec drop = drops.reading(whole(drops.rows[at].concentration.units))
  claim drop.top == drops.rows[at].drop.units * drop.bottom

  rows_rise(drops.rows)
}

// A table gives no drop that's less than its first row's, or more than its last's.
pub proof fn reads_within_own_drops(drops: DropTable, concentration: Ratio) {
  require drops.spans(concentration)

  spec drop = drops.reading(concentration)
  claim whole(drops.rows[0].drop.units).is_at_most(drop)
  claim drop.is_at_most(whole(drops.last_row().drop.units))

  rows = drops.rows
  at = drops.stretch(concentration)
  rows_rise(rows)
  line_stays_between(rows[at - 1], rows[at], concentration)

  // The drop is between those of its stretch's rows. The lower is no less than the first row's,
  fraction.order_is_transitive(whole(rows[0].drop.units), whole(rows[at - 1].drop.units), drop)

  // and the higher is no more than the last row's.
  fraction.order_is_transitive(drop, whole(rows[at].drop.units), whole(drops.last_row().drop.units))
}

// A stronger solution never has a smaller drop.
pub proof fn stronger_drops_more(drops: DropTable, weak: Ratio, strong: Ratio) {
  require drops.spans(weak), drops.spans(strong), weak.is_at_most(strong)
  claim drops.reading(weak).is_at_most(drops.reading(strong))

  rows = drops.rows
  i = drops.stretch(weak)
  j = drops.stretch(strong)
  rows_rise(rows)
  fraction.floor_keeps_order(weak, strong)
  prove i <= j
  if i == j {
    line_rises(rows[i - 1], rows[i], weak, strong)
  } else {
    line_stays_between(rows[i - 1], rows[i], weak)
    line_stays_between(rows[j - 1], rows[j], strong)
    fraction.order_is_transitive(
      drops.reading(weak),
      whole(rows[j - 1].drop.units),
      drops.reading(strong),
    )
  }
}
