fn row(concentration: Millionths, drop: Millionths) -> Row { Row { concentration, drop } }

fn bent() -> DropTable { DropTable([row(10, 1), row(20, 2), row(30, 5), row(40, 5)]) }

// Returns none outside the table.
fn look_up(concentration: Millionths) -> Millionths? {
  drops = bent()
  exact = Fraction(concentration.units)
  if not drops.covers(exact) { return none }
  Millionths.units(try drops.drop_at(exact).floor())
}

test "a table gives its own rows" {
  for given in bent().rows { expect look_up(given.concentration) == given.drop }
}

test "between rows the drop follows a straight line" {
  expect look_up(15) == 1.5
  expect look_up(21) == 2.3
  expect look_up(35) == 5
}

test "a table covers nothing past its ends" {
  expect look_up(9.999999) is none
  expect look_up(40.000001) is none
}

test "a table needs two rows or more, in rising order" {
  expect DropTable([]) fails :too_few_rows
  expect DropTable([row(0, 0)]) fails :too_few_rows
  expect DropTable([row(2, 1), row(1, 1)]) fails :out_of_order(_, _)
  expect DropTable([row(1, 1), row(1, 2)]) fails :out_of_order(_, _)
  expect DropTable([row(0, 0), row(1, 2), row(2, 1)]) fails :drop_falls(_, _)
}

test "only a row above concentration 0 may have a drop" {
  expect DropTable([row(0, 0.000001), row(1, 1)]) fails :drop_at_zero(0.000001)
  expect DropTable([row(0.000001, 5), row(1, 6)]).rows.size == 2

  // It's named wherever it stands, and whatever else is wrong.
  expect DropTable([row(0, 5), row(1, 1)]) fails :drop_at_zero(5)
  expect DropTable([row(0, 0), row(0, 5), row(1, 6)]) fails :drop_at_zero(5)
}
