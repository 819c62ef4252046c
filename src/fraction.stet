// Exact fractions of any size. With these nothing is rounded before the final answer, so a mix that
// lands exactly on the end of a table can be told from one that's just past it.
import big { Integer }

// A fraction as claims see it. It needn't be in its lowest terms.
pub spec data Ratio { top: Int, bottom: Int } where bottom > 0

pub spec fn whole(n: Int) -> Ratio { Ratio { top: n, bottom: 1 } }

pub spec fn Ratio.plus(self, other: Ratio) -> Ratio {
  Ratio { top: @top * other.bottom + other.top * @bottom, bottom: @bottom * other.bottom }
}

pub spec fn Ratio.minus(self, other: Ratio) -> Ratio {
  Ratio { top: @top * other.bottom - other.top * @bottom, bottom: @bottom * other.bottom }
}

pub spec fn Ratio.times(self, other: Ratio) -> Ratio {
  Ratio { top: @top * other.top, bottom: @bottom * other.bottom }
}

pub spec fn Ratio.over(self, other: Ratio) -> Ratio {
  require other.top > 0

  Ratio { top: @top * other.bottom, bottom: @bottom * other.top }
}

pub spec fn Ratio.is_at_most(self, other: Ratio) -> Bool {
  @top * other.bottom <= other.top * @bottom
}

pub spec fn Ratio.floor(self) -> Int {
  claim result * @bottom <= @top < (result + 1) * @bottom

  @top.floor_div(@bottom)
}

pub type Fraction { top: Integer, bottom: Integer }
  claim @bottom.value() > 0

pub spec fn Fraction.value(self) -> Ratio { Ratio { top: @top.value(), bottom: @bottom.value() } }

pub fn Fraction.new(top: Int, bottom: Int = 1) -> Fraction {
  require bottom > 0
  claim result.value() == Ratio { top, bottom }

  Fraction { top: Integer.from_int(top), bottom: Integer.from_int(bottom) }
}

pub fn Fraction.plus(self, other: Fraction) -> Fraction {
  claim result.value() == @value().plus(other.value())

  Fraction {
    top: @top.mul(other.bottom).add(other.top.mul(@bottom)),
    bottom: @bottom.mul(other.bottom),
  }
}

pub fn Fraction.minus(self, other: Fraction) -> Fraction {
  claim result.value() == @value().minus(other.value())

  Fraction {
    top: @top.mul(other.bottom).sub(other.top.mul(@bottom)),
    bottom: @bottom.mul(other.bottom),
  }
}

pub fn Fraction.times(self, other: Fraction) -> Fraction {
  claim result.value() == @value().times(other.value())

  Fraction { top: @top.mul(other.top), bottom: @bottom.mul(other.bottom) }
}

pub fn Fraction.over(self, other: Fraction) -> Fraction {
  proved require other.value().top > 0
  claim result.value() == @value().over(other.value())

  Fraction { top: @top.mul(other.bottom), bottom: @bottom.mul(other.top) }
}

pub fn Fraction.is_at_most(self, other: Fraction) -> Bool {
  claim result == @value().is_at_most(other.value())

  @top.mul(other.bottom).compare(other.top.mul(@bottom)) <= 0
}

// Rounds down. Returns none if the result doesn't fit in an Int.
pub fn Fraction.floor(self) -> Int? {
  claim if result is some(n) { n == @value().floor() }
  claim (result is not none) == (Int.min_value() <= @value().floor() <= Int.max_value())

  division = @top.div_rem_floor(@bottom) else panic("a fraction's bottom isn't zero")
  division.quotient.to_int()
}

pub proof fn order_is_transitive(a: Ratio, b: Ratio, c: Ratio) {
  require a.is_at_most(b), b.is_at_most(c)
  claim a.is_at_most(c)
}

pub proof fn plus_keeps_order(a: Ratio, b: Ratio, c: Ratio, d: Ratio) {
  require a.is_at_most(b), c.is_at_most(d)
  claim a.plus(c).is_at_most(b.plus(d))
}

pub proof fn times_keeps_order(a: Ratio, b: Ratio, factor: Ratio) {
  require a.is_at_most(b), factor.top >= 0
  claim a.times(factor).is_at_most(b.times(factor))
}

pub proof fn floor_keeps_order(a: Ratio, b: Ratio) {
  require a.is_at_most(b)
  claim a.floor() <= b.floor()

  order_is_transitive(whole(a.floor()), a, b)
}

test "thirds add up to exactly one" {
  one = Fraction(1, 3).plus(Fraction(2, 3))
  expect one.is_at_most(Fraction(1)) and Fraction(1).is_at_most(one)
}

test "a product may outgrow an Int on the way" {
  square = Fraction(Int.max_value()).times(Fraction(Int.max_value()))
  expect square.floor() is none
  expect square.times(Fraction(1, Int.max_value())).floor() == Int.max_value()
}

expect Fraction(7).over(Fraction(1, 3)).floor() == 21
expect Fraction(7, 2).minus(Fraction(2, 3)).floor() == 2
expect Fraction(7, 2).floor() == 3
expect Fraction(-7, 2).floor() == -4
