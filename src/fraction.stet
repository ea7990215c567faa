// An exact fraction, for a sum that has to be judged rightly even when it's just at its limit.
import big { Integer }

pub type Fraction { top: Integer, bottom: Integer }

pub fn Fraction.new(top: i128, bottom: Int = 1) -> Fraction {
  require bottom > 0

  Fraction { top: Integer.from_i128(top), bottom: Integer.from_int(bottom) }
}

pub fn Fraction.add(edit self, other: Fraction) {
  @top = @top.mul(other.bottom).add(other.top.mul(@bottom))
  @bottom = @bottom.mul(other.bottom)
}

pub fn Fraction.is_zero(self) -> Bool { @top.is_zero() }

pub fn Fraction.exceeds(self, other: Fraction) -> Bool {
  @top.mul(other.bottom).compare(other.top.mul(@bottom)) > 0
}

test "a tenth and two tenths don't exceed three tenths" {
  var sum = Fraction(1, 10)
  sum.add(Fraction(2, 10))
  expect not sum.exceeds(Fraction(3, 10)) and sum.exceeds(Fraction(299, 1_000))
}
