// Exact fractions of any size, for showing one force as a multiple of another.
import big { Integer }

pub type Fraction { pub readonly numerator: Integer, pub readonly denominator: Integer }

// Returns a positive number, unless both are zero.
pub fn common_factor(a: Integer, b: Integer) -> Integer {
  a.magnitude.gcd(b.magnitude).to_integer()
}

pub fn divide_exactly(number: Integer, factor: Integer) -> Integer {
  claim result.value() * factor.value() == number.value() and factor.value() != 0

  division = number.div_rem_truncated(factor) else panic("the factor is zero")
  if not division.remainder.is_zero() { panic("the factor doesn't divide the number") }
  division.quotient
}

// Returns `part` divided by `whole`, in lowest terms. `whole` has to be positive.
pub fn Fraction.new(part: Integer, whole: Integer) -> Fraction {
  require not whole.negative and not whole.is_zero()
  claim result.is_ratio(part.value(), whole.value())

  factor = common_factor(part, whole)
  Fraction { numerator: divide_exactly(part, factor), denominator: divide_exactly(whole, factor) }
}

pub spec fn Fraction.is_ratio(self, part: Int, whole: Int) -> Bool {
  @denominator.value() != 0 and @numerator.value() * whole == part * @denominator.value()
}

pub Fraction is Shown {
  fn text(self) -> Text {
    if @denominator.to_int() == 1 { "{@numerator}" } else { "{@numerator}/{@denominator}" }
  }
}
