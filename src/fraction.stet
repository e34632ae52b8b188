// Exact fractions of any size, for showing one force as a multiple of another.
import big { Integer }

pub type Fraction { pub readonly numerator: Integer, pub readonly denominator: Integer }

pub spec fn divides(factor: Int, number: Int) -> Bool {
  if factor == 0 { number == 0 } else { number % factor == 0 }
}

// Returns the greatest common factor, which is positive unless both are zero. This is Euclid's
// algorithm, in place of the library's `gcd`, whose result isn't proved.
pub fn common_factor(take a: Integer, b: Integer) -> Integer {
  claim result.value() >= 0
  claim divides(result.value(), (old a).value()) and divides(result.value(), b.value())

  var larger = b.magnitude, smaller = a.magnitude
  while larger.div_rem(smaller) is some(division) {
    decreases smaller.value()
    invariant every factor: Factor {
      if divides(factor.value, larger.value()) and divides(factor.value, smaller.value()) {
        divides(factor.value, (old a).value()) and divides(factor.value, b.value())
      }
    }

    larger = replace(edit smaller, division.remainder)
  }

  larger.to_integer()
}

spec data Factor { value: Int }

pub fn divide_exactly(number: Integer, factor: Integer) -> Integer {
  proved require factor.value() > 0 and divides(factor.value(), number.value())
  claim never panics except ["deep recursion"]
  claim result.value() * factor.value() == number.value()

  division = number.div_rem_truncated(factor) else panic("the factor is zero")
  if not division.remainder.is_zero() { panic("the factor doesn't divide the number") }
  division.quotient
}

// Returns `part` divided by `whole`, in lowest terms. `whole` has to be positive.
pub fn Fraction.new(part: Integer, whole: Integer) -> Fraction {
  require not whole.negative and not whole.is_zero()
  claim result.is_ratio(part.value(), whole.value())

  factor = common_factor(part, whole)
  Fraction { numerator: divide_exactly(part, factor), denominator: divide_exactly(whole, factor) }
}

pub spec fn Fraction.is_ratio(self, part: Int, whole: Int) -> Bool {
  @denominator.value() != 0 and @numerator.value() * whole == part * @denominator.value()
}

pub Fraction is Shown {
  fn text(self) -> Text {
    if @denominator.to_int() == 1 { "{@numerator}" } else { "{@numerator}/{@denominator}" }
  }
}
