// Exact fractions of any size, for showing one force as a multiple of another.
import big { Integer }

pub type Fraction { pub readonly numerator: Integer, pub readonly denominator: Integer }

// Returns a positive number, unless both are zero.
pub fn common_factor(a: Integer, b: Integer) -> Integer {
  a.magnitude.gcd(b.magnitude).to_integer()
}

pub fn divide_exactly(number: Integer, factor: Integer) -> Integer {
  claim result.value() * factor.value() == number.value() and factor.value() != 0

  division = number.div_rem_truncated(factor) else panic("the factor is zero")
  if not division.remainder.is_zero() { panic("the factor doesn't divide the number") }
  division.quotient
}

// Returns `part` divided by `whole`, in lowest terms. `whole` has to be positive.
pub fn Fraction.new(part: Integer, whole: Integer) -> Fraction {
  require not whole.negative and not whole.is_zero()
  claim result.is_ratio(part.value(), whole.value())

  factor = common_factor(part, whole)
  Fraction { numerator: divide_exactly(part, factor), denominator: divide_exactly(whole, factor) }
}

pub spec fn Fraction.is_ratio(self, part: Int, whole: Int) -> Bool {
  @denominator.value() != 0 and @numerator.value() * whole == part * @denominator.value()
}

pub Fraction is Shown {
  fn text(self) -> Text {
    if @denominator.to_int() == 1 { "{@numerator}" } else { "{@numerator}/{@denominator}" }
  }
}

fn of_ints(part: Int, whole: Int) -> Fraction {
  Fraction(Integer.from_int(part), Integer.from_int(whole))
}

expect "{of_ints(6, 4)} {of_ints(6, 3)} {of_ints(1, 8)} {of_ints(0, 7)}" == "3/2 2 1/8 0"

test "a fraction is in lowest terms" (part: u16, whole: u16, scale: u8) {
  if whole == 0 or scale == 0 { return }
  fraction = of_ints(Int(part) * scale, Int(whole) * scale)
  factor = Int(part).gcd(whole)
  expect fraction.numerator.to_int() == part / factor
  expect fraction.denominator.to_int() == whole / factor
}

test "a fraction may be far larger than an Int" {
  two = Integer.from_int(2)
  expect "{Fraction(two.pow(100), two.mul_int(3))}" == "633825300114114700748351602688/3"
}
