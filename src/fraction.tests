fn of_ints(part: Int, whole: Int) -> Fraction {
  Fraction(Integer.from_int(part), Integer.from_int(whole))
}

expect "{of_ints(6, 4)} {of_ints(6, 3)} {of_ints(1, 8)} {of_ints(0, 7)}" == "3/2 2 1/8 0"

test "a fraction is in lowest terms" (part: u16, whole: u16, scale: u8) {
  if whole == 0 or scale == 0 { return }
  fraction = of_ints(Int(part) * scale, Int(whole) * scale)
  factor = Int(part).gcd(whole)
  expect fraction.numerator.to_int() == part / factor
  expect fraction.denominator.to_int() == whole / factor
}

test "a fraction may be far larger than an Int" {
  two = Integer.from_int(2)
  expect "{Fraction(two.pow(100), two.mul_int(3))}" == "633825300114114700748351602688/3"
}
