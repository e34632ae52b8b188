import big { Integer }

fn meters(part: Int, whole: Int) -> Fraction {
  Fraction(Integer.from_int(part), Integer.from_int(whole))
}

fn bar_widths(walk: Fraction) -> List<Text> {
  draw(walk).svg.text().split_text(" width=\"").list()[1..].map(rest => "{rest.cut('"').0}")
}

test "the bars are to one scale, and the longer one fits" {
  expect bar_widths(meters(3, 1)) == ["90.0", "270.0"]
  expect bar_widths(meters(1, 2)) == ["90.0", "45.0"]
  expect bar_widths(meters(36, 1)) == ["20.0", "720.0"]
}

test "a bar that's too short to see is still a hairline" {
  huge = Integer.from_int(2).pow(each(100, 2000))
  one = Integer.from_int(1)
  expect bar_widths(Fraction(huge, one)) == ["1.0", "720.0"]
  expect bar_widths(Fraction(one, huge)) == ["90.0", "1.0"]
}

test "a tick marks each whole meter" {
  expect draw(meters(7, 2)).svg.text().count(" v ") == 3
  expect draw(meters(9, 1)).svg.text().count(" v ") == 8
}
