fn number(text: Str) -> Ratio {
  Ratio.read(text) else panic("the test's number is well formed")
}

fn fraction(numerator: Int, denominator: Int) -> Ratio {
  Ratio.whole(numerator).divided_by(Ratio.whole(denominator)) else panic("it isn't zero")
}

type Top = Int where -1000 <= it <= 1000
type Bottom = Int where 1 <= it <= 1000

test "arithmetic follows the rules for fractions" (a: Top, b: Bottom, c: Top, d: Bottom) {
  x = fraction(a, b)
  y = fraction(c, d)
  expect x.plus(y) == fraction(a * d + c * b, b * d)
  expect x.minus(y) == fraction(a * d - c * b, b * d)
  expect x.times(y) == fraction(a * c, b * d)
  expect x.compare(y) == (a * d - c * b).sign()
  if c == 0 {
    expect x.divided_by(y) is none
  } else {
    expect x.divided_by(y) == fraction(a * d, b * c)
  }
}

test "decimals are exact, at any size" {
  expect number("0.1").plus(number("0.2")) == number("0.30")
  expect number("9223372036854775807").plus(number("1")).written() == "9,223,372,036,854,775,808"
  expect Ratio.read(each("", ".5", "5.", "1.2.3", "-1", "+1", "1e3", "1,000")) is none
}

test "a number is written exactly" {
  expect number("0").written() == "0"
  expect number("1200").written() == "1,200"
  expect fraction(1, 1024).written() == "0.0009765625"
  expect fraction(1000, -3).written() == "-1,000/3"
  expect fraction(-2501, 2).written("$", 2) == "-$1,250.50"
  expect number("0.125").written("$", 2) == "$0.125"
}

test "rounding goes to a multiple of the step" {
  expect number("1.005").rounded(number("0.01"), :half_up) == number("1.01")
  expect fraction(-5, 2).rounded(number("1"), :half_up) == Ratio.whole(-3)
  expect number("17").rounded(number("16.5"), :ceiling) == number("33")
  expect number("17").rounded(number("0"), :floor) is none
}
