// Exact fractions of any size. Shares and rates are never rounded unless a script asks.
import big { Integer }

// Always in lowest terms, with a positive denominator, so equal numbers are equal values.
pub type Ratio { numerator: Integer, denominator: Integer }
  claim @denominator.value() > 0

// Fractions as they're taught, with no reducing and no limit on size. The claims are in their
// terms.
pub spec data Fraction { top: Int, bottom: Int }

pub spec fn integer(n: Int) -> Fraction { Fraction { top: n, bottom: 1 } }

pub spec fn added(a: Fraction, b: Fraction) -> Fraction {
  Fraction { top: a.top * b.bottom + b.top * a.bottom, bottom: a.bottom * b.bottom }
}

pub spec fn multiplied(a: Fraction, b: Fraction) -> Fraction {
  Fraction { top: a.top * b.top, bottom: a.bottom * b.bottom }
}

pub spec fn sum_of(terms: [Fraction]) -> Fraction {
  last = terms.last() else return integer(0)
  added(sum_of(terms[..terms.size - 1]), last)
}

pub spec fn opposite(a: Fraction) -> Fraction { Fraction { top: -a.top, bottom: a.bottom } }

pub spec fn inverse(a: Fraction) -> Fraction { Fraction { top: a.bottom, bottom: a.top } }

pub spec fn exact(ratio: Ratio) -> Fraction {
  Fraction { top: ratio.numerator.value(), bottom: ratio.denominator.value() }
}

pub spec fn is_exactly(ratio: Ratio, value: Fraction) -> Bool {
  value.bottom != 0 and exact(ratio).top * value.bottom == value.top * exact(ratio).bottom
}

pub fn Ratio.whole(n: Int) -> Ratio {
  claim exact(result) == integer(n)

  Ratio { numerator: Integer.from_int(n), denominator: Integer.from_int(1) }
}

pub fn Ratio.hundredth() -> Ratio { reduced(Integer.from_int(1), Integer.from_int(100)) }

fn reduced(numerator: Integer, denominator: Integer) -> Ratio {
  require not denominator.is_zero()
  claim is_exactly(result, Fraction { top: numerator.value(), bottom: denominator.value() })

  common = Integer.from_sign_and_magnitude(
    denominator.negative,
    numerator.magnitude.gcd(denominator.magnitude),
  )
  Ratio {
    numerator: without_factor(numerator, common),
    denominator: without_factor(denominator, common),
  }
}

// The library's gcd isn't proved, so this checks that nothing is left over.
fn without_factor(number: Integer, factor: Integer) -> Integer {
  claim result.value() * factor.value() == number.value()

  division = number.div_rem_truncated(factor) else panic("a denominator is never zero")
  if not division.remainder.is_zero() { panic("a common divisor leaves no remainder") }
  division.quotient
}

fn quotient(dividend: Integer, divisor: Integer, rounding: Round) -> Integer {
  dividend.div_rounded(divisor, rounding) else panic("a denominator is never zero")
}

fn power_of_ten(exponent: Size) -> Integer { Integer.from_int(10).pow(exponent) }

// Reads digits with an optional fraction, such as 12 or 12.50.
pub fn Ratio.read(text: Str) -> Ratio? {
  (whole, fraction) = text.cut('.')
  if whole.is_empty() or fraction == "" { return none }

  decimals = fraction else ""
  digits = whole + decimals
  if not digits.bytes.all(byte => byte.is_digit()) { return none }
  reduced(try Integer.parse_decimal(digits, digits.size), power_of_ten(decimals.size))
}

pub fn Ratio.negated(self) -> Ratio {
  claim exact(result) == opposite(exact(self))

  Ratio { ..self, numerator: @numerator.neg() }
}

pub fn Ratio.plus(self, other: Ratio) -> Ratio {
  claim is_exactly(result, added(exact(self), exact(other)))

  reduced(
    @numerator.mul(other.denominator).add(other.numerator.mul(@denominator)),
    @denominator.mul(other.denominator),
  )
}

// Reducing along the way doesn't change a sum.
pub proof fn sums_agree(a: Ratio, b: Ratio, sum: Ratio, x: Fraction, y: Fraction) {
  require is_exactly(a, x), is_exactly(b, y), is_exactly(sum, added(exact(a), exact(b)))
  claim is_exactly(sum, added(x, y))
}

pub fn Ratio.minus(self, other: Ratio) -> Ratio {
  claim is_exactly(result, added(exact(self), opposite(exact(other))))

  @plus(other.negated())
}

pub fn Ratio.times(self, other: Ratio) -> Ratio {
  claim is_exactly(result, multiplied(exact(self), exact(other)))

  reduced(@numerator.mul(other.numerator), @denominator.mul(other.denominator))
}

// Returns none if `other` is zero.
pub fn Ratio.divided_by(self, other: Ratio) -> Ratio? {
  claim (result is none) == (exact(other).top == 0)
  claim if result is some(answer) {
    is_exactly(answer, multiplied(exact(self), inverse(exact(other))))
  }

  if other.sign() == 0 { return none }
  reduced(@numerator.mul(other.denominator), @denominator.mul(other.numerator))
}

pub fn Ratio.sign(self) -> Int { @numerator.sign() }

// Returns -1, 0 or 1, as this is less than `other`, equal to it or greater.
pub fn Ratio.compare(self, other: Ratio) -> Int { @minus(other).sign() }

pub fn Ratio.is_whole(self) -> Bool { @denominator.to_int() == 1 }

// Returns none if this isn't whole, or doesn't fit.
pub fn Ratio.to_int(self) -> Int? {
  if @is_whole() { @numerator.to_int() } else { none }
}

// Rounds to a multiple of `step`. Returns none unless the step is positive.
pub fn Ratio.rounded(self, step: Ratio, rounding: Round) -> Ratio? {
  if step.sign() <= 0 { return none }

  steps = try @divided_by(step)
  count = quotient(steps.numerator, steps.denominator, rounding)
  reduced(count.mul(step.numerator), step.denominator)
}

// Writes the exact value: as a decimal if it has one, and otherwise as a fraction such as 1/3.
// `symbol` goes between the sign and the digits.
pub fn Ratio.written(self, symbol: Str = "", min_places: Size = 0) -> Text {
  lead = if @numerator.negative { "-{symbol}" } else { "{symbol}" }

  // A denominator of n bits has fewer than n factors of 2 or 5, so n places are enough if any are.
  places = max(@denominator.magnitude.bit_length(), min_places)
  scaled = reduced(@numerator.abs().mul(power_of_ten(places)), @denominator)
  if not scaled.is_whole() {
    return "{lead}{@numerator.abs().decimal().with_commas()}/{@denominator.decimal().with_commas()}"
  }

  digits = scaled.numerator.decimal().pad_start(places + 1, '0')
  point = digits.size - places
  var end = digits.size
  while end > point + min_places and digits[end - 1] == '0' { end -= 1 }

  whole = digits[..point].with_commas()
  if end == point { "{lead}{whole}" } else { "{lead}{whole}.{digits[point..end]}" }
}
