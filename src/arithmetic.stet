// What the operators do to simple values. Kinds never mix silently: money isn't added to a number,
// and a text isn't equal or unequal to one.
import unicode
import ./pipeline { Pipeline }
import ./problem { Mistake }
import ./ratio { Ratio, added, exact, integer, inverse, multiplied, opposite, sum_of, sums_agree }
import ./route { Place }
import ./scalar { Scalar, has_size, quantity, read_number, size_of }
import ./syntax { Operator }

pub fn calculate(operator: Operator, left: Scalar, right: Scalar, pipeline: Pipeline) -> Scalar {
  // Nothing is lost or rounded in working with numbers and amounts.
  claim if succeeds and quantity(left) is some(a) and quantity(right) is some(b) {
    match operator {
      :plus => has_size(result, added(exact(a), exact(b)))
      :minus => has_size(result, added(exact(a), opposite(exact(b))))
      :times => has_size(result, multiplied(exact(a), exact(b)))
      :divided_by => has_size(result, multiplied(exact(a), inverse(exact(b))))
      else => true
    }
  }

  // One station minus another is the true distance between them.
  claim if operator == :minus and (left, right) is (:place(to), :place(from)) {
    succeeds and result is :number(distance) and exact(distance) == integer(to - from)
  }

  if (left, right) is (:text(a), :text(b)) { check_texts(operator, a, b) }

  answer: Scalar? = match operator {
    :plus => add(left, right, pipeline)
    :minus => subtract(left, right, pipeline)
    :times => multiply(left, right)
    :divided_by => divide(left, right)
    :equal => compare(left, right).map(order => :truth(order == 0))
    :unequal => compare(left, right).map(order => :truth(order != 0))
    :less => compare(left, right).map(order => :truth(order < 0))
    :at_most => compare(left, right).map(order => :truth(order <= 0))
    :greater => compare(left, right).map(order => :truth(order > 0))
    :at_least => compare(left, right).map(order => :truth(order >= 0))
    :both => if (left, right) is (:truth(a), :truth(b)) { :truth(a and b) } else { none }
    :either => if (left, right) is (:truth(a), :truth(b)) { :truth(a or b) } else { none }
    :overlay | :through => none
  }

  answer else fail mismatch(operator, left.described(), right.described())
}

// Numbers and dates in cells are texts. As texts, 100 would be less than 50, 50 + 25 would be 5025,
// and 3/1/2026 would come after 1/8/2027.
fn check_texts(operator: Operator, left: Str, right: Str) {
  if operator is not :plus | :less | :at_most | :greater | :at_least { return }

  if read_number(left) is some(a) and read_number(right) is some(b) {
    if operator == :plus or a.compare(b) != order_of(left, right) {
      fail Mistake {
        message: "\"{left}\" and \"{right}\" are texts: to calculate with them, use `number(…)`",
      }
    }
  } else if operator != :plus and not are_ordered_by_spelling(left, right) {
    fail Mistake {
      message: "\"{left}\" and \"{right}\" can't be put in order: "
        + "if they're dates, write both like 2027-01-08",
    }
  }
}

fn are_ordered_by_spelling(left: Str, right: Str) -> Bool {
  (is_iso_date(left) and is_iso_date(right)) or (digit_runs(left) < 2 and digit_runs(right) < 2)
}

// Whether it's written like 2027-01-08.
fn is_iso_date(text: Str) -> Bool {
  text.bytes.map(byte => if byte.is_digit() { '0' } else { byte }) == "0000-00-00".bytes
}

fn digit_runs(text: Str) -> Int {
  text.char_list().split_where(c => not unicode.is_digit(c)).count(run => not run.is_empty())
}

pub fn sum(terms: [Scalar], pipeline: Pipeline) -> Scalar {
  claim if succeeds { has_size(result, sum_of(terms.map(term => size_of(term)))) }
  claim if succeeds {
    (result is :money(_)) == terms.any(term => term is :money(_))
  }

  claim if terms.all(term => term is :money(_)) or terms.all(term => term is :number(_)) {
    succeeds
  }

  claim if succeeds { terms.all(term => quantity(term) is not none) }

  var total = Scalar.number(Ratio.whole(0))
  for at, term in terms {
    invariant has_size(total, sum_of(terms[..at].map(done => size_of(done))))
    invariant (total is :money(_)) == terms[..at].any(done => done is :money(_))
    invariant terms[..at].all(done => quantity(done) is not none)
    invariant at > 0 or size_of(total).top == 0

    more = calculate(:plus, total, term, pipeline)
    prove has_size(more, added(sum_of(terms[..at].map(done => size_of(done))), size_of(term))) by {
      if quantity(total) is some(a) and quantity(term) is some(b) and quantity(more) is some(both) {
        sums_agree(a, b, both, sum_of(terms[..at].map(done => size_of(done))), size_of(term))
      }
    }

    total = more
  }

  total
}

pub fn mismatch(operator: Operator, left: Str, right: Str) -> Mistake {
  Mistake { message: "`{operator.symbol}` doesn't work on {left} and {right}" }
}

pub fn negate(value: Scalar) -> Scalar {
  match value {
    :number(number) => :number(number.negated())
    :money(amount) => :money(amount.negated())
    else => fail Mistake { message: "`-` doesn't work on {value.described()}" }
  }
}

fn add(left: Scalar, right: Scalar, pipeline: Pipeline) -> Scalar? {
  match (left.beside(right), right.beside(left)) {
    (:number(a), :number(b)) => :number(a.plus(b))
    (:money(a), :money(b)) => :money(a.plus(b))
    (:text(a), :text(b)) => :text(a + b)
    (:place(place), :number(distance)) => moved(place, distance, pipeline)
    else => none
  }
}

fn subtract(left: Scalar, right: Scalar, pipeline: Pipeline) -> Scalar? {
  match (left.beside(right), right.beside(left)) {
    (:number(a), :number(b)) => :number(a.minus(b))
    (:money(a), :money(b)) => :money(a.minus(b))
    (:place(a), :place(b)) => :number(Ratio.whole(a - b))
    (:place(place), :number(distance)) => moved(place, distance.negated(), pipeline)
    else => none
  }
}

fn moved(place: Place, distance: Ratio, pipeline: Pipeline) -> Scalar {
  if not distance.is_whole() {
    fail Mistake { message: "a distance is in whole units, unlike {distance.written()}" }
  }

  if Ratio.whole(place).plus(distance).to_int() is some(to) and 0 <= to <= pipeline.length() {
    return :place(to)
  }

  fail Mistake { message: "this goes past an end of the line" }
}

fn multiply(left: Scalar, right: Scalar) -> Scalar? {
  match (left, right) {
    (:number(a), :number(b)) => :number(a.times(b))
    (:money(a), :number(b)) | (:number(a), :money(b)) => :money(a.times(b))
    else => none
  }
}

fn divide(left: Scalar, right: Scalar) -> Scalar? {
  by_zero = Mistake { message: "this divides by zero" }
  match (left.beside(right), right.beside(left)) {
    (:number(a), :number(b)) | (:money(a), :money(b)) => :number(a.divided_by(b) else fail by_zero)
    (:money(a), :number(b)) => :money(a.divided_by(b) else fail by_zero)
    else => none
  }
}

// Returns -1, 0 or 1, or none for two different kinds.
fn compare(left: Scalar, right: Scalar) -> Int? {
  match (left.beside(right), right.beside(left)) {
    (:number(a), :number(b)) | (:money(a), :money(b)) => a.compare(b)
    (:text(a), :text(b)) => order_of(a, b)
    (:truth(a), :truth(b)) => order_of(a, b)
    (:place(a), :place(b)) => order_of(a, b)
    else => none
  }
}

fn order_of<T: Ordered>(a: T, b: T) -> Int {
  if a < b { -1 } else if b < a { 1 } else { 0 }
}
