// What the operators do to values of every kind.
import ./arithmetic
import ./syntax { Operator }
import ./value { Value }

pub fn apply(operator: Operator, left: Value, right: Value) -> Value {
  match (left, right) {
    (:simple(a), :simple(b)) => :simple(arithmetic.calculate(operator, a, b))
    else => fail arithmetic.mismatch(operator, left.described(), right.described())
  }
}

pub fn negate(value: Value) -> Value {
  :simple(scalar) = value else fail value.is_not("a number or an amount")
  :simple(arithmetic.negate(scalar))
}
