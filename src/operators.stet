// What the operators do to values of every kind.
import ./arithmetic
import ./catalog { Catalog }
import ./labels
import ./matching
import ./pipeline { Pipeline }
import ./syntax { Operator }
import ./value { Value }
import ./wholes

pub fn apply(operator: Operator, left: Value, right: Value, pipeline: Pipeline) -> Value {
  work_out(operator, left, right, pipeline).citing(left).citing(right)
}

fn work_out(operator: Operator, left: Value, right: Value, pipeline: Pipeline) -> Value {
  match (operator, left, right) {
    (:through, :simple(:place(from), _), :simple(:place(to), _)) =>
      Value.of_span(pipeline.span(from, to))
    (_, :simple(a, _), :simple(b, _)) => Value.of(arithmetic.calculate(operator, a, b, pipeline))
    (:plus, :stretches(a, _), :stretches(b, _)) => Value.of_stretches(wholes.add(a, b))
    (:minus, :stretches(a, _), :stretches(b, _)) => Value.of_stretches(a.subtract(b))
    (:overlay, :stretches(a, _), :stretches(b, _)) => Value.of_stretches(a.overlay(b))
    else => fail arithmetic.mismatch(operator, left.described(), right.described())
  }
}

// Evaluates `left & right matching label`, or the same with `-`.
pub fn apply_matching(
  catalog: Catalog,
  operator: Operator,
  left: Value,
  right: Value,
  label: Str,
) -> Value {
  require operator is :overlay | :minus

  subjects = left.as_stretches()
  cover = right.as_stretches()
  labels.check_name(catalog, label)
  parts = if operator == :overlay {
    matching.overlay(catalog, label, subjects, cover)
  } else {
    matching.subtract(catalog, label, subjects, cover)
  }

  Value.of_stretches(parts).citing(left).citing(right)
}

pub fn negate(value: Value) -> Value {
  :simple(scalar, records) = value else fail value.is_not("a number or an amount")
  :simple(arithmetic.negate(scalar), records)
}

pub fn deny(value: Value) -> Value { Value.of(:truth(not value.as_truth())).citing(value) }
