// What a script can do with the labels on stretches.
import ./catalog { Catalog }
import ./matching
import ./problem { Mistake }
import ./reasons { Reasons }
import ./syntax { Operator }
import ./value { Value }

// Evaluates `value.name`, where the name is a label's or a table's.
pub fn select(catalog: Catalog, value: Value, name: Str) -> Value {
  :stretches(stretches, reasons) = value
    else fail Mistake { message: "`.{name}` needs stretches, but found {value.described()}" }
  if catalog.narrow(stretches, name) is some(narrowed) { return :stretches(narrowed, reasons) }

  catalog.check_label(name)
  holders = stretches.records.filter(id => catalog.cell(id, name) is not none)
  :simple(
    catalog.label(stretches.items, name),
    Reasons.of(holders).union(stretches.reasons()).union(reasons),
  )
}

// Evaluates `left & right matching label`, or the same with `-`.
pub fn apply_matching(
  catalog: Catalog,
  operator: Operator,
  left: Value,
  right: Value,
  label: Str,
) -> Value {
  require operator is :overlay | :minus

  subjects = left.as_stretches()
  cover = right.as_stretches()
  catalog.check_label(label)
  parts = if operator == :overlay {
    matching.overlay(catalog, label, subjects, cover)
  } else {
    matching.subtract(catalog, label, subjects, cover)
  }

  Value.of_stretches(parts).citing(left).citing(right)
}
