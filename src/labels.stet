// What a script can do with the labels on stretches.
import ./catalog { Catalog }
import ./problem { Mistake }
import ./record_set { RecordSet }
import ./scalar { Scalar }
import ./stretches { Stretch, Stretches }
import ./syntax { Operator }
import ./value { Value }

// Evaluates `value.name`, where the name is a label's or a table's.
pub fn select(catalog: Catalog, value: Value, name: Str) -> Value {
  :stretches(stretches, reasons) = value
    else fail Mistake { message: "`.{name}` needs stretches, but found {value.described()}" }
  if name is "from" | "to" {
    fail Mistake {
      message: "`{name}` isn't a label: use `start(…)` or `end(…)` for a stretch's ends",
    }
  }

  if catalog.narrow(stretches.items, name) is some(narrowed) {
    return Value.of_stretches(narrowed).because_of(reasons)
  }

  holders = stretches.records().ids.filter(id => catalog.cell(id, name) is not none)
  :simple(
    catalog.label(stretches.items, name),
    RecordSet.of(holders).union(stretches.reasons()).union(reasons),
  )
}

// Evaluates `left & right matching label`, or the same with `-`. Each stretch on the left meets
// only those on the right that have the same label, so an agreement counts only on its signer's
// land.
pub fn apply_matching(
  catalog: Catalog,
  operator: Operator,
  left: Value,
  right: Value,
  label: Str,
) -> Value {
  require operator is :overlay | :minus

  subjects = left.as_stretches()
  covers = group(right.as_stretches().touching(subjects), item => catalog.label([item], label))
  nothing = Stretches.of([])
  var parts = List<Stretch>()
  for key, subject in group(subjects, item => catalog.label([item], label)) {
    cover = covers.get(key) else nothing
    parts.extend(
      (if operator == :overlay { subject.overlay(cover) } else { subject.subtract(cover) }).items
    )
  }

  Value.of_stretches(Stretches.of(parts)).citing(left).citing(right)
}

// The groups are in the order in which they first appear along the line.
pub fn group<E>(
  stretches: Stretches,
  key_of: fn(Stretch) -> Scalar fails E,
) -> Map<Scalar, Stretches> {
  var lists = Map<Scalar, List<Stretch>>()
  for item in stretches.items { lists.get_or_insert(key_of(item), []).push(item) }

  var groups = Map<Scalar, Stretches>()
  for key, items in lists { groups[key] = Stretches.of(items) }
  groups
}
