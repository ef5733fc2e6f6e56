// Reads the labels on stretches, from the cells of the records behind them.
import ./catalog { Catalog, entry, has_cell }
import ./problem { Mistake }
import ./reasons { Reasons }
import ./record_set { RecordId, RecordSet }
import ./scalar { Scalar }
import ./stretches { Stretch, Stretches }
import ./tables { to_name }
import ./value { Value }

// Evaluates `stretches.label`, which has behind it the records that it was read from.
pub fn read(catalog: Catalog, stretches: Stretches, label: Str) -> Value {
  check_name(catalog, label)
  holders = stretches.records.filter(id => catalog.cell(id, label) is not none)
  :simple(value_of(catalog, stretches.items, label), Reasons.of(holders).union(stretches.reasons()))
}

// Refuses a name that no record could have a value for, as it's most likely misspelled.
pub fn check_name(catalog: Catalog, label: Str) {
  if label is "from" | "to" {
    fail Mistake {
      message: "`{label}` isn't a label: use `start(…)` or `end(…)` for a stretch's ends",
    }
  }

  if catalog.has_column(label) { return }
  hint = if catalog.has_column(to_name(label)) { ". Write it as `{to_name(label)}`" } else { "" }
  fail Mistake { message: "no table has a label named `{label}`{hint}" }
}

// Whether some record behind the stretch has this value for the label, and so does every other one
// whose table has that column.
pub spec fn is_labeled(catalog: Catalog, item: Stretch, label: Str, value: Scalar) -> Bool {
  item.records.ids.any(id => entry(catalog, id, label) == value)
    and item.records.ids.all(
      id => not has_cell(catalog, id, label) or entry(catalog, id, label) == value
    )
}

pub spec fn all_are_labeled(catalog: Catalog, label: Str, items: [Stretch]) -> Bool {
  every item in items {
    any value: Scalar { is_labeled(catalog, item, label, value) }
  }
}

// Returns the one value that all of these stretches have for a label. It never picks between
// records that disagree, or fills in a blank, since that could pay the wrong rate or the wrong
// person.
pub fn value_of(catalog: Catalog, items: [Stretch], label: Str) -> Scalar {
  claim if succeeds { items.all(item => is_labeled(catalog, item, label, result)) }
  claim if fails and not items.is_empty() {
    every value: Scalar {
      not items.all(item => is_labeled(catalog, item, label, value))
    }
  }

  for item in items {
    if item.records.ids.any(id => catalog.is_blank(id, label)) {
      blanks = item.records.filter(id => catalog.is_blank(id, label))
      fail Mistake { message: "there's no `{label}` in {catalog.cite(blanks)}" }
    }
  }

  var found: (RecordId, Scalar)? = none
  for at, item in items {
    invariant (found is none) == (at == 0)
    invariant if found is some((_, agreed)) {
      items[..at].all(done => is_labeled(catalog, done, label, agreed))
    }

    ids = item.records.ids
    if ids.all(id => catalog.cell(id, label) is none) {
      holder = if ids.is_empty() { "a stretch with no record" } else { catalog.cite(item.records) }
      fail Mistake { message: "there's no `{label}` in {holder}" }
    }

    spec before = found
    for next, id in ids {
      invariant before is none or found == before
      invariant if found is some((_, agreed)) {
        ids[..next].all(
          done => entry(catalog, done, label) is none or entry(catalog, done, label) == agreed
        ) and (before is not none or ids[..next].any(done => entry(catalog, done, label) == agreed))
      } else {
        ids[..next].all(done => entry(catalog, done, label) is none)
      }

      value = catalog.cell(id, label) else continue
      if found is some((first, first_value)) {
        if value != first_value { fail disagreement(catalog, label, first, id) }
      } else {
        found = (id, value)
      }
    }
  }

  (_, value) = found
    else fail Mistake { message: "there are no stretches here to read `{label}` from" }
  value
}

// Refuses a stretch that has no single value for the label.
pub fn check_labeled(catalog: Catalog, stretches: Stretches, label: Str) {
  claim succeeds == all_are_labeled(catalog, label, stretches.items)

  if stretches.is_known_to_fill(catalog, label) {
    prove every item in stretches.items {
      entry(catalog, item.records.ids[0], label) is some(value)
        and is_labeled(catalog, item, label, value)
    }

    return
  }

  for item in stretches.items { _ = value_of(catalog, [item], label) }
}

fn disagreement(catalog: Catalog, label: Str, one: RecordId, other: RecordId) -> Mistake {
  sides = [one, other].map(id => {
    value = catalog.cell(id, label) else panic("both records have the label")
    "{value.described()} in {catalog.cite(RecordSet.of([id]))}"
  })

  var message = "`{label}` is {sides[0]}, but {sides[1]}"
  if catalog.table_of(one).name != catalog.table_of(other).name {
    message.add(". Say which table you mean, as in `{catalog.table_of(one).name}.{label}`")
  }

  Mistake { message }
}
