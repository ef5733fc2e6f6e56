// The built-in functions that go through a list, or through stretches one at a time.
import ./arithmetic
import ./catalog { Catalog }
import ./interpreter { Interpreter }
import ./pipeline { Pipeline }
import ./problem { Mistake }
import ./record_set { RecordId, RecordSet, union_of }
import ./scalar { Scalar }
import ./stretches { Stretch, Stretches }
import ./syntax { Operator }
import ./value { Value }

pub fn items_of(collection: Value) -> List<Value> {
  match collection {
    :list(items, _) => items.value
    :stretches(stretches, _) => stretches.items.map(item => Value.of_stretch(item))
    else => fail collection.is_not("stretches or a list")
  }
}

pub fn map(collection: Value, function: Value, interpreter: Interpreter) -> List<Value> {
  items_of(collection).map(item => interpreter.call(function, [item]).because_of(item.records()))
}

pub fn filter(collection: Value, function: Value, interpreter: Interpreter) -> Value {
  if collection is :stretches(stretches, _) {
    var picker = Picker {}
    kept = stretches.items.filter_map(item => {
      verdict = interpreter.call(function, [Value.of_stretch(item)])
      if verdict.as_truth() { picker.pick(item, verdict) } else { none }
    })

    return Value.of_stretches(Stretches.of(kept))
  }

  Value.of_list(items_of(collection).filter_map(item => {
    verdict = interpreter.call(function, [item])
    if verdict.as_truth() { item.citing(verdict) } else { none }
  }))
}

pub fn group(stretches: Stretches, function: Value, interpreter: Interpreter) -> Value {
  var groups = Map<Scalar, List<Stretch>>(), picker = Picker {}
  for item in stretches.items {
    key = interpreter.call(function, [Value.of_stretch(item)])
    groups.get_or_insert(key.as_scalar(), []).push(picker.pick(item, key))
  }

  Value.of_list(groups.map((_, members) => Value.of_stretches(Stretches.of(members))))
}

// Gives each stretch the records behind its own test, so that one owner's row doesn't name
// another's wetlands. Every test may use one figure with thousands of records behind it, such as an
// average, so the stretches share that set: it's all of the last test's, or all but the stretch's
// own.
type Picker { tested: RecordSet = RecordSet(), others: RecordSet = RecordSet() }

fn Picker.pick(edit self, take item: Stretch, verdict: Value) -> Stretch {
  tested = verdict.records()
  if tested.ids == @tested.ids {
    item.reasons.push(@tested)
    return item
  }

  others = tested.filter(id => not item.records.has(id))
  if others.ids != @others.ids { @others = others }
  item.reasons.extend([@others, item.records.filter(id => tested.has(id))])
  @tested = tested
  item
}

// Returns each different value that the records behind the stretches have for a label.
pub fn values(stretches: Stretches, label: Str, catalog: Catalog) -> Value {
  catalog.check_label(label)
  var holders = Map<Scalar, List<RecordId>>()
  for id in stretches.records().ids {
    if catalog.cell(id, label) is some(scalar) { holders.get_or_insert(scalar, []).push(id) }
  }

  found = holders.map((scalar, ids) => Value.simple(scalar, RecordSet.of(ids)))
  Value.of_list(found).because_of(stretches.reasons())
}

pub fn sum(figures: [Value], pipeline: Pipeline) -> Value {
  total = arithmetic.sum(figures.map(figure => figure.as_scalar()), pipeline)
  :simple(total, union_of(figures.map(figure => figure.records())))
}

// Returns the least of the values if `beats` is `<`, and the greatest if it's `>`.
pub fn extreme(candidates: [Value], beats: Operator, pipeline: Pipeline) -> Value {
  [first, ..] = candidates else fail Mistake { message: "an empty list has no least or greatest" }
  var best = first.as_scalar()
  for candidate in candidates {
    scalar = candidate.as_scalar()
    if arithmetic.calculate(beats, scalar, best, pipeline) == :truth(true) { best = scalar }
  }

  Value.of(best)
}
