// The built-in functions that go through a list, or through stretches one whole at a time.
import ./arithmetic
import ./catalog { Catalog }
import ./interpreter { Interpreter }
import ./labels
import ./pipeline { Pipeline }
import ./problem { Mistake }
import ./reasons { Reasons }
import ./record_set { RecordId, RecordSet }
import ./scalar { Scalar }
import ./stretches { Stretch, Stretches }
import ./syntax { Operator }
import ./value { Value }
import ./wholes

pub fn items_of(collection: Value) -> List<Value> {
  match collection {
    :list(items, _) => items.value
    :stretches(stretches, _) => wholes_of(stretches)
    else => fail collection.is_not("stretches or a list")
  }
}

fn wholes_of(stretches: Stretches) -> List<Value> {
  var found = List<Value>()
  for parts in take wholes.split(stretches.items) {
    found.push(Value.of_stretches(Stretches.of(parts)))
  }

  found
}

pub fn map(collection: Value, function: Value, interpreter: Interpreter) -> List<Value> {
  items = items_of(collection)
  var answers = List<Value>()
  for at, answer in interpreter.call_each(function, items) {
    answers.push(answer.because_of(items[at].records()))
  }

  answers
}

pub fn filter(collection: Value, function: Value, interpreter: Interpreter) -> Value {
  items = items_of(collection)
  verdicts = verdicts_on(items, function, interpreter)
  :stretches(stretches, _) = collection else {
    var kept = List<Value>()
    for at, item in items {
      if verdicts[at] is some(verdict) { kept.push(item.citing(verdict)) }
    }

    return Value.of_list(kept)
  }

  var chosen = List<Stretch>()
  for at, number in wholes.numbers(stretches.items) {
    if verdicts[number] is some(verdict) { chosen.push(picked(stretches.items[at], verdict)) }
  }

  // Without the note, a large report that uses these as a table takes minutes (see filled.stet).
  Value.of_stretches(Stretches.of(chosen).noting_filled(interpreter.catalog))
}

// Returns the test's answer for each item that passes. One that fails has none, so that the records
// behind its answer are dropped at once. The others share theirs, as in `call_each`.
fn verdicts_on(items: [Value], function: Value, interpreter: Interpreter) -> List<Value?> {
  var verdicts = List<Value?>.filled(items.size, none), last_passed = 0
  for at, item in items {
    var verdict = interpreter.call(function, [item])
    if not verdict.as_truth() { continue }
    if verdicts[last_passed] is some(last) { verdict = verdict.shared_with(last) }
    verdicts[at] = verdict
    last_passed = at
  }

  verdicts
}

pub fn group(stretches: Stretches, function: Value, interpreter: Interpreter) -> Value {
  keys = interpreter.call_each(function, wholes_of(stretches))
  var groups = Map<Scalar, List<Stretch>>()
  for at, number in wholes.numbers(stretches.items) {
    key = keys[number]
    groups.get_or_insert(key.as_scalar().group_key(), []).push(picked(stretches.items[at], key))
  }

  Value.of_list(groups.map((_, members) => Value.of_stretches(Stretches.of(members))))
}

// Gives a stretch the records behind its own test, so that one owner's row doesn't name another's
// wetlands.
fn picked(item: Stretch, verdict: Value) -> Stretch {
  Stretch { ..item, reasons: item.reasons.union(verdict.records()) }
}

// Returns each different value that the records behind the stretches have for a label.
pub fn values(stretches: Stretches, label: Str, catalog: Catalog) -> Value {
  labels.check_name(catalog, label)
  var holders = Map<Scalar, List<RecordId>>()
  for id in stretches.records.ids {
    if catalog.cell(id, label) is some(scalar) { holders.get_or_insert(scalar, []).push(id) }
  }

  found = holders.map((scalar, ids) => Value.simple(scalar, Reasons.of(RecordSet.of(ids))))
  Value.of_list(found).because_of(stretches.reasons())
}

pub fn sum(figures: [Value], pipeline: Pipeline) -> Value {
  total = arithmetic.sum(figures.map(figure => figure.as_scalar()), pipeline)
  :simple(total, Reasons.of_all(figures.map(figure => figure.records())))
}

// Returns the least of the values if `beats` is `<`, and the greatest if it's `>`.
pub fn extreme(candidates: [Value], beats: Operator, pipeline: Pipeline) -> Value {
  [first, ..] = candidates else fail Mistake { message: "an empty list has no least or greatest" }
  var best = first.as_scalar()
  for candidate in candidates[1..] {
    scalar = candidate.as_scalar()
    if arithmetic.calculate(beats, scalar, best, pipeline) == :truth(true) { best = scalar }
  }

  Value.of(best)
}
