// The built-in functions that go through a list, or through stretches one at a time.
import ./arithmetic
import ./catalog { Catalog }
import ./interpreter { Interpreter }
import ./labels
import ./pipeline { Pipeline }
import ./problem { Mistake }
import ./ratio { Ratio }
import ./record_set { RecordId, RecordSet, union_of }
import ./scalar { Scalar }
import ./stretches { Stretches }
import ./syntax { Operator }
import ./value { Value }

pub fn items_of(collection: Value) -> List<Value> {
  match collection {
    :list(items, _) => items.value
    :stretches(stretches, _) => stretches.items.map(item => Value.of_stretch(item))
    else => fail collection.is_not("stretches or a list")
  }
}

pub fn map(collection: Value, function: Value, interpreter: Interpreter) -> List<Value> {
  items_of(collection).map(item => interpreter.call(function, [item]).because_of(item.records()))
}

pub fn filter(collection: Value, function: Value, interpreter: Interpreter) -> Value {
  if collection is :stretches(stretches, _) {
    kept = stretches.items.filter(
      item => interpreter.call(function, [Value.of_stretch(item)]).as_truth()
    )
    return Value.of_stretches(Stretches.of(kept))
  }

  Value.of_list(items_of(collection).filter(item => interpreter.call(function, [item]).as_truth()))
}

pub fn group(stretches: Stretches, function: Value, interpreter: Interpreter) -> Value {
  groups = labels.group(
    stretches,
    item => interpreter.call(function, [Value.of_stretch(item)]).as_scalar(),
  )
  Value.of_list(groups.map((_, members) => Value.of_stretches(members)))
}

// Returns each different value that the records behind the stretches have for a label.
pub fn values(stretches: Stretches, label: Str, catalog: Catalog) -> List<Value> {
  var holders = Map<Scalar, List<RecordId>>()
  for id in stretches.records().ids {
    if catalog.cell(id, label) is some(scalar) { holders.get_or_insert(scalar, []).push(id) }
  }

  holders.map((scalar, ids) => Value.simple(scalar, RecordSet.of(ids)))
}

pub fn sum(figures: [Value], pipeline: Pipeline) -> Value {
  var total = Scalar.number(Ratio.whole(0))
  for figure in figures {
    total = arithmetic.calculate(:plus, total, figure.as_scalar(), pipeline)
  }

  :simple(total, union_of(figures.map(figure => figure.records())))
}

// Returns the least of the values if `beats` is `<`, and the greatest if it's `>`.
pub fn extreme(candidates: [Value], beats: Operator, pipeline: Pipeline) -> Value {
  [first, ..] = candidates else fail Mistake { message: "an empty list has no least or greatest" }
  var best = first.as_scalar()
  for candidate in candidates {
    scalar = candidate.as_scalar()
    if arithmetic.calculate(beats, scalar, best, pipeline) == :truth(true) { best = scalar }
  }

  Value.of(best)
}

// Pays for each unit of ground once, however many stretches lie on it. `rate` is an amount for each
// unit, or a function that gives the amount for a stretch.
pub fn price(stretches: Stretches, rate: Value, interpreter: Interpreter) -> Value {
  var total = Ratio.whole(0), behind_rates = List<RecordSet>()
  for part in stretches.flatten() {
    own_rate = if rate is :simple(_, _) {
      rate
    } else {
      interpreter.call(rate, [Value.of_stretch(part)])
    }

    total = total.plus(own_rate.as_money().times(Ratio.whole(part.span.length())))
    behind_rates.push(own_rate.records())
  }

  :simple(:money(total), union_of(behind_rates))
}
