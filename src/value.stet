// What an expression evaluates to.
import ./builtins { Builtin }
import ./catalog { Catalog }
import ./ground { Span }
import ./pipeline { Pipeline }
import ./problem { Mistake }
import ./ratio { Ratio }
import ./reasons { Reasons, includes }
import ./record_set { RecordId, RecordSet }
import ./scalar { Scalar }
import ./stretches { Stretch, Stretches }
import ./syntax { Function }

// A value's reasons are the records that went into it as a whole, such as those behind the
// condition that chose it. A report names them, but no label is read from them, since they needn't
// lie on its ground.
pub type Value =
  | simple(Scalar, reasons: Reasons)
  | stretches(Frozen<Stretches>, reasons: Reasons)
  | list(Frozen<List<Value>>, reasons: Reasons)
  | function(Frozen<Function>, Scope, reasons: Reasons)
  | builtin(Builtin, reasons: Reasons)

// The local names that an expression can see, innermost first.
pub type Scope = empty | nested(Frozen<Local>)

pub data Local { name: Text, meaning: Value, outer: Scope }

pub fn Scope.binding(self, name: Str, take value: Value) -> Scope {
  :nested(Frozen.of(Local { name, meaning: value, outer: self }))
}

pub fn Scope.find(self, name: Str) -> Value? {
  :nested(local) = self else return none
  if local.name == name { local.meaning } else { local.outer.find(name) }
}

pub fn Value.of(take scalar: Scalar) -> Value { :simple(scalar, Reasons()) }

pub fn Value.of_list(take items: List<Value>) -> Value { :list(Frozen.of(items), Reasons()) }

pub fn Value.of_stretches(take stretches: Stretches) -> Value {
  :stretches(Frozen.of(stretches), Reasons())
}

pub fn Value.of_stretch(take stretch: Stretch) -> Value {
  Value.of_stretches(Stretches.of([stretch]))
}

// A stretch with no record behind it.
pub fn Value.of_span(span: Span) -> Value {
  Value.of_stretch(Stretch { span, records: RecordSet() })
}

pub fn Value.reasons(self) -> Reasons {
  match self {
    :simple(_, reasons) | :stretches(_, reasons) | :list(_, reasons) => reasons
    :function(_, _, reasons) | :builtin(_, reasons) => reasons
  }
}

// All the records behind this value: its reasons, and those of whatever is in it.
pub fn Value.records(self) -> Reasons {
  max_depth 200  // This keeps the recursion on the stack.

  match self {
    :stretches(stretches, reasons) =>
      Reasons.of(stretches.records).union(stretches.reasons()).union(reasons)
    :list(items, reasons) => Reasons.of_all(items.map(item => item.records())).union(reasons)
    :simple(_, _) | :function(_, _, _) | :builtin(_, _) => @reasons()
  }
}

pub fn Value.because_of(take self, more: Reasons) -> Value {
  claim every id: RecordId {
    includes(result.reasons(), id) == (includes((old self).reasons(), id) or includes(more, id))
  }

  reasons = @reasons().union(more)
  @with_reasons(reasons)
}

pub fn Value.shared_with(take self, other: Value) -> Value {
  reasons = @reasons().shared_with(other.reasons())
  @with_reasons(reasons)
}

fn Value.with_reasons(take self, take reasons: Reasons) -> Value {
  match take self {
    :simple(scalar, _) => :simple(scalar, reasons)
    :stretches(stretches, _) => :stretches(stretches, reasons)
    :list(items, _) => :list(items, reasons)
    :function(function, scope, _) => :function(function, scope, reasons)
    :builtin(builtin, _) => :builtin(builtin, reasons)
  }
}

// Notes that this value came from another. A simple value has all of that one's records behind it.
// Stretches and lists take on just its reasons, since each part that was kept has its own records.
pub fn Value.citing(take self, source: Value) -> Value {
  more = if self is :simple(_, _) { source.records() } else { source.reasons() }
  @because_of(more)
}

pub fn Value.written(self, pipeline: Pipeline, catalog: Catalog) -> Text {
  max_depth 200  // This keeps the recursion on the stack.

  match self {
    :simple(scalar, _) => scalar.written(pipeline)
    :stretches(stretches, _) if stretches.items.is_empty() => "nothing"
    :stretches(stretches, _) =>
      stretches.items.map(item => written_stretch(item, pipeline, catalog)).join(", ")
    :list(items, _) => "[" + items.map(item => item.written(pipeline, catalog)).join(", ") + "]"
    :function(_, _, _) | :builtin(_, _) => @described()
  }
}

fn written_stretch(stretch: Stretch, pipeline: Pipeline, catalog: Catalog) -> Text {
  stations = pipeline.written(stretch.span)
  if stretch.records.ids.is_empty() {
    stations
  } else {
    "{stations} ({catalog.cite(stretch.records)})"
  }
}

pub fn Value.described(self) -> Text {
  match self {
    :simple(scalar, _) => scalar.described()
    :stretches(_, _) => "stretches"
    :list(_, _) => "a list"
    :function(_, _, _) | :builtin(_, _) => "a function"
  }
}

pub fn Value.is_not(self, wanted: Str) -> Mistake {
  Mistake { message: "expected {wanted}, but found {@described()}" }
}

pub fn Value.as_stretches(self) -> Frozen<Stretches> {
  :stretches(stretches, _) = self else fail @is_not("stretches")
  stretches
}

pub fn Value.as_scalar(self) -> Scalar {
  :simple(scalar, _) = self else fail @is_not("a single value, such as a number or a text")
  scalar
}

pub fn Value.as_number(self) -> Ratio {
  :simple(:number(number), _) = self else fail @is_not("a number")
  number
}

pub fn Value.as_money(self) -> Ratio {
  @as_scalar().amount() else fail @is_not("an amount of money")
}

pub fn Value.as_text(self) -> Text {
  :simple(:text(text), _) = self else fail @is_not("a text")
  text
}

pub fn Value.as_truth(self) -> Bool {
  :simple(:truth(truth), _) = self else fail @is_not("true or false")
  truth
}
