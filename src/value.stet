// What an expression evaluates to.
import ./builtins { Builtin }
import ./catalog { Catalog }
import ./ground { Span }
import ./pipeline { Pipeline }
import ./problem { Mistake }
import ./ratio { Ratio }
import ./record_set { RecordSet, union_of }
import ./scalar { Scalar }
import ./stretches { Stretch, Stretches }
import ./syntax { Function }

pub type Value =
  | simple(Scalar, RecordSet)  // with the records that went into it
  | stretches(Frozen<Stretches>)
  | list(Frozen<List<Value>>)
  | function(Frozen<Function>, Scope)
  | builtin(Builtin)

// The local names that an expression can see, innermost first.
pub type Scope = empty | nested(Frozen<Local>)

pub data Local { name: Text, meaning: Value, outer: Scope }

pub fn Scope.binding(self, name: Str, take value: Value) -> Scope {
  :nested(Frozen.of(Local { name, meaning: value, outer: self }))
}

pub fn Scope.find(self, name: Str) -> Value? {
  :nested(local) = self else return none
  if local.name == name { local.meaning } else { local.outer.find(name) }
}

pub fn Value.of(take scalar: Scalar) -> Value { :simple(scalar, RecordSet()) }

pub fn Value.of_list(take items: List<Value>) -> Value { :list(Frozen.of(items)) }

pub fn Value.of_stretches(take stretches: Stretches) -> Value { :stretches(Frozen.of(stretches)) }

pub fn Value.of_stretch(take stretch: Stretch) -> Value {
  Value.of_stretches(Stretches.of([stretch]))
}

// A stretch with no record behind it.
pub fn Value.of_span(span: Span) -> Value {
  Value.of_stretch(Stretch { span, records: RecordSet() })
}

pub fn Value.records(self) -> RecordSet {
  max_depth 200  // This keeps the recursion on the stack.

  match self {
    :simple(_, records) => records
    :stretches(stretches) => stretches.records()
    :list(items) => union_of(items.map(item => item.records()))
    :function(_, _) | :builtin(_) => RecordSet()
  }
}

// Adds the records behind a value that this one came from. Only a simple value takes them on, since
// a stretch's records say what lies on its ground.
pub fn Value.citing(take self, source: Value) -> Value {
  if self is :simple(scalar, records) {
    :simple(scalar, records.union(source.records()))
  } else {
    self
  }
}

pub fn Value.written(self, pipeline: Pipeline, catalog: Catalog) -> Text {
  max_depth 200  // This keeps the recursion on the stack.

  match self {
    :simple(scalar, _) => scalar.written(pipeline)
    :stretches(stretches) if stretches.items.is_empty() => "nothing"
    :stretches(stretches) =>
      stretches.items.map(item => written_stretch(item, pipeline, catalog)).join(", ")
    :list(items) => "[" + items.map(item => item.written(pipeline, catalog)).join(", ") + "]"
    :function(_, _) | :builtin(_) => @described()
  }
}

fn written_stretch(stretch: Stretch, pipeline: Pipeline, catalog: Catalog) -> Text {
  stations = pipeline.written(stretch.span)
  if stretch.records.ids.is_empty() {
    stations
  } else {
    "{stations} ({catalog.cite(stretch.records)})"
  }
}

pub fn Value.described(self) -> Text {
  match self {
    :simple(scalar, _) => scalar.described()
    :stretches(_) => "stretches"
    :list(_) => "a list"
    :function(_, _) | :builtin(_) => "a function"
  }
}

pub fn Value.is_not(self, wanted: Str) -> Mistake {
  Mistake { message: "expected {wanted}, but found {@described()}" }
}

pub fn Value.as_stretches(self) -> Frozen<Stretches> {
  :stretches(stretches) = self else fail @is_not("stretches")
  stretches
}

pub fn Value.as_scalar(self) -> Scalar {
  :simple(scalar, _) = self else fail @is_not("a single value, such as a number or a text")
  scalar
}

pub fn Value.as_number(self) -> Ratio {
  :simple(:number(number), _) = self else fail @is_not("a number")
  number
}

pub fn Value.as_money(self) -> Ratio {
  @as_scalar().amount() else fail @is_not("an amount of money")
}

pub fn Value.as_text(self) -> Text {
  :simple(:text(text), _) = self else fail @is_not("a text")
  text
}

pub fn Value.as_truth(self) -> Bool {
  :simple(:truth(truth), _) = self else fail @is_not("true or false")
  truth
}
