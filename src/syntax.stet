// A script, as the parser hands it to the interpreter.
import ./problem { SourceLine }
import ./scalar { Scalar }

// An operator with a higher level binds more tightly.
pub table Operator | symbol: Str | level: Int {
  either           | "or"        | 1
  both             | "and"       | 2
  equal            | "=="        | 3
  unequal          | "!="        | 3
  less             | "<"         | 3
  at_most          | "<="        | 3
  greater          | ">"         | 3
  at_least         | ">="        | 3
  plus             | "+"         | 4
  minus            | "-"         | 4
  times            | "*"         | 5
  divided_by       | "/"         | 5
  overlay          | "&"         | 5
  through          | "to"        | 6
}

pub data Expression { at: SourceLine, form: Form }

pub type Form =
  | constant(Scalar)
  | station(Text)
  | name(Text)
  | negation(Expression)
  | denial(Expression)
  | operation(Operator, Expression, Expression)
  | matching(Operator, Expression, Expression, label: Text)
  | choice(condition: Expression, then: Expression, otherwise: Expression)
  | selection(Expression, Text)
  | list(List<Expression>)
  | block(List<Binding>, Expression)
  | function(Frozen<Function>)
  | call(Expression, List<Expression>)

pub data Function { name: Text?, parameters: List<Text>, body: Expression }

pub data Binding { name: Text, value: Expression }

// `first to last`, as it's written for a leg, or for a reroute's tie-in points or new markers.
pub data StationPair { at: SourceLine, first: Text, last: Text }

pub data WrittenReroute { at: SourceLine, name: Text, tie_ins: StationPair, markers: StationPair }

pub data Row { at: SourceLine, cells: List<Text> }

pub data Table { name: Text, header: Row, rows: List<Row> }

pub data Column { at: SourceLine, title: Text, is_totaled: Bool, value: Expression }

// `key` is evaluated with `variable` standing for one stretch of the subject. The bindings and the
// columns are evaluated with it standing for all the stretches that share a key.
pub data Report {
  title: Text,
  variable: Text,
  subject: Expression,
  key: Expression,
  key_name: Text,
  bindings: List<Binding>,
  columns: List<Column>,
}

pub data Label { at: SourceLine, name: Text }

pub data Export { subject: Expression, labels: List<Label> }

pub data Statement { at: SourceLine, action: Action }

pub type Action =
  | define(Binding)
  | print(List<Expression>)
  // The session gives it the reroutes that come straight after it.
  | line(List<StationPair>, List<WrittenReroute>)
  | reroute(WrittenReroute)
  | records(Table)
  | report(Report)
  | export(Export)
