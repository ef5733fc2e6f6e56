// Runs statements, and collects what they print.
import ./abandoned { Abandoned }
import ./builtins { Builtin }
import ./catalog { Catalog }
import ./export { to_csv }
import ./labels
import ./operators
import ./pipeline { Pipeline }
import ./problem { Mistake, Problem }
import ./reasons { Reasons }
import ./report { render }
import ./stretches { Stretches }
import ./syntax {
  Action, Binding, Expression, Form, Operator, Statement, StationPair, Table, WrittenReroute,
}
import ./tables
import ./value { Scope, Value }
import ./wholes

pub type Interpreter {
  pub readonly pipeline: Pipeline = Pipeline(),
  pub readonly catalog: Catalog = Catalog(),
  // It's none in a script with no reroute, which may use the name for something else.
  abandoned: Abandoned? = none,
  globals: Map<Text, Value> = Map(),
  pub readonly output: Text = "",
}

pub fn Interpreter.new() -> Interpreter { Interpreter {} }

pub fn Interpreter.run(edit self, statement: Statement) {
  @act(statement.action) catch e {
    fail match e {
      Problem(problem) => problem
      Mistake(mistake) => mistake.on(statement.at)
      TooDeep(_) => Problem {
        at: statement.at,
        message: "this is nested too deeply. Does a function call itself without end?",
      }
    }
  }
}

fn Interpreter.act(edit self, action: Action) {
  match action {
    :define(binding) => @define(binding.name, @evaluate(binding.value, :empty))
    :line(legs, reroutes) => @declare_line(legs, reroutes)
    :reroute(_) => fail Mistake { message: "a reroute has to come straight after `line`" }
    :records(table) => @add_table(table)
    :report(report) => {
      text = render(report, self)
      if not @output.is_empty() { @output.add("\n") }
      @output.add(text)
    }
    :export(export) => {
      subject = @evaluate(export.subject, :empty).as_stretches()
      @output.add(to_csv(subject.items, export.labels, @pipeline, @catalog))
    }
    :print(expressions) => {
      line = expressions
        .map(expression => @evaluate(expression, :empty).written(@pipeline, @catalog))
        .join(" ")
      @output.add("{line}\n")
    }
  }
}

// Also defines `line` as the stretch from one end to the other, and each reroute as its new ground.
fn Interpreter.declare_line(edit self, legs: [StationPair], reroutes: [WrittenReroute]) {
  if @pipeline.is_declared() { fail Mistake { message: "the line is already declared" } }

  for leg in legs {
    @pipeline.add_leg(leg.first, leg.last) catch e { fail e.on(leg.at) }
  }

  @check_is_free("line")
  if reroutes is [first, ..] {
    @check_is_free("abandoned") catch e { fail e.on(first.at) }
    @abandoned = Abandoned()
  }

  for reroute in reroutes {
    @add_reroute(reroute) catch e { fail e.on(reroute.at) }
  }

  // Each reroute changes the line and may cut an earlier one, so these wait for the last.
  @define("line", Value.of_span(@pipeline.span(0, @pipeline.length())))
  for index, reroute in reroutes { @define(reroute.name, @new_ground(index)) }
}

fn Interpreter.add_reroute(edit self, reroute: WrittenReroute) {
  @check_is_free(reroute.name)

  // The line and the earlier reroutes have their names already, though not yet their values.
  if reroute.name == "line" or @pipeline.stage_after(reroute.name) is not none {
    fail already_defined(reroute.name)
  }

  @pipeline.add_reroute(reroute)
}

// Returns as much of a reroute's new ground as is still on the line.
fn Interpreter.new_ground(self, index: Size) -> Value {
  parts = wholes.stretches_of(:reroute(index), @pipeline.new_ground(index))
  Value.of_stretches(Stretches.of(parts.filter(part => not @pipeline.is_abandoned(part.span))))
}

fn Interpreter.add_table(edit self, table: Table) {
  loaded = tables.load(edit @catalog, table, @pipeline)
  @define(table.name, Value.of_stretches(take loaded.on_line))
  if edit @abandoned is some(abandoned) { abandoned.add(table.name, take loaded.abandoned) }
}

fn Interpreter.define(edit self, name: Str, take value: Value) {
  @check_is_free(name)
  @globals[name] = value
}

fn Interpreter.check_is_free(self, name: Str) {
  if Builtin.from_name(name) is not none {
    fail Mistake { message: "`{name}` is a built-in function, so choose another name" }
  }

  if @defined(name) is not none { fail already_defined(name) }
}

fn already_defined(name: Str) -> Mistake { Mistake { message: "`{name}` is already defined" } }

// Returns the value of a top-level name.
fn Interpreter.defined(self, name: Str) -> Value? {
  if name == "abandoned" and @abandoned is some(abandoned) {
    return :stretches(abandoned.all, Reasons())
  }

  @globals.get(name)
}

pub fn Interpreter.evaluate(self, expression: Expression, scope: Scope) -> Value {
  max_depth 1000  // This keeps the recursion on the stack.

  @evaluate_form(expression.form, scope) catch Mistake(mistake) { fail mistake.on(expression.at) }
}

fn Interpreter.evaluate_form(self, form: Form, scope: Scope) -> Value {
  match form {
    :constant(scalar) => Value.of(scalar)
    :station(text) => Value.of(:place(@pipeline.locate(text)))
    :name(name) => scope.find(name) else @global(name)
    :negation(inner) => operators.negate(@evaluate(inner, scope))
    :denial(inner) => operators.deny(@evaluate(inner, scope))
    :operation(operator, left, right) => @operate(operator, left, right, scope)
    :matching(operator, left, right, label) => {
      sides = (@evaluate(left, scope), @evaluate(right, scope))
      operators.apply_matching(@catalog, operator, sides.0, sides.1, label)
    }
    :choice(condition, then, otherwise) => @choose(condition, then, otherwise, scope)
    :selection(inner, name) => @select(@evaluate(inner, scope), name)
    :list(items) => Value.of_list(@evaluate_all(items, scope))
    :block(bindings, answer) => @evaluate(answer, @bind_all(bindings, scope))
    :function(function) => :function(function, scope, Reasons())
    :call(callee, arguments) => @call(@evaluate(callee, scope), @evaluate_all(arguments, scope))
  }
}

fn Interpreter.evaluate_all(self, expressions: [Expression], scope: Scope) -> List<Value> {
  expressions.map(expression => @evaluate(expression, scope))
}

fn Interpreter.global(self, name: Str) -> Value {
  if Builtin.from_name(name) is some(builtin) { return :builtin(builtin, Reasons()) }
  @defined(name) else fail Mistake { message: "`{name}` isn't defined" }
}

// Evaluates `value.name`, where the name is a table's or a label's.
fn Interpreter.select(self, value: Value, name: Str) -> Value {
  :stretches(stretches, reasons) = value
    else fail Mistake { message: "`.{name}` needs stretches, but found {value.described()}" }
  narrowed = @abandoned?.narrow(stretches, name) else @catalog.narrow(stretches, name)
  if narrowed is some(parts) { return :stretches(parts, reasons) }
  labels.read(@catalog, stretches, name).because_of(reasons)
}

pub fn Interpreter.bind_all(self, bindings: [Binding], take scope: Scope) -> Scope {
  for binding in bindings {
    scope = scope.binding(binding.name, @evaluate(binding.value, scope))
  }

  scope
}

fn Interpreter.operate(
  self,
  operator: Operator,
  left: Expression,
  right: Expression,
  scope: Scope,
) -> Value {
  first = @evaluate(left, scope)
  if operator == :both and not first.as_truth() { return first }
  if operator == :either and first.as_truth() { return first }
  operators.apply(operator, first, @evaluate(right, scope), @pipeline)
}

fn Interpreter.choose(
  self,
  condition: Expression,
  then: Expression,
  otherwise: Expression,
  scope: Scope,
) -> Value {
  verdict = @evaluate(condition, scope)
  answer = if verdict.as_truth() { @evaluate(then, scope) } else { @evaluate(otherwise, scope) }

  // A fee that's due because of a wetland has that wetland behind it.
  answer.citing(verdict)
}

pub fn Interpreter.call(self, callee: Value, arguments: [Value]) -> Value {
  if callee is :builtin(builtin, _) { return builtin.call(arguments, self).citing(callee) }

  :function(function, outer, _) = callee else fail callee.is_not("a function")
  if arguments.size != function.parameters.size {
    name = function.name.map(known => "`{known}`") else "this function"
    wanted = function.parameters.size.with_noun("argument", "arguments")
    fail Mistake { message: "{name} takes {wanted}, but was given {arguments.size}" }
  }

  var scope = copy outer
  for at, name in function.parameters { scope = scope.binding(name, arguments[at]) }
  @evaluate(function.body, scope).citing(callee)
}

// Calls a function on each item. If every call works out the same figure from a whole table, the
// answers keep one list of that table's records between them.
pub fn Interpreter.call_each(self, callee: Value, items: [Value]) -> List<Value> {
  var answers = List<Value>()
  for item in items {
    var answer = @call(callee, [item])
    if answers.last() is some(last) { answer = answer.shared_with(last) }
    answers.push(answer)
  }

  answers
}
