// Runs statements, and collects what they print.
import ./arithmetic
import ./problem { Mistake, Problem }
import ./scalar { Scalar }
import ./syntax { Action, Expression, Form, Operator, Statement }

pub type Interpreter { globals: Map<Text, Scalar> = Map(), pub readonly output: Text = "" }

pub fn Interpreter.new() -> Interpreter { Interpreter {} }

pub fn Interpreter.run(edit self, statement: Statement) {
  @act(statement.action) catch e {
    fail match e {
      Problem(problem) => problem
      Mistake(mistake) => mistake.on(statement.at)
      TooDeep(_) => Problem { at: statement.at, message: "this calculation is nested too deeply" }
    }
  }
}

fn Interpreter.act(edit self, action: Action) {
  match action {
    :define(binding) => @define(binding.name, @evaluate(binding.value))
    :print(expressions) => {
      line = expressions.map(expression => @evaluate(expression).written()).join(" ")
      @output.add("{line}\n")
    }
  }
}

fn Interpreter.define(edit self, name: Str, take value: Scalar) {
  if @globals.has(name) { fail Mistake { message: "`{name}` is already defined" } }
  @globals[name] = value
}

fn Interpreter.evaluate(self, expression: Expression) -> Scalar {
  max_depth 1000  // This keeps the recursion on the stack.

  @evaluate_form(expression.form) catch Mistake(mistake) { fail mistake.on(expression.at) }
}

fn Interpreter.evaluate_form(self, form: Form) -> Scalar {
  match form {
    :constant(value) => value
    :name(name) => @globals.get(name) else fail Mistake { message: "`{name}` isn't defined" }
    :negation(inner) => arithmetic.negate(@evaluate(inner))
    :denial(inner) => :truth(not truth_of(@evaluate(inner)))
    :operation(operator, left, right) => @operate(operator, left, right)
    :choice(condition, then, otherwise) => if truth_of(@evaluate(condition)) {
      @evaluate(then)
    } else {
      @evaluate(otherwise)
    }
  }
}

fn Interpreter.operate(self, operator: Operator, left: Expression, right: Expression) -> Scalar {
  first = @evaluate(left)
  if operator == :both and not truth_of(first) { return first }
  if operator == :either and truth_of(first) { return first }
  arithmetic.calculate(operator, first, @evaluate(right))
}

fn truth_of(value: Scalar) -> Bool {
  :truth(truth) = value
    else fail Mistake { message: "expected true or false, but found {value.described()}" }
  truth
}
