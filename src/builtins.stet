// The functions that every script has.
import ./collections
import ./ground { Span }
import ./interpreter { Interpreter }
import ./pipeline { Pipeline }
import ./pricing
import ./problem { Mistake }
import ./ratio { Ratio }
import ./scalar { Scalar, read_number }
import ./stretches { Stretches }
import ./value { Value }

// `least` and `most` are how many arguments a function takes.
pub table Builtin | least: Size | most: Size | usage: Str {
  length          | 1           | 1          | "length(stretches)"
  start           | 1           | 1          | "start(stretches)"
  end             | 1           | 1          | "end(stretches)"
  widen           | 2           | 3          | "widen(stretches, distance) or widen(stretches, back, ahead)"
  flatten         | 1           | 1          | "flatten(stretches)"
  runs            | 1           | 1          | "runs(stretches)"
  group           | 2           | 2          | "group(stretches, function)"
  values          | 2           | 2          | "values(stretches, label)"
  price           | 2           | 2          | "price(stretches, rate)"
  where           | 2           | 2          | "where(items, function)"
  map             | 2           | 2          | "map(items, function)"
  count           | 1           | 1          | "count(items)"
  sum             | 1           | 2          | "sum(list) or sum(items, function)"
  min             | 1           | 2          | "min(list) or min(one, other)"
  max             | 1           | 2          | "max(list) or max(one, other)"
  round           | 1           | 2          | "round(figure) or round(figure, step)"
  round_up        | 1           | 2          | "round_up(figure) or round_up(figure, step)"
  round_down      | 1           | 2          | "round_down(figure) or round_down(figure, step)"
  number          | 1           | 1          | "number(text)"
  refuse          | 1           | 1          | "refuse(message)"
}

pub fn Builtin.call(self, arguments: [Value], interpreter: Interpreter) -> Value {
  if arguments.size < @least or arguments.size > @most {
    fail Mistake { message: "`{@name}` is used as {@usage}" }
  }

  var answer = @work_out(arguments, interpreter)
  for argument in arguments { answer = answer.citing(argument) }
  answer
}

fn Builtin.work_out(self, arguments: [Value], interpreter: Interpreter) -> Value {
  first = arguments[0]
  rest = arguments[1..]
  pipeline = interpreter.pipeline
  match self {
    :length => Value.of(:number(Ratio.whole(first.as_stretches().length())))
    :start => Value.of(:place(extent(@on_line(first, pipeline)).from))
    :end => Value.of(:place(extent(@on_line(first, pipeline)).to))
    :widen => widen(@on_line(first, pipeline), rest[0], rest[rest.size - 1], pipeline)
    :flatten => Value.of_stretches(Stretches.of(first.as_stretches().flatten()))
    :runs => Value.of_list(@on_line(first, pipeline).runs().map(run => Value.of_stretches(run)))
    :group => collections.group(first.as_stretches(), rest[0], interpreter)
    :values => collections.values(first.as_stretches(), rest[0].as_text(), interpreter.catalog)
    :price => pricing.price(first.as_stretches(), rest[0], interpreter)
    :where => collections.filter(first, rest[0], interpreter)
    :map => Value.of_list(collections.map(first, rest[0], interpreter))
    :count => Value.of(:number(Ratio.whole(collections.items_of(first).size)))
    :sum if rest is [function] =>
      collections.sum(collections.map(first, function, interpreter), pipeline)
    :sum => collections.sum(collections.items_of(first), pipeline)
    :min => collections.extreme(candidates(arguments), :less, pipeline)
    :max => collections.extreme(candidates(arguments), :greater, pipeline)
    :round => Value.of(round(first, rest.first(), :half_up))
    :round_up => Value.of(round(first, rest.first(), :ceiling))
    :round_down => Value.of(round(first, rest.first(), :floor))
    :number => Value.of(:number(to_number(first)))
    :refuse => fail Mistake { message: first.as_text() }
  }
}

fn candidates(arguments: [Value]) -> List<Value> {
  if arguments is [only] { collections.items_of(only) } else { copy arguments }
}

// Abandoned ground has no place on the line, so it has no ends there and nothing lies next to it.
fn Builtin.on_line(self, value: Value, pipeline: Pipeline) -> Frozen<Stretches> {
  claim if succeeds {
    result.items.all(item => not pipeline.is_abandoned(item.span))
  }

  stretches = value.as_stretches()
  if stretches.items.any(item => pipeline.is_abandoned(item.span)) {
    fail Mistake { message: "`{@name}` doesn't work on abandoned ground" }
  }

  stretches
}

fn extent(stretches: Stretches) -> Span {
  stretches.extent()
    else fail Mistake { message: "there are no stretches here, so they have no ends" }
}

fn widen(stretches: Stretches, back: Value, ahead: Value, pipeline: Pipeline) -> Value {
  length = pipeline.length()
  Value.of_stretches(stretches.widen(margin(back, length), margin(ahead, length), length))
}

// Widening stops at the ends of the line, so any longer distance does the same as the line's
// length.
fn margin(value: Value, line_length: Size) -> Size {
  distance = value.as_number()
  if not distance.is_whole() or distance.sign() < 0 {
    fail value.is_not("a distance in whole units, 0 or more")
  }

  if distance.compare(Ratio.whole(line_length)) > 0 { return line_length }
  distance.to_int() else panic("it's whole, and no longer than the line")
}

// Without a step, a number is rounded to a whole one, and money to a cent.
fn round(figure: Value, step: read Value?, rounding: Round) -> Scalar {
  bad_step = Mistake { message: "the step to round to has to be more than zero" }
  scalar = figure.as_scalar()
  match if step is some(given) { scalar.beside(given.as_scalar()) } else { scalar } {
    :number(number) => {
      size = if step is some(given) { given.as_number() } else { Ratio.whole(1) }
      :number(number.rounded(size, rounding) else fail bad_step)
    }
    :money(amount) => {
      size = if step is some(given) { given.as_money() } else { Ratio.hundredth() }
      :money(amount.rounded(size, rounding) else fail bad_step)
    }
    else => fail figure.is_not("a number or an amount")
  }
}

fn to_number(value: Value) -> Ratio {
  if value is :simple(:number(number), _) { return number }
  read_number(value.as_text()) else fail value.is_not("a number")
}
