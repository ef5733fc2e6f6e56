// Writes an expression of names and operators with all of its parentheses.
fn bracketed(expression: Expression) -> Text {
  match expression.form {
    :name(name) => name
    :negation(inner) => "(-{bracketed(inner)})"
    :denial(inner) => "(not {bracketed(inner)})"
    :operation(operator, left, right) => "({bracketed(left)} {operator.symbol} {bracketed(right)})"
    else => panic("the tests use no other forms")
  }
}

fn grouping(source: Str) -> Text {
  :define(binding) = parse("let x = {source}", 0)[0].action else panic("that's a `let`")
  bracketed(binding.value)
}

test "operators group as they do in arithmetic" {
  expect grouping("a - b - c * -d") == "((a - b) - (c * (-d)))"
  expect grouping("(a - b) / c") == "((a - b) / c)"
  expect grouping("not a < b and c or d") == "(((not (a < b)) and c) or d)"
}

test "a statement can run over several lines" {
  expect parse("let a = 1\n  + 2\nprint a,\n  a", 0).map(statement => statement.at.number) == [1, 3]
}

test "a syntax error says what was expected" {
  expect parse("let if = 1", 0) fails Problem { message: "expected a name, but found `if`", .. }
  expect parse("print (1", 0) fails Problem {
    message: "expected `)`, but found the end of the file",
    ..,
  }

  expect parse("print " + "(".repeat(300), 0) fails Problem {
    message: "this is nested too deeply",
    ..,
  }
}

test "a run with an unclear `matching` is refused on that operator's line" {
  run = each(
    "a - b\n- c matching x",
    "a & b\n+ c & d matching x",
    "a - b\n+ c matching x",
    "a - b + c\n& d matching x - e",
    "a - b matching x - c\n& d matching x",
  )
  expect parse("fn never_called() = {run}", 0) fails Problem {
    at: SourceLine { number: 2, .. },
    ..,
  }
}

test "`matching` is judged only by the earlier operators of its own run" {
  run = each(
    "a + b & c matching x",
    "a - b & c matching x matching x",
    "a - b matching x & c",
    "a - f(b & c matching x)",
    "[a - b, c - d matching x]",
    "if n - 1 > 0 then a - b else a - c matching x",
  )
  expect parse("print {run}", 0).size == 1
}
