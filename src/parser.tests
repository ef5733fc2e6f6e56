import ./scripts { outcome }

// Writes an expression of names and operators with all of its parentheses, and no `matching`.
fn bracketed(expression: Expression) -> Text {
  match expression.form {
    :name(name) => name
    :negation(inner) => "(-{bracketed(inner)})"
    :denial(inner) => "(not {bracketed(inner)})"
    :operation(operator, left, right) | :matching(operator, left, right, _) =>
      "({bracketed(left)} {operator.symbol} {bracketed(right)})"
    :choice(condition, then, otherwise) =>
      "(if {bracketed(condition)} then {bracketed(then)} else {bracketed(otherwise)})"
    else => panic("the tests use no other forms")
  }
}

fn grouping(source: Str) -> Text {
  :define(binding) = parse("let x = {source}", 0)[0].action else panic("that's a `let`")
  bracketed(binding.value)
}

test "operators group as they do in arithmetic" {
  expect grouping("a - b - c * -d") == "((a - b) - (c * (-d)))"
  expect grouping("(a - b) / c") == "((a - b) / c)"
  expect grouping("not a < b and c or d") == "(((not (a < b)) and c) or d)"
}

test "a statement can run over several lines" {
  expect parse("let a = 1\n  + 2\nprint a,\n  a", 0).map(statement => statement.at.number) == [1, 3]
}

test "a syntax error says what was expected" {
  expect parse("let if = 1", 0) fails Problem { message: "expected a name, but found `if`", .. }
  expect parse("print (1", 0) fails Problem {
    message: "expected `)`, but found the end of the file",
    ..,
  }

  expect parse("print " + "(".repeat(300), 0) fails Problem {
    message: "this is nested too deeply",
    ..,
  }
}

test "a run with an unclear `matching` is refused on that operator's line" {
  run = each(
    "a - b\n- c matching x",
    "a & b\n+ c & d matching x",
    "a - b\n+ c matching x",
    "a - b + c\n& d matching x - e",
    "a - b matching x - c\n& d matching x",
  )
  expect parse("fn never_called() = {run}", 0) fails Problem {
    at: SourceLine { number: 2, .. },
    ..,
  }
}

test "`matching` is judged only by the earlier operators of its own run" {
  run = each(
    "a + b & c matching x",
    "a - b & c matching x matching x",
    "a & b matching x & c",
    "a - b matching x + c & d",
    "a - f(b & c matching x)",
    "[a - b, c - d matching x]",
    "if n - 1 > 0 then a - b else a - c matching x",
  )
  expect parse("print {run}", 0).size == 1
}

test "an `&` that can be read two ways is refused on its own line, with both readings" {
  (run, readings) = each(
    ("p - q matching x\n& r", "`a - (b & c) matching x` or `(a - b matching x) & c`"),
    (
      "o + p - q & r matching y matching x\n& s\nmatching y",
      "`a - (b & c matching y) matching x` or `(a - b matching x) & c matching y`",
    ),
  )
  expect outcome("fn never_called() = {run}")
    == "s:2: `&` after the `matching` of a `-` can be read two ways: use parentheses, as in {readings}"
}

test "a run goes on after an `else` and a `matching` only if parentheses end the `if`" {
  expect outcome("print a - if p then q else b matching x\n- c matching x")
    == "s:2: `-` after an `else` and a `matching` can be read two ways: use parentheses, as in "
      + "`a - (if … else b - c) matching x` or `(a - if … else b matching x) - c`"
  expect grouping("a - if p then q else b matching x") == "(a - (if p then q else b))"

  run = each("(a - if p then q else b matching x) - c", "a - (if p then q else b) matching x - c")
  expect grouping(run) == "((a - (if p then q else b)) - c)"
}

// An operator and its right side, which may be followed by a `matching` for it and one for an
// earlier operator.
data Step { sign: u8, is_choice: Bool, matchings: u8 }

test "adding `matching` keeps a run's order, or the run is refused" (steps: List<Step>) {
  var plain = "a", matched = "a"
  for at, step in steps.first_items(8) {
    side = if step.is_choice { "if p then q else b{at}" } else { "b{at}" }
    link = " {["&", "+", "-"][Int(step.sign) % 3]} {side}"
    longer = matched + link + " matching x".repeat(Int(step.matchings) % 3)
    order = grouping(longer) catch _ { continue }

    plain.add(link)
    matched = longer
    expect order == grouping(plain)
  }
}

test "a `matching` that would cut short an `else` is refused" {
  run = each(
    "a - if p then q else c matching x",
    "a & if p then q else c matching x",
    "a + b & if p then q else c matching x",
    "a - b & if p then q else c matching x matching x",
  )
  expect outcome("print {run} {each("&", "+", "-")} d").contains("can be read two ways")
}
