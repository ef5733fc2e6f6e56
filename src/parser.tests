import ./scripts { grouping }

test "operators group as they do in arithmetic" {
  expect grouping("a - b - c * -d") == "((a - b) - (c * (-d)))"
  expect grouping("(a - b) / c") == "((a - b) / c)"
  expect grouping("not a < b and c or d") == "(((not (a < b)) and c) or d)"
}

test "a statement can run over several lines" {
  expect parse("let a = 1\n  + 2\nprint a,\n  a", 0).map(statement => statement.at.number) == [1, 3]
}

test "a syntax error says what was expected" {
  expect parse("let if = 1", 0) fails Problem { message: "expected a name, but found `if`", .. }
  expect parse("print (1", 0) fails Problem {
    message: "expected `)`, but found the end of the file",
    ..,
  }

  expect parse("print " + "(".repeat(300), 0) fails Problem {
    message: "this is nested too deeply",
    ..,
  }
}
