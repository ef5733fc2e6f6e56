import ./scripts { outcome }

test "only the side that's needed is evaluated" {
  expect outcome("print false and 1 / 0 > 0, true or 1 / 0 > 0") == "false true"
  expect outcome("print true and false, false or true, not false") == "false true true"
  expect outcome("print if 1 > 2 then 1 / 0 else 5") == "5"
}

test "a name is defined once" {
  expect outcome("let a = 1\nlet a = 2") == "s:2: `a` is already defined"
}
