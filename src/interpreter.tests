import ./scripts { outcome }

test "only the side that's needed is evaluated" {
  expect outcome("print false and 1 / 0 > 0, true or 1 / 0 > 0") == "false true"
  expect outcome("print true and false, false or true, not false") == "false true true"
  expect outcome("print if 1 > 2 then 1 / 0 else 5") == "5"
}

test "a name is defined once" {
  expect outcome("let a = 1\nlet a = 2") == "s:2: `a` is already defined"
}

test "functions hold payment terms" {
  terms = """
    fn tiered(feet, first, rate) \{
      let extra = if feet > first then feet - first else 0
      return (feet - extra) * rate + extra * rate / 2
    }
    fn with_bonus(amount) = amount * 110%
    print tiered(300, 100, $4), 50.tiered(100, $4).with_bonus()
    """
  expect outcome(terms) == "$800.00 $220.00"
}

test "a function sees the names where it was written, and not its caller's" {
  expect outcome("fn at(rate) = feet => feet * rate\nlet rate = 9\nprint at($2)(5)") == "$10.00"
  expect outcome("fn f() = x\nfn g(x) = f()\nprint g(1)") == "s:1: `x` isn't defined"
}

test "a function may call itself, but not without end" {
  expect outcome("fn grown(x, n) = if n == 0 then x else grown(x * 2, n - 1)\nprint grown(1, 70)")
    == "1,180,591,620,717,411,303,424"
  expect outcome("fn f(x) = f(x)\nprint f(1)")
    == "s:2: this is nested too deeply. Does a function call itself without end?"
}

test "a wrong call is refused" {
  expect outcome("fn f(x) = x\nprint f(1, 2)") == "s:2: `f` takes 1 argument, but was given 2"
  expect outcome("print [1](2)") == "s:1: expected a function, but found a list"
  expect outcome("fn f(x, x) = x")
    == "s:1: expected a different name for each parameter, but found `x`"
}

test "lists print their items" {
  expect outcome(`print [1, [$2, "a"], []]`) == "[1, [$2.00, a], []]"
}
