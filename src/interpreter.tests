import ./scripts { outcome, r1, two_legs }

test "only the side that's needed is evaluated" {
  expect outcome("print false and 1 / 0 > 0, true or 1 / 0 > 0") == "false true"
  expect outcome("print true and false, false or true, not false") == "false true true"
  expect outcome("print if 1 > 2 then 1 / 0 else 5") == "5"
}

test "a name is defined once" {
  expect outcome("let a = 1\nlet a = 2") == "s:2: `a` is already defined"
}

test "`line`, `abandoned` and each reroute's name are checked in the order written" {
  backward = "reroute R2 replaces 31+00 to 30+00 with 0+00 to 1+00"
  (script, refusal) = each(
    ("let line = 1\nline 0+00 to 1+00,\n3+00 to 2+00", "s:3: a leg's markers have to count up"),
    ("let line = 1\n{two_legs}\n{backward}", "s:2: `line` is already defined"),
    ("let abandoned = 1\n{two_legs}\n{backward}", "s:3: `abandoned` is already defined"),
    ("let R2 = 1\n{two_legs}\n{backward}", "s:3: `R2` is already defined"),
    ("let R1 = 1\n{two_legs}\n{backward}\n{r1}", "s:3: a stretch has to end after it starts"),
    ("{two_legs}\n{r1}\n{r1}", "s:3: `R1` is already defined"),
  )
  expect outcome(script).starts_with(refusal)
}

test "on a line with no reroute, terms may use `reroute` and `abandoned` as names" {
  script = """
    line 0+000 to 2+000
    fn crop(distance) \{
      let rods = distance / 16.5
      return round_up(rods) * $20
    }
    let reroute = 60
    let abandoned = 40
    print crop(reroute + abandoned), round($10 / 3), round_down($12, $5), round(-2.5)
    print 1 / 3, $1 / 8, 0+950 + 100
    """
  expect outcome(script) == "$140.00 $3.33 $10.00 -3\n1/3 $0.125 1+050"
}

test "functions hold payment terms" {
  terms = """
    fn tiered(feet, first, rate) \{
      let extra = if feet > first then feet - first else 0
      return (feet - extra) * rate + extra * rate / 2
    }
    fn with_bonus(amount) = amount * 110%
    print tiered(300, 100, $4), 50.tiered(100, $4).with_bonus()
    """
  expect outcome(terms) == "$800.00 $220.00"
}

test "a function sees the names where it was written, and not its caller's" {
  expect outcome("fn at(rate) = feet => feet * rate\nlet rate = 9\nprint at($2)(5)") == "$10.00"
  expect outcome("fn f() = x\nfn g(x) = f()\nprint g(1)") == "s:1: `x` isn't defined"
}

test "a function may call itself, but not without end" {
  expect outcome("fn grown(x, n) = if n == 0 then x else grown(x * 2, n - 1)\nprint grown(1, 70)")
    == "1,180,591,620,717,411,303,424"
  expect outcome("fn f(x) = f(x)\nprint f(1)")
    == "s:2: this is nested too deeply. Does a function call itself without end?"
}

test "a wrong call is refused" {
  expect outcome("fn f(x) = x\nprint f(1, 2)") == "s:2: `f` takes 1 argument, but was given 2"
  expect outcome("print [1](2)") == "s:1: expected a function, but found a list"
  expect outcome("fn f(x, x) = x")
    == "s:1: expected a different name for each parameter, but found `x`"
}

test "lists print their items" {
  expect outcome(`print [1, [$2, "a"], []]`) == "[1, [$2.00, a], []]"
}
