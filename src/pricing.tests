import ./scripts { surveyed }

test "ground under two agreements is priced once" {
  expect surveyed(
    "print price(agreements, s => s.rate), price(agreements, $1), price(line - line, $1)"
  ) == "$11,200.00 $4,000.00 $0.00"
  expect surveyed("print price(agreements, 2)")
    == "s:1: expected an amount of money, but found the number 2"
}

test "two rates for the same ground are refused, until the script chooses" {
  both = "let both = widen(agreements, 0, 900) & 20+00 to 21+00"
  expect surveyed("{both} print price(both, s => s.rate)")
    .starts_with("s:1: `rate` is the amount $2.00")
  expect surveyed(both + ` print price(both, s => max(values(s, "rate")))`) == "$300.00"
}
