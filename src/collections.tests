import ./scripts { on_line, outcome, surveyed }

test "stretches are chosen, grouped and counted" {
  expect surveyed(`print parcels.where(p => p.owner == "Boyd")`) == "10+00 to 50+00 (parcels P-2)"
  expect surveyed("print parcels.group(p => p.owner).map(g => [g.owner, count(g), length(g)])")
    == "[[Ames, 2, 2,500], [Boyd, 1, 4,200]]"
  expect surveyed("print runs(parcels).map(length)") == "[5,200, 1,500]"
  expect outcome("print [1, 2, 3].where(n => n > 1)") == "[2, 3]"
}

test "`values` lists what the records say, and is empty if none has the label" {
  expect surveyed(`print values(agreements, "rate"), values(parcels, "rate")`)
    == "[$2.00, $3.00] []"
}

test "sums and extremes" {
  expect surveyed("print sum(parcels, length), sum([$1, $2]), sum([])") == "6,700 $3.00 0"
  expect outcome("print min(2, 1), max($1, $2), min([3, 1, 2]), max([3, 1, 2])") == "1 $2.00 1 3"
  expect outcome("print max([])") == "s:1: an empty list has no least or greatest"
  expect outcome("print sum(1)") == "s:1: expected stretches or a list, but found the number 1"
}

test "a sum of no payments works as money" {
  expect outcome("let z = sum([]) print z + $5, $5 - z, max(z, $1), z / $5, z < $1, round(z, $5)")
    == "$5.00 $5.00 $1.00 0 true $0.00"
}

test "`values` doesn't take a misspelled label for one with no values" {
  expect surveyed(`print sum(values(agreements, "Rate")) + $100`)
    == "s:1: no table has a label named `Rate`. Write it as `rate`"
}

test "a bonus of $0 and a sum of no bonuses are in one group" {
  script = """
    line 0+00 to 20+00
    table parcels
      | id  | from | to    | owner
      | P-1 | 0+00 | 4+00  | Ames
      | P-2 | 4+00 | 9+00  | Boyd
      | P-3 | 9+00 | 20+00 | Chen
    table agreements
      | id  | from | to    | owner | bonus
      | A-1 | 0+00 | 4+00  | Ames  | $0
      | A-2 | 9+00 | 20+00 | Chen  | $500
    fn due(p) = sum(agreements & p, a => a.bonus)
    print map(parcels, due)
    print count(group(parcels, due)), map(group(parcels, due), g => length(g))
    """
  expect outcome(script) == "[$0.00, 0, $500.00]\n2 [900, 1,100]"
}

// Values of every kind, most of them in several spellings.
const spellings: List<Text> = [
  "0",
  "-0",
  "0%",
  "sum([])",
  "$0",
  "-$0.00",
  "$1 - $1",
  "0 * -$1",
  "1",
  "100%",
  "-3 / -3",
  "0.5",
  "2 / 4",
  "$1",
  "$3 / 3",
  "$0.50",
  `"0"`,
  `"a"`,
  `"" + "a"`,
  "false",
  "1 > 2",
  "true",
  "0+00",
  "80+00",
  "85+00",
]

test "two values are in one group just when `==` calls them equal" {
  for one in spellings {
    for other in spellings {
      key = "s => if length(s) == 100 then {one} else {other}"
      expect on_line("print count(group(0+00 to 1+00 + 0+00 to 2+00, {key}))")
        == if on_line("print ({one}) == ({other})") == "true" { "1" } else { "2" }
    }
  }
}
