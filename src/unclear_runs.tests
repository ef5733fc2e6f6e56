import ./parser
import ./problem { SourceLine }
import ./scripts { grouping, on_line, outcome }

// Ames's agreement runs 400 onto Boyd's parcel, and Boyd's own easement covers just its last 400.
const neighbors = """
  table parcels
    | id  | from  | to    | owner
    | P-1 | 0+00  | 10+00 | Ames
    | P-2 | 10+00 | 20+00 | Boyd
  table agreements
    | id  | from | to    | owner
    | A-1 | 0+00 | 14+00 | Ames
  table easements
    | id  | from  | to    | owner
    | E-1 | 16+00 | 20+00 | Boyd
  table wetlands
    | id  | from  | to
    | W-1 | 10+00 | 11+00
  """

fn among_neighbors(expression: Str) -> Text { on_line("{neighbors}\nprint {expression}") }

test "`matching` after an `&` or `-` that has none is refused" {
  chain = each(
    "parcels - agreements - easements",
    "parcels - agreements & easements",
    "parcels - wetlands - agreements",
  )
  expect among_neighbors("{chain} matching owner")
    == "s:14: `matching` applies to one operator, and an earlier `-` here has none: give that its "
      + "own, or use parentheses, as in `a - (b + c) matching owner` or `(a - b) - c matching owner`"
}

test "a run with an unclear `matching` is refused on that operator's line" {
  run = each(
    "a - b\n- c matching x",
    "a & b\n+ c & d matching x",
    "a - b\n+ c matching x",
    "a - b + c\n& d matching x - e",
    "a - b matching x - c\n& d matching x",
  )
  expect parser.parse("fn never_called() = {run}", 0) fails Problem {
    at: SourceLine { number: 2, .. },
    ..,
  }
}

test "a chain is accepted if it says what's matched" {
  both = each(
    "parcels - (agreements + easements) matching owner",
    "parcels - agreements matching owner - easements matching owner",
  )
  expect among_neighbors(both) == "10+00 to 16+00 (parcels P-2)"

  dry = each(
    "(parcels - wetlands) - agreements matching owner",
    "parcels - agreements matching owner - wetlands",
  )
  expect among_neighbors(dry) == "11+00 to 20+00 (parcels P-2)"
  expect among_neighbors("length(parcels) - length(parcels & agreements matching owner)") == "1,000"
}

test "`matching` is judged only by the earlier operators of its own run" {
  run = each(
    "a + b & c matching x",
    "a - b & c matching x matching x",
    "a & b matching x & c",
    "a - b matching x + c & d",
    "a - f(b & c matching x)",
    "[a - b, c - d matching x]",
    "if n - 1 > 0 then a - b else a - c matching x",
  )
  expect parser.parse("print {run}", 0).size == 1
}

// Ames owns and has signed for 0+00 to 10+00, but his consent stops at 4+00.
fn with_consents(script: Str) -> Text {
  on_line("""
    table parcels
      | id  | from | to    | owner
      | P-1 | 0+00 | 10+00 | Ames
    table agreements
      | id  | from | to    | owner
      | A-1 | 0+00 | 10+00 | Ames
    table consents
      | id  | from | to   | owner
      | C-1 | 0+00 | 4+00 | Ames
    table wetlands
      | id  | from | to
      | W-1 | 3+00 | 6+00
    {script}
    """)
}

test "an `&` straight after the `matching` of a `-` is refused" {
  refusal = with_consents(
    each(
      "print parcels - agreements matching owner & consents matching owner",
      "print parcels fn wet_gaps(land) = land - consents matching owner & wetlands",
    )
  )
  expect refusal.starts_with("s:13: ") and refusal.contains("use parentheses")
}

test "an `&` that can be read two ways is refused on its own line, with both readings" {
  (run, readings) = each(
    ("p - q matching x\n& r", "`a - (b & c) matching x` or `(a - b matching x) & c`"),
    (
      "o + p - q & r matching y matching x\n& s\nmatching y",
      "`a - (b & c matching y) matching x` or `(a - b matching x) & c matching y`",
    ),
  )
  expect outcome("fn never_called() = {run}")
    == "s:2: `&` after the `matching` of a `-` can be read two ways: use parentheses, as in {readings}"
}

test "an `&` after a `-` is accepted if it can be read only one way" {
  (chain, answer) = each(
    ("parcels - agreements & consents", "4+00 to 10+00 (parcels P-1)"),
    (
      "parcels - (agreements & consents matching owner) matching owner",
      "4+00 to 10+00 (parcels P-1)",
    ),
    ("(parcels - consents matching owner) & wetlands", "4+00 to 6+00 (parcels P-1; wetlands W-1)"),
    (
      "parcels & consents matching owner & wetlands",
      "3+00 to 4+00 (parcels P-1; consents C-1; wetlands W-1)",
    ),
    ("parcels - consents matching owner - agreements & wetlands", "6+00 to 10+00 (parcels P-1)"),
  )
  expect with_consents("print {chain}") == answer
}

test "no operator but `&`, `+` and `-` can be applied to what `matching` gives" {
  operator = each(Operator.all)
  if operator is :overlay | :plus | :minus { return }

  first = "parcels {each("-", "&")} consents matching owner"
  side = each("wetlands", "2", "$2", "5+00", "true")
  expect with_consents("print {first} {operator.symbol} {side}").starts_with("s:13: ")
}

test "a run goes on after an `else` and a `matching` only if parentheses end the `if`" {
  expect outcome("print a - if p then q else b matching x\n- c matching x")
    == "s:2: `-` after an `else` and a `matching` can be read two ways: use parentheses, as in "
      + "`a - (if … else b - c) matching x` or `(a - if … else b matching x) - c`"
  expect grouping("a - if p then q else b matching x") == "(a - (if p then q else b))"

  run = each("(a - if p then q else b matching x) - c", "a - (if p then q else b) matching x - c")
  expect grouping(run) == "((a - (if p then q else b)) - c)"
}

test "a `matching` that would cut short an `else` is refused" {
  run = each(
    "a - if p then q else c matching x",
    "a & if p then q else c matching x",
    "a + b & if p then q else c matching x",
    "a - b & if p then q else c matching x matching x",
  )
  expect outcome("print {run} {each("&", "+", "-")} d").contains("can be read two ways")
}

type Sign = overlay | plus | minus
data DrawnLink { sign: Sign, operand: u8, is_matched: Bool, follows_parenthesis: Bool }

const operands: List<Text> = ["agreements", "easements", "(agreements - wetlands)", "1+00 to 19+00"]

fn DrawnLink.written(self) -> Text {
  operand = operands[Int(@operand) % operands.size]
  suffix = if @is_matched { " matching owner" } else { "" }
  match @sign {
    :overlay => " & {operand}{suffix}"
    :minus => " - {operand}{suffix}"
    :plus => " + {operand}"
  }
}

test "a chain is refused just when its `matching` is unclear" (links: List<DrawnLink>) {
  var chain = "parcels", has_unmatched = false, ends_in_matched_minus = false, is_unclear = false
  for link in links.first_items(6) {
    if link.follows_parenthesis {
      chain = "({chain})"
      has_unmatched = false
      ends_in_matched_minus = false
    }

    chain.add(link.written())
    if link.sign == :overlay and ends_in_matched_minus { is_unclear = true }
    ends_in_matched_minus = link.sign == :minus and link.is_matched
    if link.sign != :plus {
      if link.is_matched and has_unmatched { is_unclear = true }
      if not link.is_matched { has_unmatched = true }
    }

    expect among_neighbors(chain).contains("use parentheses") == is_unclear
  }
}

// An operator and its right side, which may be followed by a `matching` for it and one for an
// earlier operator.
data Step { sign: u8, is_choice: Bool, matchings: u8 }

test "adding `matching` keeps a run's order, or the run is refused" (steps: List<Step>) {
  var plain = "a", matched = "a"
  for at, step in steps.first_items(8) {
    side = if step.is_choice { "if p then q else b{at}" } else { "b{at}" }
    link = " {["&", "+", "-"][Int(step.sign) % 3]} {side}"
    longer = matched + link + " matching x".repeat(Int(step.matchings) % 3)
    order = grouping(longer) catch _ { continue }

    plain.add(link)
    matched = longer
    expect order == grouping(plain)
  }
}

test "in a chain that ends in `matching`, Ames's agreement never counts on Boyd's land" {
  step = [" - agreements", " & agreements", " - easements", " & easements", " - wetlands"]
  matched = ["", " matching owner"]
  chain = "parcels{each(step)}{each(matched)}{each(step)}{each(matched)} matching owner"
  script = "{neighbors}\nprint ({chain}) & 10+00 to 20+00"
  answer = on_line(script)

  // Some chains match the wetland, which has no owner, just where the agreement lies on it.
  expect answer == on_line(script.replace("14+00", "10+00"))
    or answer == "s:14: there's no `owner` in wetlands W-1"
}

test "of two mistakes in one run, the same one always comes first" {
  (run, refusal) = each(
    // An earlier operator with no `matching` comes before an `&` that can be read two ways.
    ("a - b\n- c matching x\n& d", "s:2: `matching` applies to one operator"),
    // But it waits for the end of the run, so any other mistake in the run comes before it.
    ("a - b - c matching x\n- )", "s:2: expected a value"),
    ("a - b - c matching x - (d\n- e\n- f matching x)", "s:3: `matching` applies to one operator"),
    ("a - b - if p then q else c matching x\n- d", "s:2: `-` after an `else`"),
    ("a - b + if p then q else c matching\n5", "s:2: expected a label"),
    // The other two are refused as soon as they've been read.
    ("a - b matching x\n& c\n- d - e matching x", "s:2: `&` after the `matching` of a `-`"),
    ("a - b matching x\n& c\n- )", "s:2: `&` after the `matching` of a `-`"),
    ("a - b matching x\n& c matching\n5", "s:3: expected a label"),
    ("a - if p then q else b matching x\n& )", "s:2: `&` after an `else`"),
    ("a - if true then b else a matching x\n- b matching x", "s:2: `-` after an `else`"),
  )
  expect outcome("print {run}").starts_with(refusal)
}
