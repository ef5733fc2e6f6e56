import ./scripts { outcome }

test "numbers and money are exact" {
  expect outcome("print 0.1 + 0.2, 1 / 3, 1 / 3 * 3, -2 - 3, 40% * 5") == "0.3 1/3 1 -5 2"
  expect outcome("print $1.10 * 3, 2 * $4, $1 / 8, $9 / $2, -$1 + $3 - $1")
    == "$3.30 $8.00 $0.125 4.5 $1.00"
}

test "values of one kind compare" {
  expect outcome("print 1 < 2, 2 < 2, 2 <= 2, 3 <= 2, 3 > 2, 2 > 2, 2 >= 2, 1 >= 2")
    == "true false true false true false true false"
  expect outcome(`print $1 == $1.00, "a" + "b" != "ab", "2026-12-31" < "2027-01-01", true == false`)
    == "true false true false"
}

test "kinds don't mix" {
  expect outcome("print $1 + 1") == "s:1: `+` doesn't work on the amount $1.00 and the number 1"
  expect outcome("print $1 + -1") == "s:1: `+` doesn't work on the amount $1.00 and the number -1"
  expect outcome("print $1 * $1")
    == "s:1: `*` doesn't work on the amount $1.00 and the amount $1.00"
  expect outcome(`print "7" == 7`) == "s:1: `==` doesn't work on the text \"7\" and the number 7"
  expect outcome("print if 1 then 2 else 3")
    == "s:1: expected true or false, but found the number 1"
}

test "numbers in a table's cells aren't ordered or added as if they were words" {
  easements = """
    line 0+00 to 1+00
    table easements
      | id  | from | to   | width | workspace
      | E-1 | 0+00 | 1+00 | 50    | 25
      | E-2 | 0+00 | 1+00 | 100   | 25
    """
  advice = "are texts: to calculate with them, use `number(…)`"
  expect outcome("{easements}\nprint max(values(easements, \"width\"))")
    == "s:6: \"100\" and \"50\" {advice}"
  expect outcome("{easements}\nprint easements.map(e => number(e.width + e.workspace))")
    == "s:6: \"50\" and \"25\" {advice}"
}

test "texts that hold numbers give the numbers' answer, or are refused" (a: i16, b: i16) {
  comparisons = ["X < Y", "X <= Y", "X > Y", "X >= Y"]
  figures = ["number(X + Y)", "number(min(X, Y))", "number(max([X, Y]))"]
  for (x, y) in [("{a}", "{b}"), ("{a}.5", "{b}"), ("{a}", "{a}.0")] {
    for form in comparisons[..] + figures {
      answer = outcome("print " + form.replace("X", "\"{x}\"").replace("Y", "\"{y}\""))
      expect answer == outcome("print " + form.replace("X", x).replace("Y", y))
        or answer.ends_with("use `number(…)`")
    }
  }
}

test "other texts are ordered and joined as they're spelled" {
  expect outcome(`print "P-10" < "P-9", "20261231" < "20270101", "007" == "7", "007" + "-" + "12"`)
    == "true true false 007-12"
}

// Boyd's agreement is live on 8 January 2027, and Ames's has expired.
fn with_expiry(expired: Str, live: Str, script: Str) -> Text {
  outcome("""
    line 0+00 to 20+00
    table parcels
      | id  | from  | to    | owner
      | P-1 | 0+00  | 10+00 | Ames
      | P-2 | 10+00 | 20+00 | Boyd
    table agreements
      | id  | from  | to    | owner | expires
      | A-1 | 0+00  | 10+00 | Ames  | {expired}
      | A-2 | 10+00 | 20+00 | Boyd  | {live}
    {script}
    """)
}

test "an expired agreement doesn't pass for a live one" {
  gaps = `print parcels - agreements.where(a => a.expires >= "1/8/2027") matching owner`
  expect with_expiry("3/1/2026", "6/30/2028", gaps)
    == `s:10: "3/1/2026" and "1/8/2027" can't be put in order: `
      + "if they're dates, write both like 2027-01-08"

  script = gaps.replace("1/8/2027", "2027-01-08")
    + ` print min(values(agreements, "expires")), max("Ames", "Boyd")`
    + ` print "3/1/2026" == "3/1/2026", "P-1" < "P-2", "12.5" < "13.5"`
  expect with_expiry("2026-03-01", "2028-06-30", script)
    == "0+00 to 10+00 (parcels P-1)\n2026-03-01 Boyd\ntrue true true"
}

type Year = Int where 1990 <= it <= 2040
type Month = Int where 1 <= it <= 12
type Day = Int where 1 <= it <= 28
data Date { year: Year, month: Month, day: Day }

// Ways to write the date with its parts set apart. Only the first is the form that's accepted.
fn Date.spellings(self) -> List<Text> {
  (mm, dd) = (@month.zero_pad(2), @day.zero_pad(2))
  name = "JanFebMarAprMayJunJulAugSepOctNovDec"[3 * @month - 3..3 * @month]
  [
    "{@year}-{mm}-{dd}",
    "{@month}/{@day}/{@year}",
    "{dd}.{mm}.{@year}",
    "{mm}-{dd}-{@year}",
    "{@year}-{@month}-{@day}",
    "{@year}/{mm}/{dd}",
    "{(@year % 100).zero_pad(2)}-{mm}-{dd}",
    "{name} {@day}, {@year}",
    "{dd}{name}{@year}",
    " {@year}-{mm}-{dd}",
    in_wide_digits("{@month}/{@day}/{@year}"),
  ]
}

fn in_wide_digits(take text: Text) -> Text {
  for digit, wide in "０１２３４５６７８９".char_list() { text = text.replace("{digit}", "{wide}") }
  text
}

test "dates are put in calendar order, or refused with both texts" (a: Date, b: Date) {
  first = (a.year, a.month, a.day)
  second = (b.year, b.month, b.day)
  for i, x in a.spellings() {
    for j, y in b.spellings() {
      for (form, by_calendar) in [
        ("X < Y", first < second),
        ("X <= Y", first <= second),
        ("X > Y", first > second),
        ("X >= Y", first >= second),
        ("min(X, Y) == X", first <= second),
        ("max([X, Y]) == X", first >= second),
      ] {
        answer = outcome("print " + form.replace("X", "\"{x}\"").replace("Y", "\"{y}\""))
        is_refused = ["\"{x}\"", "\"{y}\"", "like 2027-01-08"].all(part => answer.contains(part))
        expect answer == "{by_calendar}" or (is_refused and (i, j) != (0, 0))
      }
    }
  }
}

test "a text with two runs of digits isn't ordered, unless both are dates or both numbers" {
  several =
    each("3/2026", "T2N R3W", "12.5", "1,250", "2027-01-08", "2027-01-08 9:00", "2027-01-080")
  other = each("", "never", "March 2026", "2027-1-8")
  comparison = each("\"{several}\" < \"{other}\"", "\"{other}\" >= \"{several}\"")
  expect outcome("print {comparison}").ends_with("write both like 2027-01-08")
  expect outcome(`print "2027-01-08" < "2028"`).ends_with("write both like 2027-01-08")
}

test "dates in any form can still be told apart, joined, or picked from a list of one" {
  expect outcome(`let d = "3/1/2026" print d == "2026-03-01", d != "1/8/2027", d + "?", min([d])`)
    == "false true 3/1/2026? 3/1/2026"
  expect outcome(`print "March 2026" > "January 2027", "1,250" < "1,300.5"`) == "true true"
}
