// Scripts with reroutes.
import tasks
import ./scripts { outcome }

const declared = "line 0+00 to 42+00, 40+00 to 80+00"
const first = "reroute R1 replaces 10+00 to 16+00 with 10+00 to 19+00"
const second = "reroute R2 replaces 15+00@R1 to 25+00 with 100+00 to 103+00"

// Runs a script after the first reroute, so that it begins on line 3.
fn after_r1(script: Str) -> Text { outcome("{declared}\n{first}\n{script}") }

test "the line runs over the new ground, and a reroute's name is what's left of that" {
  expect after_r1("print length(line), R1") == "8,500 10+00 to 19+00@R1"
  expect after_r1("print 17+00@1 - 17+00@R1, 41+00@2 - 0+00, 9+00 + 300") == "300 4,600 12+00@R1"
  expect after_r1("{second} print length(line), R1, R2")
    == "7,500 10+00 to 15+00@R1 100+00 to 103+00"
  expect after_r1("reroute R2 replaces 10+00 to 16+00@1 with 0+00 to 1+00 print R1, 19+00@R1")
    == "nothing 16+00@1"
}

test "a reroute can replace either end of the line" {
  expect outcome(
    "line 0+000 to 2+000 reroute all replaces 0+000 to 2+000 with 5+000 to 5+500 "
      + "print line, start(line), end(line), 2+000 - 0+000"
  ) == "5+000 to 5+500 5+000 5+500 500"
}

test "a station on abandoned ground is refused, with the reroute that abandoned it" {
  expect outcome(
    "{declared} reroute creek replaces 10+00 to 16+00 with 10+00 to 13+00 print 15+00 - 0+00"
  ) == "s:1: station 15+00 is on ground that creek abandoned"
  expect after_r1("{second} print 12+00@1") == "s:3: station 12+00@1 is on ground that R1 abandoned"
  expect after_r1("{second} print 16+00@1") == "s:3: station 16+00@1 is on ground that R2 abandoned"
  expect after_r1("{second} print 15+50")
    == "s:3: station 15+50 is on ground that R1 and R2 abandoned"
}

test "a bare station is refused if it could also mean abandoned ground" {
  expect after_r1("print 12+00 - 0+00")
    == "s:3: station 12+00 could mean more than one place, counting ground that R1 abandoned: "
      + "add its leg, as in 12+00@R1"
  expect after_r1("print 16+00")
    == "s:3: station 16+00 could mean more than one place: add its leg, as in 16+00@1 or 16+00@R1"
}

test "new ground goes by its reroute's name alone" {
  leg = each("3", "r1", "R2")
  expect after_r1("print 12+00@{leg}") == "s:3: station 12+00@{leg} isn't on leg {leg} of the line"
}

test "a reroute is refused anywhere but straight after the line" {
  misplaced = "a reroute has to come straight after `line`"
  expect outcome("{first}\n{declared}") == "s:1: {misplaced}"
  expect after_r1("{each("let x = 1", "fn f() = 1", "print 1")} {second}") == "s:3: {misplaced}"
  expect after_r1("table t\n| id | from | to\n{second}") == "s:5: {misplaced}"
}

test "both of a reroute's pairs have to run forward" {
  expect after_r1("reroute R2 replaces 30+00 to {each("30+00", "29+00")} with 0+00 to 1+00")
    .starts_with("s:3: a stretch has to end after it starts")
  expect after_r1("reroute R2 replaces 30+00 to 31+00 with 1+00 to {each("1+00", "0+00")}")
    .starts_with("s:3: a leg's markers have to count up")
  expect after_r1("reroute R2 replaces 30+00 to 31+00 with 1+00@1 to 2+00")
    == "s:3: new ground goes by its reroute's name, so leave out the `@` here"
}

test "a reroute needs a name of its own" {
  rest = "replaces 30+00 to 31+00 with 0+00 to 1+00"
  name = each("R1", "line", "abandoned")
  expect after_r1("reroute {name} {rest}") == "s:3: `{name}` is already defined"
  expect after_r1("reroute sum {rest}")
    == "s:3: `sum` is a built-in function, so choose another name"
  expect after_r1("let R1 = 1") == "s:3: `R1` is already defined"
  expect outcome("let R1 = 1\n{declared}\n{first}") == "s:3: `R1` is already defined"
}

test "a script with no reroute keeps the names that it had" {
  expect outcome(
    "{declared} let reroute = 1 let with = 2 let abandoned = 3 print reroute + with + abandoned"
  ) == "6"
}

test "an old row stays on the ground that it was listed on" {
  table =
    "table t\n| id | from | to\n| a | 0+00 | 20+00\n| b | 11+00 | 12+00\n| c | 41+00@2 | 50+00\n"
  expect after_r1("{table} print t, R1 - t")
    == "0+00 to 10+00 (t a), 16+00@1 to 20+00 (t a), 41+00@2 to 50+00 (t c) 10+00 to 19+00@R1"
}

// Prints a table of one row, after both reroutes. The row is on line 5.
fn with_row(from: Str, to: Str, after: Str) -> Text {
  table = "table t\n| id | from | to | After reroute\n| a | {from} | {to} | {after}\n"
  after_r1("{second} {table} print t")
}

test "a row is read on the line as the reroute that it names left it" {
  expect with_row("5+00", "12+00", "") == "5+00 to 10+00 (t a)"
  expect with_row("5+00", "12+00@R1", each("R1", "R2")) == "5+00 to 12+00@R1 (t a)"
  expect with_row("5+00", "30+00", "R1") == "5+00 to 15+00@R1 (t a), 25+00 to 30+00 (t a)"
  expect with_row("5+00", "30+00", "R2") == "5+00 to 30+00 (t a)"
  expect with_row("17+00@R1", "22+00", "R1") == "nothing"
}

test "a row's stations are refused as they would have been then" {
  expect with_row("5+00", "12+00", "R1")
    .starts_with("s:5: station 12+00 could mean more than one place")
  expect with_row("5+00", "12+00@1", "R1") == "s:5: station 12+00@1 is on ground that R1 abandoned"
  expect with_row("5+00", "22+00", "R2") == "s:5: station 22+00 is on ground that R2 abandoned"
  expect with_row("5+00", "101+00", "R1").starts_with("s:5: station 101+00 isn't on the line")
  expect with_row("5+00", "12+00@R1", "").starts_with("s:5: station 12+00@R1 is on new ground")
  expect with_row("14+00", "12+00", "")
    == "s:5: a stretch has to end after it starts, but this is 14+00 to 12+00"
}

test "`after_reroute` has to name a reroute, even in a script with none" {
  name = each("R3", "r1", "line", "1")
  expect with_row("0+00", "1+00", name)
    == "s:5: `after_reroute` is `{name}`, but no reroute has that name"

  table = "{declared} table t\n| id | from | to | after_reroute\n| a | 0+00 | 1+00 |"
  expect outcome("{table}\nprint t") == "0+00 to 1+00 (t a)"
  expect outcome("{table} R1") == "s:3: `after_reroute` is `R1`, but no reroute has that name"
}

// R1 abandons all of A-2 and some of A-1. R2 abandons the ground next to that.
const records = """
  table parcels
    | id  | from | to    | owner
    | P-1 | 0+00 | 30+00 | Ames
  table agreements
    | id  | from  | to    | owner | bonus
    | A-1 | 0+00  | 20+00 | Ames  | $500
    | A-2 | 11+00 | 12+00 | Ames  | $70
    | A-3 | 25+00 | 30+00 | Ames  | $4

  """

// Runs a script after both reroutes and those tables, so that it begins on line 11.
fn after_r2(script: Str) -> Text { after_r1("{second} {records}{script}") }

test "`abandoned` has each record's abandoned parts, and never joins two reroutes'" {
  expect after_r2("print abandoned.agreements")
    == "10+00@1 to 16+00@1 (agreements A-1), 11+00@1 to 12+00@1 (agreements A-2), "
      + "16+00@1 to 20+00@1 (agreements A-1)"
  expect after_r2("print flatten(abandoned.parcels)")
    == "10+00@1 to 16+00@1 (parcels P-1), 16+00@1 to 25+00@1 (parcels P-1)"
  expect after_r2("print (abandoned + R2).agreements") == after_r2("print abandoned.agreements")
}

test "abandoned ground is overlaid and priced like the line's, but never meets it" {
  expect after_r2("print abandoned.parcels - abandoned.agreements matching owner")
    == "20+00@1 to 25+00@1 (parcels P-1)"
  expect after_r2("print price(abandoned.agreements, $2), line & abandoned") == "$2,000.00 nothing"
  expect after_r2("print length(widen(line, 99999) & abandoned), length(abandoned - line)")
    == "0 1,500"
}

test "`widen`, `start`, `end` and `runs` refuse abandoned ground" {
  (name, rest) = each(("widen", ", 0"), ("start", ""), ("end", ""), ("runs", ""))
  expect after_r2("print {name}({each("abandoned", "line + abandoned.parcels")}{rest})")
    == "s:11: `{name}` doesn't work on abandoned ground"
}

test "`abandoned` has the tables listed so far, and only in a script with a reroute" {
  expect after_r1("print abandoned {records} print length(abandoned)") == "nothing\n600"
  expect outcome("{declared} print abandoned") == "s:1: `abandoned` isn't defined"
  expect after_r1("table abandoned\n| id | from | to") == "s:3: `abandoned` is already defined"
}

test "a cut record is one item, on the line and in `abandoned`" {
  expect after_r1(
    "{records} print count(agreements), map(agreements, length), sum(agreements, a => a.bonus)"
  ) == "2 [1,400, 500] $504.00"
  expect after_r1("{records} print agreements.where(a => length(a) > 1200)")
    == "0+00 to 10+00 (agreements A-1), 16+00@1 to 20+00 (agreements A-1)"
  expect after_r1("{records} print agreements.group(length).map(g => [count(g), length(g)])")
    == "[[1, 1,400], [1, 500]]"
  expect after_r2("print map(abandoned.agreements, length), count(abandoned)") == "[1,000, 100] 3"
}

test "a cut record stays one item through all but `&`, `-` and `flatten`" {
  whole = each(
    "widen(parcels, 1000)",
    "(parcels + agreements).parcels",
    "parcels.where(p => true)",
    "parcels + abandoned.parcels",
    "abandoned.parcels + parcels",
  )
  expect after_r2("print count({whole})") == "1"

  parts = each(
    "parcels & line",
    "line & parcels",
    "parcels - R2",
    "flatten(parcels)",
    "parcels - abandoned matching owner",
    "parcels & parcels matching owner",
  )
  expect after_r2("print count({parts})") == "2"
}

test "a record that's added twice counts twice, whether or not it's cut" {
  expect after_r2("print map(parcels + parcels, length)") == "[1,500, 1,500]"
  expect after_r2("print map(parcels + widen(parcels, 0, 1) + parcels, length)")
    == "[1,500, 1,502, 1,500]"
  expect after_r2(
    "let p = parcels let gone = abandoned.parcels print map(p + (p + gone) + gone, length)"
  ) == "[3,000, 3,000]"
}

test "a report pays a cut record's bonus once" {
  report = `report "T" for a in agreements + abandoned.agreements by owner { total "B" = sum(a, s => s.bonus) }`
  expect after_r2(report).contains("Total  $574.00")
}

test "`where` keeps the order of parts that start together" {
  table = "table t\n| id | from | to\n| a | 12+00 | 20+00\n| b | 0+00 | 20+00\n"
  expect after_r1("{table} print t.where(s => true)") == after_r1("{table} print t")
}

test "new ground that's been cut is one item too" {
  expect after_r1("reroute R2 replaces 12+00@R1 to 13+00@R1 with 0+00 to 1+00 print count(R1), R1")
    == "1 10+00 to 12+00@R1, 13+00@R1 to 19+00@R1"
}

const every_feature = """
  {declared} {first} {second} {records}
  table t
    | id | from | to       | after_reroute
    | a  | 5+00 | 17+00@R1 | R1
  print t + abandoned, R1 - parcels, widen(t, 9), end(R2) + 1, group(abandoned, length), runs(t)
  export line + abandoned export t with after_reroute
  """

test "the script that's damaged below is sound" {
  expect outcome(every_feature).starts_with("5+00 to 15+00@R1 (t a), 10+00@1 to 16+00@1")
}

// Each change replaces one byte with another of the script's, or deletes it.
test "a damaged script with reroutes never crashes the program" (changes: List<(u16, u16?)>) {
  var bytes = copy every_feature.bytes
  for (position, source) in changes.first_items(3) {
    at = Int(position) % bytes.size
    if source is some(from) {
      bytes[at] = bytes[Int(from) % bytes.size]
    } else {
      _ = bytes.remove(at)
    }
  }

  _ = tasks.isolated(
    limits: tasks.Limits { cpu: :total(5s), memory: 1 << 28 },
    () => outcome(bytes.utf8_lossy()).size,
  )
}

test "the longest line that has room for its abandoned ground can be rerouted" {
  longest = "line 0+00 to 720575940379279+34 reroute R replaces 0+00 to 720575940379279+34 with"
  table = "table t\n| id | from | to\n| a | 0+00 | 720575940379279+34\n"
  expect outcome("{longest} 0+00 to 0+01 {table} print abandoned")
    == "0+00@1 to 720575940379279+34@1 (t a)"
  expect outcome("{longest} 0+00 to 0+02") == "s:1: the line is too long to measure"
}
