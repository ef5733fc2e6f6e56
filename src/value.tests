// A figure names the records behind it, however many steps lie between them.
import tasks
import ./scripts { outcome }

// Each form makes the whole line out of `E`, which is the expression so far, and `T`, which is a
// table that hasn't been used yet. Its one record lies on the whole line.
const forms: List<Text> = [
  "E & T",
  "T & E",
  "E + T",
  "(E & T) - (line - line)",
  "T - (if length(E) > 0 then line - line else line)",
  "(E & base) & (T & base) matching side",
  "start(E) to end(T)",
  "start(line) to (start(T) + length(E))",
  "widen(E, length(T))",
  "widen(T, 0, count(E))",
  "widen(E, number(T.width))",
  "flatten(E + T)",
  "if length(T) > 0 then E else line",
  "if length(E) == 0 then line else T",
  "if length(E) > 0 or false then T else line",
  "if not (length(E) < 0 and false) then T else line",
  "if -length(E) < 0 and T.rate > $0 then line else line",
  "E.where(s => length(T) > 0)",
  "T.where(s => length(s & E) > 0)",
  "(x => x & T)(E)",
  "(if count(E) > 0 then (x => x) else flatten)(T)",
  "(if count(E) > 0 then flatten else runs)(T)",
  "\{ let x = E let y = T return x & y }",
  "widen(line, count(runs(E + T)))",
  "widen(line, count(group(E, s => T.rate)))",
  "widen(line, count(values(E & T, \"rate\")))",
  "widen(line, count(map(E, s => T)))",
  "widen(line, count([E].where(x => count(T) > 0)))",
  "widen(line, sum(if count(E) > 0 then [count(T)] else []))",
  "widen(line, sum(E, s => count(T)))",
  "widen(line, min(count(E), count(T)))",
  "widen(line, max([count(E), count(T)]))",
  "widen(line, price(E, T.rate) / $1)",
  "widen(line, price(T, s => $1 * count(E)) / $1)",
  "widen(line, round(count(E), count(T)))",
  "widen(line, round_up(count(E) / 3) + round_down(count(T) / 3))",
]

test "every built-in function that gives a value has a form" {
  for builtin in Builtin.all {
    expect builtin == :refuse or forms.any(form => form.contains("{builtin.name}("))
  }
}

fn table(name: Str) -> Text {
  "table {name}\n| id | from | to | side | rate | width\n| R | 0+00 | 1+00 | left | $2 | 5\n"
}

// Applies the forms in turn, and expects the figure to name every table that they used.
fn check_chain(chain: [Text]) {
  var script = "line 0+00 to 1+00\n{table("unused")}", expression = "first"
  var used: List<Text> = ["first"]
  if chain.any(form => form.contains("base")) { used.push("base") }
  for at, form in chain {
    used.push("t{at}")
    expression = "({form.replace("T", "t{at}").replace("E", expression)})"
  }

  for name in used { script.add(table(name)) }
  script.add(
    `report "" for u in unused by id { show "A" = X show "B" = length(X) }`.replace("X", expression)
  )

  citation = used.map(name => "{name} R").join("; ")
  details = outcome(script).lines().last_items(2).map(line => line.words().list().join(" "))
  expect details == ["A 0+00 to 1+00 100 {citation}", "B 100 {citation}"]
}

test "a figure keeps its records through any two forms" {
  for inner in forms {
    for outer in forms { check_chain([inner, outer]) }
  }
}

test "a figure keeps its records through a longer chain" (choices: List<u16>) {
  check_chain(choices.first_items(8).map(choice => forms[Int(choice) % forms.size]))
}

const crowd = 2000

// Each table has that many records, one for each station.
fn crowded(name: Str) -> Text {
  var text = "table {name}\n| id | from | to | rate\n"
  for n in 0..crowd { text.add("| {n} | {n}+00 | {n + 1}+00 | $2\n") }
  text
}

// The tables take a few megabytes. A copy of one table's ids for each record of another takes 32.
fn in_little_memory(script: Str) -> Text {
  job = "line 0+00 to {crowd}+00\n{crowded("parcels")}{crowded("agreements")}{script}"
  tasks.isolated(limits: tasks.Limits { memory: 16 << 20 }, () => outcome(job))
}

test "the terms of a sum share the records behind one rate" {
  average = "let average = price(agreements, a => a.rate) / length(agreements)"
  expect in_little_memory("{average} print length(parcels) * average") == "$400,000.00"
  expect in_little_memory("{average} print sum(parcels, p => length(p) * average)") == "$400,000.00"
}

// Each is about one parcel, `p`, and has all the agreements behind it.
const figures_with_a_table: List<Text> = [
  "length(p) * one",
  "length(p) * one * other_one",
  "max(length(p), one)",
  "if one > 0 then length(p) else 0",
  "price(p, s => $1 * one) / $1",
  "length(p & corridor)",
  "length(p & picked)",
  "length(widen(p, one - 1))",
  "length(p) * min(count(agreements), 1)",
]

// Each works out `F` for every parcel, and comes to 100 for each.
const ways_through_parcels: List<Text> = [
  "sum(parcels, p => F)",
  "sum(parcels.map(p => [F]), sum)",
  "price(parcels, p => $0.01 * (F)) / $1",
  "length(parcels.where(p => (F) > 0))",
  "sum(parcels.group(p => F), length)",
]

test "no figure needs a copy of a table for each record of another" {
  set_time_limit(120s)
  shared = """
    let one = count(agreements) / {crowd}
    let other_one = count(parcels) / {crowd}
    let corridor = start(agreements) to end(agreements)
    let picked = agreements.where(a => one > 0)
    """
  total = each(ways_through_parcels).replace("F", each(figures_with_a_table))
  expect in_little_memory("{shared}\nprint {total}") == "200,000"
}

test "the records behind a test don't pile up as stretches are used again" {
  step = each("flatten(x + x)", "line & (x + x)", "x.where(s => length(x) > 0)")
  again = "fn again(n, x) = if n == 0 then x else again(n - 1, {step})"
  first = "(parcels & 0+00 to 1+00).where(p => p.rate > $0)"
  expect in_little_memory("{again} print length(again(20, {first}))") == "100"
}

test "calls that each read a whole table's label keep one list of its records" {
  expect in_little_memory("print count(parcels.where(p => p.rate == agreements.rate))") == "2,000"
}

test "`where` keeps no records for the stretches that it drops" {
  expect in_little_memory("print count(parcels.where(p => length(parcels - p) == 0))") == "0"
}
