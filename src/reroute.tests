// Scripts with reroutes.
import ./scripts { after_r1, outcome, r1, r2, run, two_legs }

test "the line runs over the new ground, and a reroute's name is what's left of that" {
  expect after_r1("print length(line), R1") == "8,500 10+00 to 19+00@R1"
  expect after_r1("print 17+00@1 - 17+00@R1, 41+00@2 - 0+00, 9+00 + 300") == "300 4,600 12+00@R1"
  expect after_r1("{r2} print length(line), R1, R2") == "7,500 10+00 to 15+00@R1 100+00 to 103+00"
  expect after_r1("reroute R2 replaces 10+00 to 16+00@1 with 0+00 to 1+00 print R1, 19+00@R1")
    == "nothing 16+00@1"
}

test "a reroute can replace either end of the line" {
  expect outcome(
    "line 0+000 to 2+000 reroute all replaces 0+000 to 2+000 with 5+000 to 5+500 "
      + "print line, start(line), end(line), 2+000 - 0+000"
  ) == "5+000 to 5+500 5+000 5+500 500"
}

test "a station on abandoned ground is refused, with the reroute that abandoned it" {
  expect outcome(
    "{two_legs}\nreroute creek replaces 10+00 to 16+00 with 10+00 to 13+00\nprint 15+00 - 0+00"
  ) == "s:3: station 15+00 is on ground that creek abandoned"
  expect after_r1("{r2} print 12+00@1") == "s:3: station 12+00@1 is on ground that R1 abandoned"
  expect after_r1("{r2} print 16+00@1") == "s:3: station 16+00@1 is on ground that R2 abandoned"
  expect after_r1("{r2} print 15+50") == "s:3: station 15+50 is on ground that R1 and R2 abandoned"
}

test "a bare station is refused if it could also mean abandoned ground" {
  expect after_r1("print 12+00 - 0+00")
    == "s:3: station 12+00 could mean more than one place, counting ground that R1 abandoned: "
      + "add its leg, as in 12+00@R1"
  expect after_r1("print 16+00")
    == "s:3: station 16+00 could mean more than one place: add its leg, as in 16+00@1 or 16+00@R1"
}

test "new ground goes by its reroute's name alone" {
  leg = each("3", "r1", "R2")
  expect after_r1("print 12+00@{leg}") == "s:3: station 12+00@{leg} isn't on leg {leg} of the line"
}

test "a reroute is refused anywhere but straight after the line" {
  misplaced = "a reroute has to come straight after `line`"
  expect outcome("{r1}\n{two_legs}") == "s:1: {misplaced}"
  expect after_r1("{each("let x = 1", "fn f() = 1", "print 1")} {r2}") == "s:3: {misplaced}"
  expect after_r1("table t\n| id | from | to\n{r2}") == "s:5: {misplaced}"
}

test "both of a reroute's pairs have to run forward" {
  expect after_r1("reroute R2 replaces 30+00 to {each("30+00", "29+00")} with 0+00 to 1+00")
    .starts_with("s:3: a stretch has to end after it starts")
  expect after_r1("reroute R2 replaces 30+00 to 31+00 with 1+00 to {each("1+00", "0+00")}")
    .starts_with("s:3: a leg's markers have to count up")
  expect after_r1("reroute R2 replaces 30+00 to 31+00 with 1+00@1 to 2+00")
    == "s:3: new ground goes by its reroute's name, so leave out the `@` here"
}

test "a reroute needs a name of its own" {
  rest = "replaces 30+00 to 31+00 with 0+00 to 1+00"
  name = each("R1", "line", "abandoned")
  expect after_r1("reroute {name} {rest}") == "s:3: `{name}` is already defined"
  expect after_r1("reroute sum {rest}")
    == "s:3: `sum` is a built-in function, so choose another name"
  expect after_r1("let R1 = 1") == "s:3: `R1` is already defined"
  expect outcome("let R1 = 1\n{two_legs}\n{r1}") == "s:3: `R1` is already defined"
}

test "a script with no reroute keeps the names that it had" {
  expect outcome(
    "{two_legs} let reroute = 1 let with = 2 let abandoned = 3 print reroute + with + abandoned"
  ) == "6"
}

test "an old row stays on the ground that it was listed on" {
  table =
    "table t\n| id | from | to\n| a | 0+00 | 20+00\n| b | 11+00 | 12+00\n| c | 41+00@2 | 50+00\n"
  expect after_r1("{table} print t, R1 - t")
    == "0+00 to 10+00 (t a), 16+00@1 to 20+00 (t a), 41+00@2 to 50+00 (t c) 10+00 to 19+00@R1"
}

// Prints a table of one row, after both reroutes. The row is on line 5.
fn with_row(from: Str, to: Str, after: Str) -> Text {
  table = "table t\n| id | from | to | After reroute\n| a | {from} | {to} | {after}\n"
  after_r1("{r2} {table} print t")
}

test "a row is read on the line as the reroute that it names left it" {
  expect with_row("5+00", "12+00", "") == "5+00 to 10+00 (t a)"
  expect with_row("5+00", "12+00@R1", each("R1", "R2")) == "5+00 to 12+00@R1 (t a)"
  expect with_row("5+00", "30+00", "R1") == "5+00 to 15+00@R1 (t a), 25+00 to 30+00 (t a)"
  expect with_row("5+00", "30+00", "R2") == "5+00 to 30+00 (t a)"
  expect with_row("17+00@R1", "22+00", "R1") == "nothing"
}

test "a row's stations are refused as they would have been then" {
  expect with_row("5+00", "12+00", "R1")
    .starts_with("s:5: station 12+00 could mean more than one place")
  expect with_row("5+00", "12+00@1", "R1") == "s:5: station 12+00@1 is on ground that R1 abandoned"
  expect with_row("5+00", "22+00", "R2") == "s:5: station 22+00 is on ground that R2 abandoned"
  expect with_row("5+00", "101+00", "R1").starts_with("s:5: station 101+00 isn't on the line")
  expect with_row("5+00", "12+00@R1", "").starts_with("s:5: station 12+00@R1 is on new ground")
  expect with_row("14+00", "12+00", "")
    == "s:5: a stretch has to end after it starts, but this is 14+00 to 12+00"
}

test "`after_reroute` has to name a reroute, even in a script with none" {
  name = each("R3", "r1", "line", "1")
  expect with_row("0+00", "1+00", name)
    == "s:5: `after_reroute` is `{name}`, but no reroute has that name"

  table = "{two_legs} table t\n| id | from | to | after_reroute\n| a | 0+00 | 1+00 |"
  expect outcome("{table}\nprint t") == "0+00 to 1+00 (t a)"
  expect outcome("{table} R1") == "s:3: `after_reroute` is `R1`, but no reroute has that name"
}

test "reroutes can have a file of their own, and spreadsheets need no editing" {
  line = "line 0+00 to 42+00, 40+00 to 80+00"
  reroutes = "reroute R1 replaces 10+00 to 16+00 with 10+00 to 19+00"
  job = """
    print length(line)
    print parcels
    print R1 - parcels
    print abandoned.agreements
    print 17+00@1 - 17+00@R1
    print 41+00@2 - 0+00
    """
  parcels = """
    id,from,to,owner
    P-1,0+00,18+40,Ames
    P-2,18+40,41+00@2,Boyd
    P-3,41+00@2,80+00,Cruz
    """
  agreements = """
    id,from,to,owner
    A-1,0+00,18+40,Ames
    A-2,41+00@2,80+00,Cruz
    """

  expect run([
    ("line.stretch", line),
    ("reroutes.stretch", reroutes),
    ("job.stretch", job),
    ("parcels.csv", parcels),
    ("agreements.csv", agreements),
  ]) == """
    8,500
    0+00 to 10+00 (parcels P-1), 16+00@1 to 18+40@1 (parcels P-1), 18+40@1 to 41+00@2 (parcels P-2), 41+00@2 to 80+00 (parcels P-3)
    10+00 to 19+00@R1
    10+00@1 to 16+00@1 (agreements A-1)
    300
    4,600
    """
}

test "a report covers old rows and rows on new ground" {
  job = """
    line 0+00 to 42+00, 40+00 to 80+00
    reroute R1 replaces 10+00 to 16+00 with 10+00 to 19+00

    table parcels
      | id  | from     | to       | owner | after_reroute
      | P-1 | 0+00     | 18+40    | Ames  |
      | P-2 | 18+40    | 41+00@2  | Boyd  |
      | P-4 | 10+00    | 13+00@R1 | Ames  | R1
      | P-5 | 13+00@R1 | 19+00@R1 | Dunn  | R1

    table agreements
      | id  | from     | to      | owner | rate  | after_reroute
      | A-1 | 0+00     | 18+40   | Ames  | $2.00 |
      | A-3 | 15+00@R1 | 16+00@1 | Dunn  | $4.00 | R1

    report "Permission" for land in parcels by owner \{
      total "Land" = length(land)
      total "Gaps" = land - agreements matching owner
      total "Due" = price(land & agreements matching owner, s => s.rate)
    }
    """

  expect outcome(job) == """
    Permission

    owner   Land   Gaps        Due
    Ames   1,540    300  $2,480.00
    Dunn     600    200  $1,600.00
    Boyd   2,460  2,460      $0.00
    Total  4,600  2,960  $4,080.00

    Ames
      Land                            1,540  parcels P-1, P-4
      Gaps  10+00 to 13+00@R1           300  parcels P-4
      Due                         $2,480.00  parcels P-1; agreements A-1

    Dunn
      Land                              600  parcels P-5
      Gaps  13+00@R1 to 15+00@R1        200  parcels P-5
      Due                         $1,600.00  parcels P-5; agreements A-3

    Boyd
      Land                            2,460  parcels P-2
      Gaps  18+40@1 to 41+00@2        2,460  parcels P-2
      Due                             $0.00
    """
}

test "a second reroute abandons some of the first's ground" {
  job = """
    line 0+00 to 42+00, 40+00 to 80+00
    reroute R1 replaces 10+00 to 16+00 with 10+00 to 19+00
    reroute R2 replaces 15+00@R1 to 25+00 with 100+00 to 103+00

    table agreements
      | id  | from | to    | owner | after_reroute
      | A-1 | 5+00 | 30+00 | Ames  |

    table easements
      | id  | from     | to    | owner | after_reroute
      | E-1 | 12+00@R1 | 22+00 | Boyd  | R1

    print length(line)
    print R1, R2
    print agreements
    print abandoned.agreements
    print easements
    print abandoned.easements
    print length(agreements + abandoned.agreements), count(abandoned.agreements), line & abandoned
    """

  expect outcome(job) == """
    7,500
    10+00 to 15+00@R1 100+00 to 103+00
    5+00 to 10+00 (agreements A-1), 25+00 to 30+00 (agreements A-1)
    10+00@1 to 16+00@1 (agreements A-1), 16+00@1 to 25+00@1 (agreements A-1)
    12+00@R1 to 15+00@R1 (easements E-1)
    15+00@R1 to 22+00@1 (easements E-1)
    2,500 1 nothing
    """
}

test "a spreadsheet can't name a reroute that wasn't made" {
  job = """
    line 0+00 to 42+00, 40+00 to 80+00
    reroute R1 replaces 10+00 to 16+00 with 10+00 to 19+00
    print parcels
    """
  parcels = """
    id,from,to,owner,After reroute
    P-1,0+00,5+00,Ames,R1
    P-2,5+00,9+00,Boyd,R2
    """

  expect run([("job.stretch", job), ("parcels.csv", parcels)])
    == "parcels.csv:3: `after_reroute` is `R2`, but no reroute has that name"
}

test "the longest line that has room for its abandoned ground can be rerouted" {
  longest = "line 0+00 to 720575940379279+34 reroute R replaces 0+00 to 720575940379279+34 with"
  table = "table t\n| id | from | to\n| a | 0+00 | 720575940379279+34\n"
  expect outcome("{longest} 0+00 to 0+01 {table} print abandoned")
    == "0+00@1 to 720575940379279+34@1 (t a)"
  expect outcome("{longest} 0+00 to 0+02") == "s:1: the line is too long to measure"
}
