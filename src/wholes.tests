import ./scripts { after_r1, after_r2, cut_records, outcome }

test "a cut record is one item, on the line and in `abandoned`" {
  expect after_r1(
    "{cut_records} print count(agreements), map(agreements, length), sum(agreements, a => a.bonus)"
  ) == "2 [1,400, 500] $504.00"
  expect after_r1("{cut_records} print agreements.where(a => length(a) > 1200)")
    == "0+00 to 10+00 (agreements A-1), 16+00@1 to 20+00 (agreements A-1)"
  expect after_r1("{cut_records} print agreements.group(length).map(g => [count(g), length(g)])")
    == "[[1, 1,400], [1, 500]]"
  expect after_r2("print map(abandoned.agreements, length), count(abandoned)") == "[1,000, 100] 3"
}

test "a cut record stays one item through all but `&`, `-` and `flatten`" {
  whole = each(
    "widen(parcels, 1000)",
    "(parcels + agreements).parcels",
    "parcels.where(p => true)",
    "parcels + abandoned.parcels",
    "abandoned.parcels + parcels",
  )
  expect after_r2("print count({whole})") == "1"

  parts = each(
    "parcels & line",
    "line & parcels",
    "parcels - R2",
    "flatten(parcels)",
    "parcels - abandoned matching owner",
    "parcels & parcels matching owner",
  )
  expect after_r2("print count({parts})") == "2"
}

test "a record that's added twice counts twice, whether or not it's cut" {
  expect after_r2("print map(parcels + parcels, length)") == "[1,500, 1,500]"
  expect after_r2("print map(parcels + widen(parcels, 0, 1) + parcels, length)")
    == "[1,500, 1,502, 1,500]"
  expect after_r2(
    "let p = parcels let gone = abandoned.parcels print map(p + (p + gone) + gone, length)"
  ) == "[3,000, 3,000]"
}

test "a report pays a cut record's bonus once" {
  report = `report "T" for a in agreements + abandoned.agreements by owner { total "B" = sum(a, s => s.bonus) }`
  expect after_r2(report).contains("Total  $574.00")
}

test "`where` keeps the order of parts that start together" {
  table = "table t\n| id | from | to\n| a | 12+00 | 20+00\n| b | 0+00 | 20+00\n"
  expect after_r1("{table} print t.where(s => true)") == after_r1("{table} print t")
}

test "new ground that's been cut is one item too" {
  expect after_r1("reroute R2 replaces 12+00@R1 to 13+00@R1 with 0+00 to 1+00 print count(R1), R1")
    == "1 10+00 to 12+00@R1, 13+00@R1 to 19+00@R1"
}

test "a bonus is paid once" {
  job = """
    line 0+00 to 42+00, 40+00 to 80+00
    reroute R1 replaces 10+00 to 16+00 with 10+00 to 19+00

    table parcels
      | id  | from | to    | owner
      | P-1 | 0+00 | 30+00 | Ames

    table agreements
      | id  | from  | to    | owner | bonus
      | A-1 | 0+00  | 20+00 | Ames  | $500
      | A-2 | 11+00 | 12+00 | Ames  | $70
      | A-3 | 25+00 | 30+00 | Ames  | $4

    print count(agreements), map(agreements, a => length(a))
    print sum(agreements.where(a => length(a & parcels matching owner) > 0), a => a.bonus)
    print agreements.where(a => length(a) > 1200)
    print count(parcels + agreements), count(parcels & agreements), count(abandoned.agreements)
    """

  expect outcome(job) == """
    2 [1,400, 500]
    $504.00
    0+00 to 10+00 (agreements A-1), 16+00@1 to 20+00 (agreements A-1)
    3 3 2
    """
}

test "grouping by agreement pays a bonus once, however `&` and a reroute have cut it" {
  job = """
    line 0+00 to 40+00
    reroute R1 replaces 10+00 to 12+00 with 50+00 to 53+00
    table parcels
      | id  | from  | to    | owner
      | P-1 | 0+00  | 15+00 | Ames
      | P-2 | 15+00 | 20+00 | Ames
      | P-3 | 20+00 | 30+00 | Boyd
      | P-4 | 30+00 | 40+00 | Chen
    table agreements
      | id  | from  | to    | owner | bonus
      | A-1 | 5+00  | 18+00 | Ames  | $500
      | A-2 | 17+00 | 20+00 | Ames  | $500
      | A-3 | 20+00 | 25+00 | Boyd  | $70
      | A-4 | 22+00 | 28+00 | Chen  | $900
    report "Bonus" for land in parcels by owner \{
      let signed = agreements & land matching owner
      total "Due" = sum(group(signed, s => s.agreements.id), s => s.agreements.bonus)
    }
    """

  expect outcome(job) == """
    Bonus

    owner        Due
    Ames   $1,000.00
    Boyd      $70.00
    Chen       $0.00
    Total  $1,070.00

    Ames
      Due    $1,000.00  parcels P-1, P-2; agreements A-1, A-2

    Boyd
      Due       $70.00  parcels P-3; agreements A-3

    Chen
      Due        $0.00
    """
}
